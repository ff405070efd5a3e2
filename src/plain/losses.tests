// The plain rules for a drop or a receive whose reference may be lost, though it has a partner.
import ./findings { Call }

// `gap` is the object's count less its references, just after an up or just before a down.
// `is_alone` says that no other reference to it is known to be stored, or to have been retained.
pub data Made { call: Call, frames: List<Int>, gap: Int, is_alone: Bool }

pub fn Made.time(self) -> (Int, Int, Bool) {
  (@call.line, @call.step, @call.kind is :store | :receive)
}

// It only counts if `needs` references from before `up` are left.
pub data Loss { down: Made, up: Made, needs: Int }

// `is_own` says that both calls are those of a function that has returned, and `is_undone` that the
// partner's own reference had come back by the time of the up.
pub fn loss_of(up: Made, partner: Made, source: Made?, is_own: Bool, is_undone: Bool) -> Loss? {
  is_earlier = partner.time() < up.time()
  down = if is_earlier { partner } else { try source }
  if up.call.kind is not :drop | :receive or min(down.gap, up.gap) < 1 or down.call.is_retained {
    return none
  }

  is_within = partner.frames.has(up.frames[up.frames.size - 1])
  is_unused = up.call.kind == :receive and not is_within
  if not is_earlier {
    is_released = up.call.kind == :drop and partner.call.kind == :release
    if is_within or is_released or down.time() > up.time() { return none }
    return Loss { down, up, needs: max(down.gap, up.gap) }
  }

  is_late_steal = is_within and up.call.is_stolen
  is_only = up.gap == 1
    and up.is_alone
    and down.is_alone
    and if down.call.kind == :release { not is_late_steal } else { down.gap == 1 }
  if not is_only and (is_own or not (is_unused or is_undone)) { return none }
  if is_only or (is_unused and up.call.is_stolen) { return Loss { down, up, needs: 1 } }
  needs = if is_unused { min(down.gap, up.gap) } else { max(down.gap, up.gap) }
  Loss { down, up, needs }
}

fn is_repeat(loss: Loss, losses: [Loss]) -> Bool {
  losses.any(other => other.down == loss.down and other.up.time() < loss.up.time())
}

// Returns the losses that each of the references goes through, in order.
pub fn journeys(references: [Made], losses: [Loss]) -> List<List<Loss>> {
  var paths = references.map(_ => List<Loss>()), loose = List<Size>()
  var unserved = losses.filter(loss => not is_repeat(loss, losses))
  var serves = Map<Loss, Size>()
  calls = references + losses.map(loss => loss.down) + losses.map(loss => loss.up)
  for now in Set.of(calls.map(made => made.time())).keys().sorted() {
    // A loss whose down was an earlier one's too takes its reference just before it arrives.
    for loss in losses.reversed() {
      if loss.up.time() == now and is_repeat(loss, losses) and loose.pop() is some(at) {
        serves[loss] = at
        paths[at].push(loss)
      }
    }

    for at, reference in references {
      if reference.time() == now { loose.push(at) }
    }

    for loss in losses {
      if loss.up.time() == now and serves.get(loss) is some(at) { loose.push(at) }
    }

    for loss in unserved.sorted_by(loss => loss.down.time()).reversed() {
      if not loss.down.time() <= now < loss.up.time() { continue }
      at = loose.pop() else break
      serves[loss] = at
      paths[at].push(loss)
      unserved.retain(other => other != loss)
    }
  }

  paths
}
