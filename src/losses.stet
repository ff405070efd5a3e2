// Follows the references that helpers pass on, which the ledger's pairs lose track of.
//
// A store or a give often cancels with the drop or the receive that undoes it, since the two are
// close in the call tree. That would leave the reference with whoever had it before. So such a pair
// is remembered as a loss, and takes that reference's place if it's never released.
//
// The logs in these comments are all about one object, and `f(...)` is a call that returns.
// Each says whether its last drop or receive is blamed, and losses.tests has it in full.
import ./calls { Frame }
import ./ledger { Call }

// A reference is loose while no field, root or owner has it. `loose_count` is how many of those the
// object had just after an up, or just before a down.
pub data Step { call: Call, frame: Frame, loose_count: Int }

// Turns put the steps in order, and are this far apart to leave room for `just_before`.
const turn_spacing = 2

// A store drops what it replaces first, and a handover's give comes before its receive.
fn Step.turn(self) -> Int {
  turn_spacing * (2 * @call.order() + Int(@call.kind is :store | :receive))
}

// This is later than the turn of every earlier step.
fn Step.just_before(self) -> Int { @turn() - turn_spacing / 2 }

// `down` passed a reference on, and `up` is where it ended up. It has been released after all,
// unless at least `rank` references from before `up` are left. So the higher the rank, the more
// benefit of the doubt `up` gets. `first` began a run of such losses.
pub data Loss { down: Step, up: Step, rank: Int, first: Call }

// Where the partner of an up was made, as seen from the up's function. An `own` call is one of a
// function that has returned.
pub type Place = own | inside | outside

// A drop or a receive, and its partner. `source` is the store or the give that the up's reference
// came from, and `sequel` is where the down's ended up, unless those have partners already.
pub data Pair { up: Step, down: Step, place: Place, source: Step?, sequel: Step? }

pub fn Pair.loss(self) -> Loss? {
  if @up.turn() < @down.turn() { return @loss_of_source() }
  Loss.of(@down, @up, rank: try @rank())
}

// For an up that cancels with an earlier down. Returns none if that down may really be for it.
fn Pair.rank(self) -> Int? {
  // The drop cancels with the release, but nothing else can be what's left:
  //   Blamed:     new; retain; call f; release; put(store); drop
  if @brings_only_reference() { return 1 }
  if @place == :own { return none }

  // A stored reference may be used up before it's dropped, but a handed one needs its receiver.
  if @up.call.kind == :receive and @place == :outside {
    // `keep` never used what it stole, so it doesn't matter that another reference was used:
    //   Blamed:     new; retain; wrap(keep(from caller)); store
    if @up.call.is_stolen { return 1 }

    // Here the retain may have been for the pool, and the store may use what `take` got back:
    //   Not blamed: new; retain; f(to pool; take(from pool)); store
    // One that was stored while the pool had its reference is no such excuse, hence the `min`:
    //   Blamed:     new; retain; f(to pool; put(store); take(from pool))
    return min(@down.loose_count, @up.loose_count)
  }

  // The up only undoes the down, which is usual between a retain and its release. So it's lost if
  // every reference that was loose at either end is left:
  //   Blamed:     new; retain; put(store); drop
  //   Not blamed: new; retain; put(store); to pool; drop
  has_come_back = @sequel is some(sequel) and sequel.turn() <= @up.turn()
  if has_come_back { max(@down.loose_count, @up.loose_count) } else { none }
}

// A function returned with a reference that wasn't retained for it, and other code then used one.
// After a drop, a release is taken to be for it. That other code may well be using this reference,
// so it's only lost if every one that was loose is left:
//   Blamed:     new; f(keep(from caller); release); retain
//   Not blamed: new; call f; keep(retain; from caller); store
fn Pair.loss_of_source(self) -> Loss? {
  source = try @source
  if @place != :outside or (@up.call.kind == :drop and @down.call.kind == :release) { return none }
  Loss.of(source, @up, rank: max(source.loose_count, @up.loose_count))
}

// An earlier down can't have used that up, apart from the release for a steal that's logged late.
fn Pair.brings_only_reference(self) -> Bool {
  if @up.loose_count != 1 or @up.call.is_shared or @down.call.is_shared { return false }
  if @down.call.kind != :release { return @down.loose_count == 1 }
  @place == :outside or not @up.call.is_stolen
}

fn Loss.of(down: Step, up: Step, rank: Int) -> Loss? {
  if down.call.is_retained
      or min(down.loose_count, up.loose_count) <= 0
      or up.turn() < down.turn() {
    return none
  }

  Loss { down, up, rank, first: down.call }
}

// Keeps one object's latest loss for each number of loose references. The reference of an earlier
// one must have been released, or passed on again.
pub type Losses { latest: Map<Int, Loss> = Map() }

pub fn Losses.new() -> Losses { Losses {} }

pub fn Losses.size(self) -> Int { @latest.size }

pub fn Losses.add(edit self, loss: Loss) {
  edit kept = @latest.get_or_insert(loss.up.loose_count, loss)
  first = if loss.first.line < kept.first.line { loss.first } else { kept.first }
  if loss.up.turn() > kept.up.turn() { kept = loss }
  kept.first = first
}

// The call that took a reference from its holder, and where the reference ended up.
pub data Trail { passed_by: Call, end: Step }

// Goes through the losses in the log's order. Each takes the newest of the references that are
// left, or else the next one. Returns a trail for the position of each that's taken. The object has
// `older_count` more references left, from before these.
pub fn Losses.trails(self, left: [Step], older_count: Int) -> Map<Size, Trail> {
  losses = @unreleased(left, older_count)
  play(story_of(left, losses), losses)
}

fn Losses.unreleased(self, left: [Step], older_count: Int) -> List<Loss> {
  turns = left.map(step => step.turn()).sorted()
  @latest.values()
    .filter(loss => loss.rank <= older_count + turns.partition_point(turn => turn < loss.up.turn()))
    .sorted_by(loss => loss.up.loose_count)
}

// Each has a position in the references that are left, or in the losses.
type Happening = appears(Size) | is_passed_on(Size) | arrives(Size)

// Returns what happens at each turn, in order.
fn story_of(left: [Step], losses: [Loss]) -> List<(Int, Happening)> {
  var story = List<(Int, Happening)>()
  for at, step in left { story.push((step.turn(), :appears(at))) }

  // One down passes on one reference. Any later loss that's traced to it takes one as it arrives.
  var first_arrival = Map<Int, Int>()
  for loss in losses.sorted_by(loss => -loss.up.turn()) {
    first_arrival[loss.down.turn()] = loss.up.turn()
  }

  for at, loss in losses {
    (down, up) = (loss.down.turn(), loss.up.turn())
    story.push(
      (if first_arrival[down] == up { down } else { loss.up.just_before() }, :is_passed_on(at))
    )
    story.push((up, :arrives(at)))
  }

  story.sort_by_int(((turn, _)) => turn)
  story
}

// A loss is `wanting` from when it's passed on until a reference is `available` for it. It goes
// without if it has arrived by then.
fn play(story: [(Int, Happening)], losses: [Loss]) -> Map<Size, Trail> {
  var available = List<Size>(), wanting = List<Size>(), taken = Map<Size, Size>()
  var trails = Map<Size, Trail>()
  for together in story.chunks_by(((turn, _)) => turn) {
    for (_, happening) in together {
      match happening {
        :appears(reference) => available.push(reference)
        :is_passed_on(loss) => wanting.push(loss)
        :arrives(loss) => if taken.get(loss) is some(reference) {
          Loss { up, first, .. } = losses[loss]
          trails.get_or_insert(reference, Trail { passed_by: first, end: up }).end = up
          available.push(reference)
        }
      }
    }

    while not available.is_empty() and wanting.pop() is some(loss) {
      if losses[loss].up.turn() > together[0].0 {
        taken[loss] = available.remove(available.size - 1)
      }
    }
  }

  trails
}
