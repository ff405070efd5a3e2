// Finds the slots that refer to an object, from one number that the object keeps.
//
// Most logs never ask that of an object that has several. Until one does, the number is the XOR of
// the slots. From then on it's the newest, and the slots that have the same target are linked both
// ways.
import ./addresses { Address, null }
import ./heap { SlotId, no_slot }

part proofs/referrers

type Links { newer: SlotId = no_slot, older: SlotId = no_slot }

// Counts the slots that have been linked, so that the proofs can tell which of two is newer.
spec data Turn { number: Int }

pub type Chains {
  links: List<Links>,
  pub readonly targets: ProofOnly<List<Address>>,
  turns: ProofOnly<List<Turn>>,
  next_turn: ProofOnly<Turn>,
}
  claim @targets.size == @links.size,
    @turns.size == @links.size,
    @links.is_empty() or @targets[0] == null
  claim every slot, target in @targets {
    Links { newer, older } = @links[slot]
    if target != null {
      @turns[slot].number < @next_turn.number
        and (older == no_slot
          or (is_older(@targets, @turns, Int(older), slot)
            and Int(@links[Int(older)].newer) == slot))
        and (newer == no_slot
          or (is_older(@targets, @turns, slot, Int(newer))
            and Int(@links[Int(newer)].older) == slot))
    }
  }
  // No link goes past a slot.
  claim every a in 0..@targets.size {
    every b in 0..@targets.size {
      if a != b
          and @targets[a] != null
          and @targets[a] == @targets[b]
          and @turns[a].number <= @turns[b].number {
        older = Int(@links[b].older)
        @links[a].newer != no_slot and (a == older or is_older(@targets, @turns, a, older))
      }
    }
  }

spec fn is_older(targets: [Address], turns: [Turn], a: Int, b: Int) -> Bool {
  0 <= a < targets.size
    and 0 <= b < targets.size
    and targets.size == turns.size
    and targets[a] == targets[b]
    and turns[a].number < turns[b].number
}

// Whether going to older slots from `from` leads to `slot`.
pub spec fn Chains.leads_to(self, from: SlotId, slot: Int) -> Bool {
  from != no_slot and (slot == Int(from) or is_older(@targets, @turns, slot, Int(from)))
}

pub spec fn Chains.is_newest(self, newest: SlotId, target: Address) -> Bool {
  opaque
  (newest == no_slot or @targets.get(Int(newest)) == target) and every slot, its in @targets {
    if its == target { @leads_to(newest, slot) }
  }
}

pub spec fn Chains.keeps_others(self, was: Chains, target: Address) -> Bool {
  every other: Address {
    every newest: SlotId {
      if other != target and other != null and was.is_newest(newest, other) {
        @is_newest(newest, other)
      }
    }
  }
}

pub fn Chains.new(slot_count: Size) -> Chains {
  claim result.targets.size == slot_count, every target in result.targets { target == null }
  claim every target: Address { target == null or result.is_newest(no_slot, target) }

  Chains {
    links: List.filled(slot_count, Links {}),
    targets: proof_only(range_list(0, slot_count).map(_ => null)),
    turns: proof_only(range_list(0, slot_count).map(_ => Turn { number: 0 })),
    next_turn: proof_only(Turn { number: 0 }),
  }
}

pub inline fn Chains.is_empty(self) -> Bool { @links.is_empty() }

pub inline fn Chains.older(self, slot: SlotId) -> SlotId { @links[Int(slot)].older }

pub fn Chains.add_slot(edit self) {
  claim @targets == old @targets + [null], @keeps_others(old self, null)

  @links.push(Links {})
  @targets = proof_only(@targets + [null])
  @turns = proof_only(@turns + [@next_turn])
}

pub fn Chains.link(edit self, slot: SlotId, target: Address, edit newest: u32) {
  proved require slot != no_slot, @targets.get(Int(slot)) == null
  proved require target != null, @is_newest(SlotId(newest), target)
  claim @targets == (old @targets).with_item_at(Int(slot), target)
  claim @is_newest(SlotId(newest), target), @keeps_others(old self, target)

  older = SlotId(replace(edit newest, u32(slot)))

  // With no older slot, this goes to slot 0, where nothing reads it.
  @links[Int(older)].newer = slot
  @links[Int(slot)] = Links { older }
  @targets = proof_only(@targets.with_item_at(Int(slot), target))
  @turns = proof_only(@turns.with_item_at(Int(slot), @next_turn))
  @next_turn = proof_only(Turn { number: @next_turn.number + 1 })
}

pub fn Chains.unlink(edit self, slot: SlotId, edit newest: u32) {
  spec target = (old @targets).get(Int(slot)) else null
  proved require target != null, @is_newest(SlotId(newest), target)
  claim @targets == (old @targets).with_item_at(Int(slot), null)
  claim @is_newest(SlotId(newest), target), @keeps_others(old self, target)

  Links { newer, older } = @links[Int(slot)]
  @links[Int(older)].newer = newer
  if newer == no_slot { newest = u32(older) } else { @links[Int(newer)].older = older }
  @targets = proof_only(@targets.with_item_at(Int(slot), null))
}

// The XOR of the slots below `end` that have a target.
pub spec fn xor_of(targets: [Address], target: Address, end: Int) -> u32 {
  if end <= 0 or end > targets.size or end > 1 << 32 { return 0 }
  rest = xor_of(targets, target, end - 1)
  if targets[end - 1] == target { rest ^ u32(end - 1) } else { rest }
}
