// How the XOR of some slots changes with them, and what it says when there are few.
part of referrers

pub proof fn xors_after_change(targets: [Address], slot: SlotId, now: Address) {
  require Int(slot) < targets.size <= 1 << 32
  claim every target: Address {
    was = xor_of(targets, target, targets.size)
    xor_of(targets.with_item_at(Int(slot), now), target, targets.size)
      == if (targets[Int(slot)] == target) != (now == target) { was ^ u32(slot) } else { was }
  } by {
    xor_after_change(targets, u32(slot), now, target, targets.size)
  }
}

proof fn xor_after_change(targets: [Address], slot: u32, now: Address, target: Address, end: Int) {
  require slot < targets.size, 0 <= end <= targets.size <= 1 << 32
  decreases end
  claim xor_of(targets.with_item_at(slot, now), target, end)
    == if slot < end and (targets[slot] == target) != (now == target) {
      xor_of(targets, target, end) ^ slot
    } else {
      xor_of(targets, target, end)
    }

  if end > 0 {
    xor_after_change(targets, slot, now, target, end - 1)
    xor_in_any_order(xor_of(targets, target, end - 1), u32(end - 1), slot)
  }
}

proof fn xor_in_any_order(a: u32, b: u32, c: u32) {
  claim (a ^ b) ^ c == (a ^ c) ^ b, (a ^ c) ^ c == a
}

// `only` is the one slot that may have the target, or else is out of range.
proof fn xor_of_one(targets: [Address], target: Address, only: Int, end: Int) {
  require 0 <= end <= targets.size <= 1 << 32,
    every slot, its in targets { (its == target) == (slot == only) }
  claim xor_of(targets, target, end) == if 0 <= only < end { only } else { 0 }
}

pub proof fn xor_of_few(targets: [Address], target: Address) {
  spec found = xor_of(targets, target, targets.size)

  require targets.size <= 1 << 32, targets.count_of(target) <= 1

  claim found == 0 or targets.get(found) == target
  claim every slot, its in targets {
    if its == target { slot == found }
  }

  only = targets.find_where(its => its == target) else -1

  xor_of_one(targets, target, only, targets.size)
}
