# Notes

## Rules that must always hold
1. For each object, the unmatched calls account exactly for the gap between its count and its real references.
2. A declared handover is never blamed as a leak. Its giver is only blamed for handing over a reference that it didn't own.
3. An object that's freed while still referenced is reported at that event, along with its holder, whatever is ignored. If the holder seemed to be dying, that's printed when the log ends.
4. A function that returns with its own calls on an object in balance is never blamed for it, unless a checkpoint or the object's free came while it ran, or it had over 1,000 pairs open on that object. The oldest of those may cancel early. That may move the blame, but a clean log stays clean, with two limits:
   - A lost reference is still looked for after pairs have cancelled early, since a long loop mustn't hide a leak. If the object has several references, and a function drops or receives one and doesn't release it, whether another call makes up for that depends on the order in which they cancel. So on rare logs that function is only blamed past the 1,000.
   - A function's open pairs include those between its handovers with its caller and its other calls. If it hands over more than 1,000 references that it doesn't own, a checkpoint may then leave it holding one that it was handed, in place of its caller.
5. A log that can't be understood is refused with its line number, and is never called clean. It gets no report, apart from the early frees before its bad line.
6. A use after free names its object's suspect if it has one, and never a call on an earlier object at that address.
7. In a function that holds a handed reference, swapping a store of that object with the retain right after it leaves the same calls blamed. This doesn't cover several stores or retains in a row, where a swap changes which event is the very next.
8. With declarations, the same calls are blamed as in the log with those handovers written in.
9. Ignoring a function never moves the blame: each finding that's still printed reads exactly as it does without `--ignore`, and they keep their order.
10. When an object's only reference is handed on and its receiver loses it, that receiver is blamed, and the reference is never called still held. Rule 4 comes first: a function that hands it on, takes it back and returns has lost nothing.
11. Memory doesn't grow with calls that cancel.

## Other rules
### Objects and their holders
- Names are compared as they're spelled, so `0xAB` and `0xab` are two objects.
- An object whose count is 0 and that's never freed, as on a free list, isn't a fault, and its fields still count as references. So a child that its destructor forgot to release isn't reported, and correctly releasing a child that lives on is called an extra release.
- A holder whose count was 0 at its child's free is still in use when the log ends if it has a count, or can be reached from a root, an owner or an object that has one. The free is then reported with its own line, but the call that caused it isn't blamed.
- A cycle is reported when the log ends. One that a leaked object or another cycle holds may not be reported until that one is fixed.
- An owner that holds no reference hands nothing back, so the release that follows is blamed.

### Handed and lost references
- A function holds a handed reference until a call cancels with it. A helper's call only does that at a checkpoint, the object's free, the function's return or the limit in rule 4.
- A reference is judged lost at a checkpoint, the object's free or the log's end, and a release after such a checkpoint is a late partner. A receiver has lost it if it has returned without releasing it. A function that stored and dropped another's reference has lost it even if it's still running.
- A function that steals a reference may log that after it or its helpers have released or stored it.
- Of several references from before the last checkpoint, those that a returned function left itself count as newer than its helpers'.

### Stores and drops
- A store has its retain if the two cancel, or if that's the very next event. Any other later retain that cancels with a release isn't the store's, so the drop needs a release of its own.
- In a running function that was handed a reference, a store or a handover uses that one, unless a retain came first or is the very next event. So any later retain is blamed, if a checkpoint or the end of the log comes before its release.
- One release moves after its drop for each reference that's dropped. Of the function's last eight that took a handed reference and its last eight others, it's the one with the oldest partner, which then counts as the newest of its kind. A release that comes once the handed references are all taken, and takes an older retain, doesn't move. Until the drop, a helper has one reference fewer to pass on.
- A holder may get a count again between such a release and its free. But if it has one when some function that holds a handed reference releases a stored object, the releases before that don't move.

### Declarations
- A NAME has no special character but `*`. For each function, the lines that match it apply in order, so `neither` may have a `*` too, and a later line may declare the function again.
- In a balance, the references are the fields, roots and owners' holds. A new object starts from 0, even at an address that was used before. A handover to the function's own caller subtracts 1, one from that caller adds 1, and a checkpoint changes nothing.
- A function's own handover with its caller stops one from being added in that direction, even if it was of a freed object. That never counts as several objects fitting, and nor does a `returns` that has a RESULT.
- An added handover has no site, and has its return's line. Of two on one line, the one to the caller comes first in the report.
- A RESULT is only looked at if it's to be handed over. A return under the wrong name is refused for that, whatever its RESULT is.

### The report
- Calls are grouped by their kind, function and site, with the largest group first, and so are a group's suspects. A group shows its three commonest types, stacks and suspects, with ties in the order of its calls, and a stack shows eight functions.
- A suspect that's a `root` is called a store. In `handover OBJECT from caller`, it's the caller that hands over, so that's the function that can be a suspect, with no site. A reference that a caller dropped from a field or a root makes no suspect.
- `--ignore` doesn't go by a late call's partner. The `Ignored` line counts calls as the groups do, so a free that drops three references is three calls. A store that's both a late partner and the one that closes a cycle counts once.
