# Notes

## Open questions about the spec
- **What does the log look like?** The spec gives no format, so this is a line of text for each event (README.md has it).
- **What if the receiver of a handover never releases it?** That's a real leak, and the gap has to be accounted for. So the receiver is blamed, once it has returned. If a checkpoint then comes before some other function's release, that's a late partner. The giver is never blamed for a leak, only for handing over a reference that it didn't own.
- **Does a reference count if no root reaches its holder?** Here it does, until the holder is freed. Otherwise one leaked list would get the correct retains of all its items blamed. A cycle that no root reaches is reported by itself, when the log ends.
- **Does an object that's being destroyed still hold its fields?** Here a holder whose count has fallen to 0 doesn't make a free early. Otherwise every destructor that releases a field without clearing it would be reported. If the holder still has the pointer when the log ends, and has a count or can be reached from a root, an owner or an object that has one, it wasn't dying. The free is then reported, with its own line, but the call that caused it isn't blamed.
- **Is an object dead if its count is 0 and it's never freed,** as on a free list? Here it isn't a fault, and its fields still count as references. So a child that its destructor forgot to release isn't reported, and correctly releasing a child that lives on is called an extra release. Logging a `free` avoids both. The alternative is to drop its fields at the next checkpoint, which would blame a destructor that's still running there.
- **Whose reference does a store use, in a running function that was handed one?** Here it's the handed one, unless a retain came first or is the very next event. So any later retain is blamed, if a checkpoint or the end of the log comes before its release. The same goes for a handover. The alternative is to count the handed reference as still held, which would hide a leaked retain for as long as that function runs.
- **May a function release or store a reference that its caller was handed?** Here it may, with no declaration. So a helper's extra release isn't seen until the caller's own release. That's then a use after free, or gets the blame if a checkpoint came between them. The alternative is to require `handover OBJECT from caller`.

## Rules that must always hold
1. For each object, the unmatched calls account exactly for the gap between its count and its real references.
2. A declared handover is never blamed as a leak.
3. An object that's freed while still referenced is reported at that event, along with its holder. If the holder seemed to be dying, that's printed when the log ends.
4. A function that returns with its own calls on an object in balance is never blamed for it, unless a checkpoint or the object's free came while it ran.
5. A log that can't be understood is refused with its line number, and is never called clean.
6. A use after free names its object's suspect if it has one, and never a call on an earlier object at that address.
7. In a function that holds a handed reference, swapping a store of that object with the retain right after it leaves the same calls blamed.

## Other rules
- An object's real references are the fields and roots that point to it, and those that were handed to an owner or to a function that's still running. The top level never returns.
- Handed references that are still held at the end are counted above the summary. They don't change the exit code.
- An object is also judged when it's freed, and its address can then be used again.
- A cycle that a leaked object or another cycle holds may not be reported until that one is fixed.
- An owner that holds no reference hands nothing back, so the release that follows is blamed.
- Names are compared as they're spelled, so `0xAB` and `0xab` are two objects.
- Calls are grouped by their kind, function and site, with the largest group first. A group shows its three commonest types, stacks and suspects, with ties in the order of its calls, and a stack shows eight functions.
- Suspects with the same kind, function and site share a line. A `root` is called a store.
- A reference that a caller dropped from a field or a root makes no suspect. In `handover OBJECT from caller`, it's the caller that hands over, so that's the function that can be a suspect, with no site.
- A refused log gets no report, apart from the early frees before its bad line.
