# Notes

## Open questions about the spec
- **What does the log look like?** The spec gives no format, so this is a line of text for each event (README.md has it).
- **What if the receiver of a handover never releases it?** That's a real leak, and the gap has to be accounted for. So the receiver is blamed, once it has returned. The giver never is.
- **Does a reference count if no root reaches its holder?** Here it does, until the holder is freed. Otherwise one leaked list would get the correct retains of all its items blamed.

## Rules that must always hold
1. For each object, the unmatched calls account exactly for the gap between its count and its real references.
2. A declared handover is never blamed as a leak.
3. An object that's freed while still referenced is reported at that event, along with its holder.
4. A retain and the release that follows it in the same function are never blamed, so a correct program gets no findings.
5. A log that can't be understood is refused with its line number, and is never called clean.
