# Missing Release Finder

This command helps you find the one forgotten release among thousands of correct ones, in code that counts references by hand, such as a native extension. Your program prints a log of its retains, releases, stores and calls. The command replays that log, compares each object's count with the references that are really there, and prints the few calls that have no partner.

## A first run
Build the command, and give it a log. In this one, `load` creates a row and keeps it in a global. Then `check` retains the row, and forgets to release it.

    $ stet build -o tmp/missing-release
    $ cat examples/leak.log
    call load
      new r1 Row load.c:10
      root current r1 load.c:11
      call check
        retain r1 check.c:41
      return
    return
    $ tmp/missing-release examples/leak.log
    Missing release in check (check.c:41)
      This retain has no release.
      1 call on 1 object: 1 Row
      1 from check < load
      First at line 5, on Row r1, which ends with count 2 and 1 reference

    Replayed 7 events on 1 object: 1 unmatched call on 1 object.

The heading names the function and the line of source to look at. `check < load` is the call stack, and line 5 is a line of the log. The row's count is 2, but only the global refers to it. If many objects have the same mistake, they share one finding, as they do in examples/rows.log.

With no file, the command reads standard input. It exits with 0 if it prints no finding, with 1 if it prints any, and with 2 if the log or the declarations can't be read or understood. If the report can't be written, the exit code isn't 0.

## Writing the log
Have your program print a line for each event, from one thread. If it may crash, flush each line.

| Line | Meaning |
|-|-|
| `call FUNCTION` | A function begins. |
| `return [FUNCTION [RESULT]]` | It ends. A name is checked against the one that's running. RESULT is the object that it returns, which only matters if the function is declared (see below). |
| `new OBJECT TYPE [SITE]` | An object is created with a count of 1. |
| `retain OBJECT [SITE]` | Its count goes up. |
| `release OBJECT [SITE]` | Its count goes down. |
| `store HOLDER FIELD OBJECT [SITE]` | A field now refers to OBJECT, or to `null`, in place of what it held. |
| `root NAME OBJECT [SITE]` | The same, for a global. |
| `free OBJECT [SITE]` | Its memory is freed. Log this after the destructor's releases. |
| `handover OBJECT to caller [SITE]` | This function returns a reference that its caller has to release. |
| `handover OBJECT from caller [SITE]` | This function steals its caller's reference. |
| `handover OBJECT to OWNER [SITE]` | Something outside the log, such as a pool or the interpreter, gets a reference. |
| `handover OBJECT from OWNER [SITE]` | It gives one back. |
| `checkpoint [NAME]` | Every count should match its references here, as at the end of the log. |

A name is any word without spaces, so an OBJECT can be what `%p` prints, and a SITE can be `row.c:41`. `(nil)` and `0x0` mean `null`. Indentation, blank lines and lines that begin with `#` are ignored. Don't log weak pointers. For an object that the interpreter made, log a `new` and a `handover OBJECT to interpreter` when you first see it.

Log a retain before the store or the handover that it's for, or as the very next event after it. If you keep a free list, log a `free` when an object goes on it, and a `new` when it comes off. NOTES.md says what happens otherwise.

## Reading the report
An object's *real references* are the fields and roots that point to it, and those that were handed to an owner or to a function that's still running. A field counts until its holder is freed, even if no root reaches that holder. The *top level* is what's outside every call, and it never returns.

The count should match those references at each checkpoint, when the object is freed, and when the log ends. Once an object is freed, its address can be used again.

| Heading | What happened |
|-|-|
| Missing release | A reference was created, retained, received or dropped from a field, and never released. |
| Extra release | A release has no retain. |
| Missing retain | A reference was stored or handed over by code that didn't own it. |
| Freed while still referenced | An object was freed while something held it. This names every holder, and is printed as soon as the free is read. A holder whose count was 0 is taken to be in its destructor, and is only named if it's still in use with that pointer when the log ends. |
| Use after free | An event names an object that has been freed. That call is often correct, so the report also names the object's *suspect*, which is an earlier call that may be at fault, if it has one. |
| Leaked cycle | The counts match, but the objects are only held by each other. |
| Late partner | A call was unmatched at a checkpoint, and its partner came afterward. |

The number of calls that are left is exact, but which ones get the blame is a best guess. [Corner cases](#corner-cases) says how they're chosen.

## Declaring ownership
Instead of logging a `handover` on every call, you can say once which functions make one. Here `handle` forgets to release a row. With no declarations, `make_row` would get the blame.

    $ cat examples/ownership.txt
    # Constructors and getters return a new reference, apart from list_get.
    returns make_*
    returns *_get
    neither list_get
    steals list_set
    $ tmp/missing-release --ownership examples/ownership.txt examples/handle.log
    Missing release in handle
      This function is handed a reference, and doesn't release it.
      1 call on 1 object: 1 Row
      1 from handle
      1 began with the new in make_row (row.c:20)
      First at line 11, on Row r2, which ends with count 1 and 0 references

    Replayed 10 events on 2 objects: 1 unmatched call on 1 object.

| Line | Meaning |
|-|-|
| `returns NAME` | The function returns a reference that its caller has to release. |
| `steals NAME` | It takes over a reference from its caller. A function may do both. |
| `neither NAME` | This takes back what earlier lines said of it. |

NAME matches a function's whole name, and each `*` in it matches any run of characters, or none. Spacing, blank lines and comments are as in the log.

If you can, log a declared function's return as `return FUNCTION RESULT`. Otherwise the command has to work out which object it returned.

## Setting known findings aside
To guard a build against new mistakes, name the functions whose findings you already know of. Here `init_module` keeps a table on purpose, and the vendored `zip_open` leaks a buffer.

    $ tmp/missing-release --ignore init_module --ignore 'zip_*' examples/module.log
    Missing release in export_rows (export.c:12)
      The object is created here, and never released.
      1 call on 1 object: 1 Row
      1 from export_rows
      First at line 8, on Row r1, which ends with count 1 and 0 references

    Ignored: 1 in init_module, 1 in zip_open.
    Replayed 9 events on 3 objects: 3 unmatched calls on 3 objects.

Once `export_rows` is mended, the exit code is 0. The summary still counts what was ignored.

NAME matches as it does in a declaration, so quote a `*` for the shell. It's the function in a finding's heading that counts: not its callers, its helpers, or the one where a handed reference began. The top level never matches.

A *Use after free* is only left out if the function of each of its suspects matches too, whether or not that suspect is shown. Otherwise the whole finding is printed, and none of its calls counts as ignored.

**A *Freed while still referenced* can't be ignored.** It's printed, and makes the exit code 1, whichever function freed the object.

## Limits
- An empty log is clean. A log whose last line was cut short by a crash may be refused.
- A misspelled `caller` is taken for an owner.
- A second `--ownership` replaces the first.
- `steals` doesn't catch a function that retains what it should have stolen. Its caller is blamed.
- An ignored leak can absorb a later extra release, and hides any cycle that it holds.
- Handed references that a running function still holds never fail the run. Like an owner's, they're counted above the summary.

## What's proved, and what's only tested
### Proved
The compiler proves these rules for every log, as long as the program doesn't panic. Three things are only tested for all of them: that the program never panics, that each line is taken for the right event on the right object and field, and that the report's text shows each call and holder that was found.

- **The unmatched calls account exactly for the gap.** After every event, an object's unmatched calls add up to its count less its references. A checkpoint cancels all that can cancel. A gap that's left when the object is freed or the log ends is a finding, with just enough calls to explain it.

  Which calls get the blame is only tested. So is the rule that a handed reference stops counting as a real one when its function returns.
- **An object's references are counted exactly.** That covers every field, root and owner that holds it, even if no root reaches the holder.

  Counting the references that running functions hold is only tested.
- **A declared handover is never blamed as a leak.** Part of this is proved. Giving a reference away is never itself called a missing release. What an owner is handed counts as a real reference. What a function is handed is marked as held. If it's still so marked when its object is judged, it isn't blamed, unless it was passed on. Then the call where it ended up may be blamed, but never the receive of a function that's still running.

  It's only tested that the mark stays until then, that the right references are taken to have been passed on, and that the handover cancels the giver's retain.
- **An object that's freed while a field, a root or an owner holds it is reported at that event,** with each of them and the line that stored it. That's printed without waiting for the end of the log. This leaves out the object's own fields, and holders whose count is 0 or less.

  It's only tested that the free is reported if such a holder survives or a running function holds the object, and that no holder is named wrongly.
- **A use after free names its own object's suspect.** Part of this is proved. A new object has no suspect, each free replaces the suspect at its address, and a use after free takes the one that's there.

  It's only tested that the free picks the right suspect, and that nothing changes it before the use.
- **A declaration changes no count, and nothing that a field, a root or an owner holds.** The handovers that it adds aren't counted as events. It can still make a finding go away, since a result that's handed to the top level, or to a function that never returns, is still held and isn't blamed.

  Which functions are declared, and which handovers are added, is only tested.
- **No line is lost or repeated,** if the file doesn't change while it's read. The log is read in pieces, and their order is checked on every run.

  It's only tested that nothing but blank lines and comments is passed over.
- **A refused log is never called clean.** If a line is refused or the log can't be read, there's no summary, and the exit code is 2. If the declarations are refused or can't be read, it's 2 and nothing is replayed.

  Which lines of either file are refused, and which line the message names, is only tested.
- **For any other log, the exit code is 1 if a finding isn't ignored, and otherwise 0,** as long as the report can be written. Nothing is ignored without `--ignore`. An early free never is, and nor is a finding at the top level, or a use after free whose suspect isn't.

  Finding uses after free, leaked cycles and late partners is only tested. So is matching the NAMEs, and leaving just their findings out of the report.

The main claims are in src/replay.stet, src/books.stet, src/pieces.stet and src/main.stet, and on `Ledger.close` in src/ledger/auditing.stet.

### Checked on every run
The program panics if one of these is false, and the proofs rely on that.
- The pieces are joined in order, and reach the end of the log.
- The ledger's ticket for a stored reference is unused when it's handed in, and is for the same account.
- Each field that a free empties as the object's own really is.
- The account in which a store waits for its retain still has an unmatched call to pair when the wait ends.
- A call that's put back in an account, when a release or a lost reference moves or an early pair is opened again, moves the gap the way that it did before.

### Only tested
None of these is proved. Most are tried on generated logs.
- **The output matches a plain version's.** That version is in src/plain, and shares no code with the command. The logs are read whole or in small pieces, and may have a bad line, declarations or NAMEs to ignore. None is long enough for pairs to cancel early, which the plain version never does.
- **The findings agree with a model that traces the whole heap** and pairs no calls. It checks each count, each gap, and each early free with its holders. No pointer to a freed object is left in reach and unreported, and a checkpoint finds just the calls that the end of the log would there. No function is blamed for what it was handed while it runs, or for more than its own calls leave over when it returns, unless a checkpoint came while it ran. One that doesn't return in balance may also be blamed for another's reference that it dropped or took back.
- **A correct program gets no findings,** and one forgotten call gets just its partner blamed. A declared handover isn't blamed, and a cycle is reported just if counting can never free it.
- **An object's only reference is traced to the function that last had it,** however it's passed around the call tree. That function is blamed, or still holds it.
- **`--ignore` only takes out whole findings.** The others read the same and keep their order, the lines below them only gain the `Ignored` line, and the exit code is 1 just if a finding is printed.
- **Declarations give the same report as a log with those handovers written in.** Only the line numbers, the number of events and the line about several objects may differ.
- **In a function that holds a handed reference, a store and its retain can come in either order,** and so can a release and its drop. NOTES.md has the exceptions, for runs of stores, retains or releases.
- **Memory doesn't grow in a loop whose calls cancel.** With the limit of 1,000 open pairs lowered to 1, a clean log stays clean, if each function releases what it drops or takes.
- **The quick way of pairing calls agrees with the general one,** on every short history of three or four calls.
- **Simulations try** cores that finish in different orders, and a disk that fails.
- **Examples cover the rest:** the report's wording and grouping, each way of refusing a log, this page's examples and limits, names whose hashes collide, logs of millions of events, the time that deep stacks take, and the same report on one core and on several.

## Corner cases
NOTES.md has the rules that must always hold, and the finer points that this page leaves out.

### Which calls get the blame
Calls cancel within their own function first, and then in the smallest part of the call tree that has both. So the number of calls left is exact, but which ones is a best guess. If two helpers each retain an object and only one is meant to, declare that one's handover, and the blame moves to the other.

A reference that's handed on, or stored with no retain, is no longer its giver's, whoever made it and however deep the helper that passed it on. If it's then lost, the function that last received or dropped it is blamed, unless that function has returned with its own calls in balance. **Where an object has several references and the log can't tell which was passed on, it's the newest that isn't stored.** So if a function retains an object before its helpers store and drop it, and then releases it, nothing is lost.

A helper may use up its caller's reference without declaring it, and that alone is no finding. But if the object is then used after its free, the report says `1 after the release in hash (h.c:3) took a caller's reference`. That call is the object's *suspect*: the last release, store or handover that cancels with a reference of one of its function's callers, at any depth. That caller has to be still running at the free, and to have created the reference, retained it or been handed it. There may be no suspect.

A call that a checkpoint has already cancelled is never a suspect. So a checkpoint between a helper's extra release and its caller's release moves the blame to the caller.

A function's call and its helper's usually stay open until it returns, in case it makes the partner itself. **When a function has over 1,000 such pairs open on one object, the oldest may cancel early,** so that a long loop takes no more memory than a short one. That may move the blame, as a checkpoint does, but a clean log stays clean. Rule 4 in NOTES.md has the rare exceptions.

### The order of events
In a function that holds a handed reference to the object, a retain that's the very next event after its `store`, `root` or `handover OBJECT to ...` pairs as though it had come just before.

A stored reference may be released before it's dropped. In a function that holds a handed reference to the object, the release pairs as though it came just after that function's drop, if:
- the drop is the very next event, or
- the drop is a holder's `free`, that holder's count was already 0 at the release, and no checkpoint came between.

**Any other release takes the handed reference,** so the drop is blamed if a checkpoint or the end of the log comes before the function's own release.

### Which handovers a declaration adds
When a declared function returns, its *balance* on each living object says what it hands over. That's how much it and its helpers changed the count, less how much they changed the references, allowing for its handovers with its caller. If just one balance is above 0, `returns` adds a `handover OBJECT to caller`. If just one is then below 0, `steals` adds a `handover OBJECT from caller`. Neither adds one if the function logged its own in that direction. If several objects fit, nothing is added, and a line above the summary says so without changing the exit code:

    Several objects fit, so no handover was added: 2 in make_row, 1 in pair.

If the log says `return FUNCTION RESULT`, then `returns` hands over RESULT whatever the balances are, or nothing if it's null. **With no RESULT, the one object that a failing function leaks is taken for its result, and its caller is blamed.**

## Speed and memory
On four cores the command replays a typical log file at 30 to 60 million events a second, depending on the machine. slow/load.sh has 39 million, which take 0.6 to 1.3 s and 26 MB. One core takes three times as long, and a pipe is limited by its own speed. Memory grows with the names, distinct call stacks, references, checkpoints and findings, and not with the calls that cancel.

Some logs take longer:
- A log in which every object has a suspect takes up to half as long again.
- While a holder is left at count 0 and isn't freed, a long-running function's releases of handed references take about four times as long.
- With declarations in place of its handovers, slow/load.sh's log takes about half as long again, or two to three times as long if every return has a RESULT. A recursion ten million deep then takes about four seconds.

## Finding your way in the code
Every core reads pieces of the log and parses them into batches (src/pieces.stet, src/parser.stet). One core at a time replays the batches in order (src/replay.stet). It notes each call in a notebook, where nearly all of them cancel (src/books.stet). Only the rest go on to the ledger, which pairs calls in the general way (src/ledger.stet).

- src/ledger has the ledger's other jobs: pairing across functions, auditing an account, following lost references, and keeping a long loop's memory steady. src/losses.stet decides which references count as lost.
- src/next_event has the two rules about the very next event. Start with store_then_retain.stet or release_then_drop.stet.
- src/declared.stet and src/balances.stet keep the balances of the declared functions that are running.
- src/ignored.stet works out what to ignore, once the replay is over.
- src/proofs has lemmas, and terms that only the proofs use.
- src/scenes tests the whole command, with a file for each subject, and the scripts in test/ try the built program.
- src/main.counts tells the compiler which branches are usual, and slow/train.sh makes it again.

To check a change, run `stet prove --thorough` and then `stet test --thorough --scripts`.
