# Missing Release Finder

Replays a log of reference counting, compares each object's count with the references that are really there, and prints the few calls that have no partner.

    $ stet build -o tmp/missing-release
    $ tmp/missing-release examples/rows.log
    Missing release in row_check (row.c:41)
      This retain has no release.
      2 calls on 2 objects: 2 Row
      2 from row_check < load_rows
      First at line 11, on Row r1, which ends with count 2 and 1 reference
      First seen by the checkpoint loaded at line 34

    Replayed 30 events on 4 objects: 2 unmatched calls on 2 objects.

With no file, it reads standard input. It exits with 0 if it finds nothing, with 1 if it finds something, and with 2 if the log can't be read or understood.

On four cores it replays a typical log file at about 200 million events a second: slow/load.sh has 39 million, which take 0.2 s and 23 MB. One core takes three times as long, and a pipe is limited by its own speed. Memory grows with the names, references, checkpoints and findings, and not with the calls that cancel.

## The log
Have your program print a line for each event, from one thread. If it may crash, flush each line.

| Line | Meaning |
|-|-|
| `call FUNCTION` | A function begins. |
| `return [FUNCTION]` | It ends. A name is checked against the one that's running. |
| `new OBJECT TYPE [SITE]` | An object is created with a count of 1. |
| `retain OBJECT [SITE]` | Its count goes up. |
| `release OBJECT [SITE]` | Its count goes down. |
| `store HOLDER FIELD OBJECT [SITE]` | A field now refers to OBJECT, or to `null`, in place of what it held. |
| `root NAME OBJECT [SITE]` | The same, for a global. |
| `free OBJECT [SITE]` | Its memory is freed. Log this after the destructor's releases. |
| `handover OBJECT to caller [SITE]` | This function returns a reference that its caller has to release. |
| `handover OBJECT from caller [SITE]` | This function steals its caller's reference. |
| `handover OBJECT to OWNER [SITE]` | Something outside the log, such as a pool or the interpreter, gets a reference. |
| `handover OBJECT from OWNER [SITE]` | It gives one back. |
| `checkpoint [NAME]` | Every count should match its references here, as at the end of the log. |

A name is any word without spaces, so an OBJECT can be what `%p` prints, and a SITE can be `row.c:41`. `(nil)` and `0x0` mean `null`. Indentation, blank lines and lines that begin with `#` are ignored. Don't log weak pointers. For an object that the interpreter made, log a `new` and a `handover OBJECT to interpreter` when you first see it.

## What it reports

| Heading | What happened |
|-|-|
| Missing release | A reference was created, retained, received or dropped from a field, and never released. |
| Extra release | A release has no retain. |
| Missing retain | A reference was stored or handed over by code that didn't own it. |
| Freed while still referenced | This names every holder, and is printed as soon as the free is read. |
| Use after free | An event names an object that has been freed. |
| Leaked cycle | The counts match, but the objects are only held by each other. |
| Late partner | A call was unmatched at a checkpoint, and its partner came afterward. |

Calls cancel within their own function first, and then in the smallest part of the call tree that has both. So the number of calls left is exact, but which ones is a best guess. If two helpers each retain an object and only one is meant to, declare that one's handover, and the blame moves to the other.

## How it works
Every core reads pieces of the log and parses them into batches (src/pieces.stet, src/parser.stet). One core at a time replays the batches in order (src/replay.stet). It notes each call in a notebook, where nearly all of them cancel, and only passes the rest on to the ledger, which pairs calls in the general way (src/books.stet, src/ledger.stet). src/main.counts tells the compiler which branches are usual, and slow/train.sh makes it again.

## What's checked
- **Proved:** The replay refuses every batch of lines in which the parser has marked one as malformed, and otherwise advances its line number by the number of lines that the parser counted. No verdict is written unless reading the log has ended without a failure. The parser itself, cutting the log into batches, the line that a refusal names, and passing a refusal on to the user are only tested.
- **Checked on every run:** An object's unmatched calls add up exactly to the gap between its count and its references. The program panics if they don't.
- **Tested against a plain version** in src/plain, which takes one line at a time and tells the ledger about every call: all that the command prints for generated logs, whether they're read whole or in small pieces. The two share the ledger, the tables of names and stacks, and the report.
- **Tested against a plain model,** which traces the whole heap of generated logs: each count, each gap, and each early free with its holders.
- **Tested on generated programs:** A correct one gets no findings, a declared handover isn't blamed, and one forgotten call gets just its partner blamed. A cycle is reported just if counting can never free it.
- **Tested by examples:** the report's wording and grouping, each way of refusing a log, logs of millions of events, and the same report on one core and on several.
