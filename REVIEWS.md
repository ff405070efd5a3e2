# Reviews

## 2027-01-08, at 9127794
Below, `;` stands for a new line.

### Bugs, worst first
**1. Correct code is blamed for releasing a stored reference just before it's dropped,** in a function that holds a handed reference to that object.

    call f;call make;new a Row;handover a to caller;return;new b Box;retain a;store b item a;release b;release a b.c:5;free b b.c:6;checkpoint;release a f.c:8;free a;return

- Right answer: no finding, and exit code 0. README.md asks for this order: "Log this after the destructor's releases." At the checkpoint, `a` has a count of 1 and one real reference, the one that `f` was handed. The log is clean with `call dealloc` and `return` around the two lines from b.c.
- What it did: `Late partner in f (b.c:6)`, and exit code 1. If the log ends at `free b`, it says `Missing release in f (b.c:6)` and "A stored reference is dropped here without a release", though that release is on the line before. Adding one there would free `a` while `f` still uses it.
- Clearing a root does the same. The next log gives `Late partner in f (f.c:6)`, and is clean with f.c:5 and f.c:6 swapped.

      call f;call make;new a Row;handover a to caller;return;retain a;root g a;release a f.c:5;root g null f.c:6;checkpoint;release a f.c:8;free a;return

**2. Memory grows with the calls that cancel,** when a long-running function makes one of each pair and its helper makes the other. Here a correct loop releases what a getter retains:

    awk 'BEGIN { print "new a None\nroot none a\ncall main"
      for (i = 0; i < 10000000; i++) print "call get\nretain a\nreturn\nrelease a"
      print "return" }' > getter.log

- Right answer: a clean report, in memory that doesn't depend on the number of turns. README.md says that memory grows "not with the calls that cancel". The log has one object, two functions and no finding. With the release inside `get`, it takes 8 MB and 0.1 s.
- What it did: the right report, in **1.26 GB** and 2.9 s. A million turns take 139 MB, so it's about 128 bytes a turn.
- These turns cost as much: `retain a;call consume;release a;return`, and `call get;retain a;handover a to caller;return;call done;release a;return`. The getter's log stays under 15 MB with `returns get` declared, or with a checkpoint every 1,000 turns.

### Gaps, for the owner to decide
Each of these was seen. They follow a stated rule or may be deliberate, but could hurt a user. The first seven exit with 0, so a build that relies on the command would pass.

1. **An ignored leak absorbs a new extra release.** With `--ignore init`, `call init;new a T;root g a;retain a;return;checkpoint;call work;release a w.c:9;return` only gives `Ignored: 1 in init`, since the mistake in `work` is reported as a late partner in `init`.
2. **An ignored function hides a use after free that other code caused.** With `--ignore 'zip_*'`, `call main;new a Row;call hash;release a h.c:3;free a;return;call zip_close;release a;return;return` prints no finding. Without the option, it names `hash` as the suspect.
3. **An ignored leak hides new cycles for good.** NOTES.md says that a cycle may not be reported until the leak that holds it is fixed, and an ignored one never is. With `--ignore init`, `call init;new m Module;return;call work;new a Node;new b Node;store a next b;store b next a;retain a;store m last a;return` says nothing of `work`.
4. **A running function's handed references never fail the run.** With `returns make`, `call main;call make;new a Row;return;call make;new b Row;return` gives `still held, so not blamed: 2 by main`. A misspelled `handover a to calller` also passes, as a handover to an owner.
5. **An empty log is clean.** So a build passes if its logging was off, or if `--ignore $UNSET run.log` takes the file for the NAME and standard input is empty.
6. **An early free can go unreported if its holder's count was 0.** In `new p Box;new c Row;store p f c;release p;release c;free c;retain p;root g p;checkpoint;store p f null`, `p` lives on with a dangling pointer, even at a checkpoint, but clears it before the end.
7. **An object at count 0 that's never freed hides its leaked children.** `new p Box;new c Row;store p f c;release p` is clean.
8. **A helper's retain doesn't count as coming first.** The correct `call f;call make;new a Row;handover a to caller;return;call incref;retain a;return;root g a;checkpoint;release a;return` gives `Late partner in incref`. It's clean with the retain in `f` itself.
9. **A second `--ownership` silently replaces the first,** though `--ignore` adds up. With examples/ownership.txt and then an unrelated file, examples/handle.log blames the innocent `make_row`.
10. **README.md's two warnings of a wrongly blamed caller are real:** a checkpoint after a helper's extra release, and a declared function that leaks one object and logs no RESULT.

### What else was tried, with no bug found
- About 23,000 random logs of up to 4,000 events, with deep stacks and reused addresses, half of them with declarations. None panicked. A separate model agreed on the total of the gaps, on the line and number of holders of each early free that a field, root or owner held, and (with no declarations) on the number of uses after free.
- Each of those logs again with the pieces cut elsewhere, from a file or a pipe, and with long names, tabs and CRLF: the reports were the same. With `--ignore`, just the matching findings went, and the exit code followed.
- Odd options, a folder, a link, standard input that's closed or partly read, a full disk, a slow pipe, a byte order mark, 300 MB of NULs, and the report piped back in.
- A log cut short, and one truncated, replaced or added to while it's read. What's added to a large file meanwhile is left out with no warning, which README.md allows.
- Recursions up to a million deep with checkpoints, half a million cycles or dying holders, and a million early frees: each took under a second. 2,000 declarations with a `*`, on 100,000 functions, took 4 s. slow/load.sh took 0.4 s and 25 MB.

## 2027-01-08, second review, at 280e759
The code is the same as at 9127794, so that review's two bugs are still open. As above, `;` stands for a new line. `MAKE` stands for `call make;new a Row;handover a to caller;return`.

### Bugs, worst first
**1. A leak passes with exit code 0, as "still held" by a function that has passed the reference on.** It happens when the top level, or a function that's running at the log's end, was handed a reference and a helper passes it on. Here `drain` takes it from a pool and forgets to release it:

    MAKE;call defer;handover a to pool;return;call drain;handover a from pool d.c:1;return

- Right answer: `Missing release in drain (d.c:1)`, and exit code 1. NOTES.md says "The receiver of a handover is blamed if it returns without releasing it", and every handover here is logged. That's what it prints with a checkpoint between `defer` and `drain`, or with `call main` and `return` around the log.
- What it did: `Handed over and still held, so not blamed: 1 by the top level`, then `every count matches its references`, and exit code 0. A checkpoint at the end doesn't help. This isn't the first review's gap 4, since the reference has left the top level and is lost.
- A stealing function behind a wrapper does the same. This exits with 0, but blames `keep` without `wrap`:

      MAKE;call wrap;call keep;handover a from caller k.c:2;return;return

- So does a destructor that forgets its field. This exits with 0, but blames `dealloc` with the store outside `put`, or inside a `main` that returns:

      MAKE;new b Box;call put;store b item a;return;call dealloc;release b;free b b.c:6;return

**2. The code that made a reference is blamed for a leak by the function that it was handed to,** unless the giver itself created it, retained it or was handed it. Here `keep` steals a row and never releases it:

    call f;call make;new a Row m.c:1;return;call keep;handover a from caller k.c:2;return;return

- Right answer: `Missing release in keep (k.c:2)`, by the same line of NOTES.md, and since SPEC.md says that the command follows declared handovers. That's what it prints with the `new` in `f`, or with a checkpoint inside `keep`.
- What it did: `Missing release in make (m.c:1)`, with no word of `keep`. A release added in `make` would free the row before its use. With `--ignore make`, the leak in `keep` passes with exit code 0.
- These two also blame the `new`, and not `drain` or `keep`:

      call f;call make;new a Row m.c:1;return;handover a to pool;call drain;handover a from pool d.c:3;return;return
      call f;new a Row f.c:1;call wrap;call keep;handover a from caller k.c:2;return;return;return

README.md calls the choice of calls a best guess. But its remedy is to declare the handover, and in both bugs the handover to the function at fault is logged, apart from the destructor's case.

### Gaps, for the owner to decide
Each of these was seen.

1. **`steals` never blames a function that forgets that it steals.** With `steals list_set`, `call f;new a Row f.c:1;call list_set;retain a;root g a;return;return` blames `f`, since the balance is 0. With the handover logged, it blames `list_set`. With `returns make` too, `call make;new a Row;return;call list_set;return` exits with 0. README.md warns of such a limit only for `returns`.
2. **Declaring a handover can move the blame off the culprit.** `new a T;root g a;call f;call peek;retain a;return;call get;retain a;return;call done;release a;return;return` rightly blames `peek`. With `returns get`, it blames `f`. README.md says that "the blame moves to the other" helper, which holds if `f` makes the release itself.
3. **A report can name a checkpoint that never saw the object.** `new a T;free a;checkpoint one` says that `a` was freed at line 2, and then `First seen by the checkpoint one at line 3`.
4. **Stacks that only differ past their eighth function take a line each, and the lines read the same.** One leak at five depths of a recursion prints `1 from walk < walk < ...` three times, and then `2 from other stacks`.
5. **A log of a large program is 50 to 100 times slower than README.md's typical one.** Ten million events that call 20,000 functions at random, each with three sites and a named return, took 5.3 s. With 5,000 functions, they took 0.6 s.

### What else was tried, with no bug found
- 2,600 generated logs that repeat a few random lines 40,000 times in each of several phases, with deepening stacks, checkpoints, owners and declarations, to find time that grows faster than the log. None panicked, and none ran slower than about 400,000 lines a second.
- 800 clean loops of 400,000 turns, each turn inside a call that returns: memory stayed under 46 MB. Where a running function keeps half of each pair, it grows as in the first review's bug 2.
- 60,000 random logs with a different site on every line: each `began with` named a real `new` or `retain` of that object, each suspect was a call on that object, and each late partner had a checkpoint between its two calls.
- A pipe that stays open, on one, two and four cores: an early free was printed, and a bad line refused, without waiting for more input.
- 4.4 billion lines, with findings after them: the line numbers and totals were right.
- A million distinct findings, also with 500 `--ignore`s (14 s), a leaked doubly linked list of a million nodes, and NAMEs that are empty, have a comma or begin with a dash.
