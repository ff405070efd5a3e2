// A replay that prints its early frees as it goes, and puts a refusal into words.
import ./batch { Batch }
import ./ownership { Ownership }
import ./replay { Replay }
import ./report { Report }

pub type Session { pub readonly replay: Replay, early_frees_printed: Size = 0 }

// A log that can't be understood.
pub data Refusal { message: Text }

pub fn Session.new(take ownership: Ownership) -> Session {
  Session { replay: Replay.new(ownership) }
}

pub fn Session.report(self) -> Report { Report { calls: @replay.books.position.calls } }

pub fn Session.add(edit self, batch: Batch) {
  proved require batch.is_counted()
  claim if succeeds { @replay.text == old @replay.text + batch.text }
  claim if succeeds { Replay.apply never failed }

  // An early free is printed before the next batch, even if this one is refused.
  claim @early_frees_printed == @replay.findings.early_frees.size

  @replay.apply(batch) catch problem {
    @print_early_frees()
    fail Refusal { message: "line {@replay.refused_line}: {@report().bad_log(problem)}" }
  }

  @print_early_frees()
}

pub fn Session.finish(edit self) {
  @replay.finish()
  @print_early_frees()
}

// These don't wait for the end of the log, since a program often crashes soon after one.
fn Session.print_early_frees(edit self) {
  claim @early_frees_printed == @replay.findings.early_frees.size
  claim every at in old @early_frees_printed..@early_frees_printed {
    Report.early_free(early: @replay.findings.early_frees[at]) called
  }

  claim after Report.early_free(_, _) returned text { Console.print(text) called }

  if @early_frees_printed == @replay.findings.early_frees.size { return }
  for early in @replay.findings.early_frees[@early_frees_printed..] {
    Console.print(@report().early_free(early))
  }

  _ = Stdout.flush()
  @early_frees_printed = @replay.findings.early_frees.size
}
