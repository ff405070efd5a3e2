import system { FakeDisk }
import ./words { Words }

with Fs, Disk, FileInfo, FileControl = FakeDisk.new()

test "a failing disk gives the whole log or an error" {
  Fs.files["log"] = "checkpoint\n".repeat(9).into_bytes()
  piece_size = each(20, 1000)
  simulate(() => {
    session = read_log("log", piece_size, Ownership.undeclared()) catch e {
      expect e is io.Error(_)
      return
    }

    expect session.replay.findings.event_count == 9
  })
}

test "a file that shrinks while it's read isn't taken for a shorter log"
    with Spares = SpareLists {} {
  Fs.files["log"] = "checkpoint\n".repeat(2).into_bytes()
  expect file_piece(io.open("log"), at: 11, size: 12, shows_calls: false) fails io.Error {
    reason: :busy,
    ..,
  }
}

test "every line is replayed in order, whichever core is first" {
  log = List.filled_by(12, i => "checkpoint {i}").join("\n")
  Fs.files["log"] = log.into_bytes()
  simulate(only: [], () => {
    checkpoints =
      read_log("log", piece_size: 17, Ownership.undeclared()).replay.findings.checkpoints
    expect checkpoints.map(found => (found.line, Words.text(found.name)))
      == List.filled_by(12, i => (i + 1, "{i}"))
  })
}
