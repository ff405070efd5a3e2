// Cuts the log into pieces at any byte, and reads and parses them on every core.
import cores
import io
import ./batch { Batch }
import ./parser { Parser }
import ./replay { Replay }
import ./session { Session }
import ./splitter { padding }

pub const usual_piece_size = 256 * 1024

// The replay runs on one core, and this many keep it busy. More would only take memory.
const max_cores = 8

// A large file's pieces are read on every core too. Anything else is read in order.
type Input = file(io.File, size: Size) | stream(io.Reader)

fn Input.open(path: Path?, piece_size: Size) -> Input {
  file = if path is some(named) {
    io.open(named)
  } else {
    io.open_stdin() else return :stream(io.stdin())
  }

  stat = file.stat()
  if stat.kind == :file and stat.size > piece_size {
    :file(file, stat.size)
  } else {
    :stream(file.into_reader())
  }
}

// `head` ends the line that an earlier piece began. `tail` is what comes after the batch, which is
// nearly always just the start of a line. A piece that has no newline is all tail.
type Piece { head: List<u8> = [], batch: Batch = Batch.new(), tail: List<u8> = [] }

// A piece is read into `buffer`, which is small enough to stay in the core's cache.
type Workbench { parser: Box<Parser> = Box.of(Parser.new()), buffer: List<u8> = [] }

// What isn't in use. Using it again saves both allocating it and what the parser has remembered.
locked port Spares = SpareLists { take_workbench, return_workbench, take_piece, return_piece }

type SpareLists { workbenches: List<Workbench> = [], pieces: List<Piece> = [] }

fn SpareLists.take_workbench(edit self) -> Workbench? { @workbenches.pop() }
fn SpareLists.return_workbench(edit self, take bench: Workbench) { @workbenches.push(bench) }
fn SpareLists.take_piece(edit self) -> Piece? { @pieces.pop() }
fn SpareLists.return_piece(edit self, take piece: Piece) { @pieces.push(piece) }

// Takes the pieces in order, and puts together the lines that were cut.
type Joiner {
  session: Session = Session.new(),
  line: List<u8> = [],
  parser: Box<Parser> = Box.of(Parser.new()),
  batch: Batch = Batch.new(),
}

// Replays all of the log's lines, in order. With no path, it reads standard input.
pub fn read_log(path: Path?, piece_size: Size) -> Session {
  require piece_size > 0
  claim if succeeds { Replay.apply never failed }

  cores.at_most(max_cores)
  var joiner = Joiner {}
  with Spares = SpareLists {} {
    match Input.open(path, piece_size) {
      :file(file, size) => {
        (joiner, _) = cores.fold_stream(
          0,
          (edit next) => if next < size { replace(edit next, next + piece_size) } else { none },
          :in_order,
          joiner,
          at => parse_piece(min(piece_size, size - at), (edit bytes) => {
            if file.read_at(at, edit bytes) < bytes.size { fail file.error(:busy) }
          }),
          (edit joined, take piece) => joined.add_piece(piece),
        )
      }
      :stream(reader) => {
        (joiner, _) = cores.fold_stream(
          reader,
          (edit source) => next_chunk(edit source, piece_size),
          :in_order,
          joiner,
          chunk => parse_piece(chunk.size, (edit bytes) => bytes.copy_from(chunk)),
          (edit joined, take piece) => joined.add_piece(piece),
        )
      }
    }
  }

  if not joiner.line.is_empty() { joiner.end_line("\n") }
  joiner.session
}

// Doesn't wait for more than there is, since the log may still be being written.
fn next_chunk(edit reader: io.Reader, max_size: Size) -> List<u8>? {
  if reader.fill(1) == 0 { return none }
  chunk = copy reader.buffered().first_items(max_size)
  reader.skip(chunk.size)
  chunk
}

fn parse_piece<E>(size: Size, read_into: fn(edit [u8]) fails E) -> Piece fails E {
  var bench = Spares.take_workbench() else Workbench {}
  var piece = Spares.take_piece() else Piece {}
  bench.buffer.grow_to(size + padding, 0)
  read_into(edit bench.buffer[..size])

  start = bench.buffer[..size].find('\n').map(at => at + 1) else 0
  end = past_last_newline(bench.buffer[..size])
  piece.head = bench.buffer[..start]
  parsed = bench.parser.parse(bench.buffer[start..end + padding], edit piece.batch)
  piece.tail = bench.buffer[start + parsed..size]
  Spares.return_workbench(bench)
  piece
}

fn past_last_newline(text: [u8]) -> Size { text.find_last('\n').map(at => at + 1) else 0 }

fn Joiner.add_piece(edit self, take piece: Piece) {
  claim if succeeds { Replay.apply never failed }

  if not piece.head.is_empty() {
    @end_line(piece.head)
    @session.add(piece.batch)
  }

  whole_lines = past_last_newline(piece.tail)
  if whole_lines > 0 { @end_line(piece.tail[..whole_lines]) }
  @line.extend(piece.tail[whole_lines..])
  Spares.return_piece(piece)
}

fn Joiner.end_line(edit self, ending: [u8]) {
  claim if succeeds { Replay.apply never failed }

  @line.extend(ending)
  size = @line.size
  @line.grow_by(padding, 0)
  var start = 0
  while start < size {
    start += @parser.parse(@line[start..], edit @batch)
    @session.add(@batch)
  }

  @line.clear()
}
