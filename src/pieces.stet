// Cuts the log into pieces at any byte, and reads and parses them on every core.
import cores
import io
import ./batch { Batch }
import ./ownership { Ownership }
import ./parser { Parser }
import ./replay { Replay }
import ./session { Session }
import ./splitter { padding }

pub const usual_piece_size = 256 * 1024

// The replay runs on one core, and this many keep it busy. More would only take memory.
const max_cores = 8

// A large file's pieces are read on every core too. Anything else is read in order.
type Input = file(io.File, size: Size) | stream(io.Reader)

fn Input.open(path: Path?, piece_size: Size) -> Input {
  file = if path is some(named) {
    io.open(named)
  } else {
    io.open_stdin() else return :stream(io.stdin())
  }

  stat = file.stat()
  if stat.kind == :file and stat.size > piece_size {
    :file(file, stat.size)
  } else {
    :stream(file.into_reader())
  }
}

// `head` ends the line that an earlier piece began. `tail` is what comes after the batch, which is
// nearly always just the start of a line. A piece that has no newline is all tail.
type Piece {
  at: Size = 0,
  size: Size = 0,
  head: List<u8> = [],
  batch: Batch = Batch.new(),
  tail: List<u8> = [],
}
  claim @batch.is_counted(), @batch.text.is_empty() or not @head.is_empty()
  claim @size == @head.size + @batch.text.size + @tail.size

spec fn Piece.text(self) -> [u8] { @head + @batch.text + @tail }

// What has been read from a stream, and where.
type Chunk { at: Size, bytes: List<u8> }

// A piece is read into `buffer`, which is small enough to stay in the core's cache.
type Workbench { parser: Box<Parser> = Box.of(Parser.new()), buffer: List<u8> = [] }

// What isn't in use. Using it again saves both allocating it and what the parser has remembered.
locked port Spares = SpareLists { take_workbench, return_workbench, take_piece, return_piece }

type SpareLists { workbenches: List<Workbench> = [], pieces: List<Piece> = [] }

fn SpareLists.take_workbench(edit self) -> Workbench? { @workbenches.pop() }
fn SpareLists.return_workbench(edit self, take bench: Workbench) { @workbenches.push(bench) }
fn SpareLists.take_piece(edit self) -> Piece? { @pieces.pop() }
fn SpareLists.return_piece(edit self, take piece: Piece) { @pieces.push(piece) }

// Takes the pieces in order, and puts together the lines that were cut.
type Joiner {
  session: Session,
  shows_calls: Bool,
  size: Size = 0,  // How many bytes it has taken.
  line: List<u8> = [],
  parser: Box<Parser> = Box.of(Parser.new()),
  batch: Batch = Batch.new(),
}

spec fn Joiner.text(self) -> [u8] { @session.replay.text + @line }

// Replays all of the log's lines, in order. With no path, it reads standard input.
pub fn read_log(path: Path?, piece_size: Size, take ownership: Ownership) -> Session {
  require piece_size > 0
  claim if succeeds { Replay.apply never failed }
  claim never uses files except [files.read]
  claim never uses Session.add except [Joiner.add_piece, Joiner.finish]

  // With no declarations, calls and returns needn't be events.
  shows_calls = not ownership.is_empty()
  start = Joiner { session: Session.new(ownership), shows_calls }
  cores.at_most(max_cores)
  with Spares = SpareLists {} {
    match Input.open(path, piece_size) {
      :file(file, size) => {
        (joined, _) = cores.fold_stream(
          0,
          (edit next) => if next < size { replace(edit next, next + piece_size) } else { none },
          :in_order,
          start,
          at => file_piece(file, at, min(piece_size, size - at), shows_calls),
          (edit joiner, take piece) => joiner.add_piece(piece),
        )

        return joined.finish(size)
      }
      :stream(reader) => {
        (joined, ended) = cores.fold_stream(
          reader,
          (edit source) => next_chunk(edit source, piece_size),
          :in_order,
          start,
          chunk => chunk_piece(chunk, shows_calls),
          (edit joiner, take piece) => joiner.add_piece(piece),
        )

        return joined.finish(ended.position())
      }
    }
  }
}

// Doesn't wait for more than there is, since the log may still be being written.
fn next_chunk(edit reader: io.Reader, max_size: Size) -> Chunk? {
  claim every contents: List<u8> {
    if succeeds and io.holds(reader.name, contents) {
      if result is some(chunk) {
        chunk.at == (old reader).position() and appears_at(contents, chunk.bytes, chunk.at)
      } else {
        reader.position() >= min(contents.size, reader.end)
      }
    }
  }

  if reader.fill(1) == 0 { return none }
  chunk = Chunk { at: reader.position(), bytes: reader.buffered().first_items(max_size) }
  reader.skip(chunk.bytes.size)
  chunk
}

fn file_piece(file: io.File, at: Size, size: Size, shows_calls: Bool) -> Piece {
  claim every contents: List<u8> {
    if succeeds and io.holds(file.name, contents) and size > 0 {
      result.at == at and result.size == size and appears_at(contents, result.text(), at)
    }
  }

  var bench = workbench_for(size)
  if file.read_at(at, edit bench.buffer[..size]) < size { fail file.error(:busy) }
  parse_piece(bench, at, size, shows_calls)
}

fn chunk_piece(chunk: Chunk, shows_calls: Bool) -> Piece {
  claim result.at == chunk.at, result.text() == chunk.bytes

  var bench = workbench_for(chunk.bytes.size)
  bench.buffer[..chunk.bytes.size].copy_from(chunk.bytes)
  parse_piece(bench, chunk.at, chunk.bytes.size, shows_calls)
}

fn workbench_for(size: Size) -> Workbench {
  var bench = Spares.take_workbench() else Workbench {}
  bench.buffer.grow_to(size + padding, 0)
  bench
}

fn parse_piece(take bench: Workbench, at: Size, size: Size, shows_calls: Bool) -> Piece {
  claim result.at == at, result.size == size, result.text().is_prefix_of(bench.buffer)

  var piece = Spares.take_piece() else Piece {}
  start = bench.buffer[..size].find('\n').map(newline => newline + 1) else 0
  end = past_last_newline(bench.buffer[..size])
  (piece.at, piece.size) = (at, size)
  piece.head = bench.buffer[..start]
  parsed = bench.parser.parse(bench.buffer[start..end + padding], edit piece.batch, shows_calls)
  piece.tail = bench.buffer[start + parsed..size]
  Spares.return_workbench(bench)
  piece
}

fn past_last_newline(text: [u8]) -> Size { text.find_last('\n').map(at => at + 1) else 0 }

fn Joiner.add_piece(edit self, take piece: Piece) {
  require piece.at == @size

  // Every byte is replayed once and in order, or is waiting for the rest of its line.
  claim if succeeds {
    @text() == (old self).text() + piece.text() and @size == piece.at + piece.text().size
  }

  claim if succeeds { Replay.apply never failed }

  if not piece.head.is_empty() {
    @end_line(piece.head)
    @session.add(piece.batch)
  }

  whole_lines = past_last_newline(piece.tail)
  if whole_lines > 0 { @end_line(piece.tail[..whole_lines]) }
  @line.extend(piece.tail[whole_lines..])
  @size += piece.size
  Spares.return_piece(piece)
}

fn Joiner.end_line(edit self, ending: [u8]) {
  claim if succeeds { @line.is_empty() and @text() == (old self).text() + ending }
  claim if succeeds { Replay.apply never failed }

  @line.extend(ending)
  size = @line.size
  @line.grow_by(padding, 0)
  var start = 0
  while start < size {
    invariant start <= size, @session.replay.text == old @session.replay.text + @line[..start]

    start += @parser.parse(@line[start..], edit @batch, @shows_calls)
    @session.add(@batch)
  }

  @line.clear()
}

// The log's last line needn't end in a newline.
fn Joiner.finish(take self, log_size: Size) -> Session {
  require @size == log_size
  claim if succeeds { Replay.apply never failed }
  claim if succeeds {
    result.replay.text == @text() or result.replay.text == @text() + ['\n']
  }

  if not @line.is_empty() { @end_line("\n") }
  @session
}
