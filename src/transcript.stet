// The audit's own copy of what the logs say. It goes straight from the reading stage to the audit,
// so nothing that orders or mends can lose or change an event unnoticed.
import ./batch { Call, call_of }
import ./event { Action }
import ./feed { Chunk }
import ./grammar { Reading }
import ./piece { Piece, Tag, lines_in, readings_in, readings_of }
import ./unfinished { Fate }

// A line that isn't blank. It has no time, since the trace corrects those.
pub spec data Record { line: Int, action: Action }

// Some lines of one log, in the form that a piece has them.
pub data Passage { lines_before: Size = 0, tags: List<Tag> = [], calls: List<Call> = [] }

spec fn records_of(tags: [Tag], calls: [Call], lines_before: Int) -> [Record] {
  tags.map(tag => Record {
    line: lines_before + tag.line,
    action: call_of(tag.call, calls).action(),
  })
}

pub spec fn records_in(passages: [Passage]) -> [Record] {
  passages.flat_map(passage => records_of(passage.tags, passage.calls, passage.lines_before))
}

// What comes next in one log.
pub data Transcript {
  thread: Size,
  passages: List<Passage>,
  is_last: Bool,
  unfinished: (Size, Fate)? = none,  // A last line that has no line break, by its number.
}

data Gap { line: Size, lost: Size? }

// Copies one log's pieces. It holds back a gap at the end of one, since the next may add to it.
pub type Scribe { thread: Size, line_count: Size = 0, gap: Gap? = none }

pub fn Scribe.new(thread: Size) -> Scribe { Scribe { thread } }

spec fn Scribe.held(self) -> [Record] {
  if @gap is some(gap) { [Record { line: gap.line, action: :gap(gap.lost) }] } else { [] }
}

// Two gaps that meet are one, which has the first one's line and the sum of the counts.
spec fn joined(above: [Record], below: [Record]) -> [Record] {
  if above is [Record { line, action: :gap(first) }]
      and below.first()?.action is some(:gap(second)) {
    [Record { line, action: :gap(total(first, second)) }] + below[1..]
  } else {
    above + below
  }
}

// A sum that's too large stops the run before the audit comes to it.
fn total(first: Size?, second: Size?) -> Size? {
  claim if first is some(a) and second is some(b) {
    result == a + b or a + b > Size.largest()
  } else {
    result is none
  }

  Size.of((try first) + (try second))
}

spec fn events_in(records: [Record]) -> [Record] {
  records.filter(record => record.action is not :gap(_))
}

spec fn renumbered(readings: [Reading], above: Int) -> [Record] {
  readings.map(reading => Record { line: above + reading.line, action: reading.action })
}

pub fn Scribe.transcribe(edit self, chunk: Chunk) -> Transcript {
  claim @line_count == old @line_count + lines_in(chunk.pieces)
  claim if chunk.is_last { @gap is none }
  claim if chunk.unfinished is some(fate) {
    result.unfinished is some((line, copied)) and line == old @line_count + 1 and copied == fate
  } else {
    result.unfinished is none
  }

  // It has each of the chunk's allocations and frees, under its line's number in the whole log.
  claim events_in(records_in(result.passages))
    == events_in(renumbered(readings_in(chunk.pieces), old @line_count))

  var passages = List<Passage>(), unfinished: (Size, Fate)? = none
  if chunk.unfinished is some(fate) { unfinished = (@line_count + 1, fate) }
  for at, piece in chunk.pieces {
    invariant @line_count == old @line_count + lines_in(chunk.pieces[..at])
    invariant events_in(records_in(passages))
      == events_in(renumbered(readings_in(chunk.pieces[..at]), old @line_count))

    spec own = records_of(piece.rows.tags, piece.calls, @line_count)
    spec read =
      readings_of(piece.rows.times, piece.rows.tags, piece.calls, lines_in(chunk.pieces[..at]))
    prove own == renumbered(read, old @line_count)
    proof joining_keeps_events(@held(), own)
    @add(piece, edit passages)
    prove events_in(@held()).is_empty()
    proof adds_up(records_in(passages), @held())
    proof renumbers_in_parts(readings_in(chunk.pieces[..at]), read, old @line_count)
  }

  if chunk.is_last { @release(edit passages) }
  Transcript { thread: @thread, passages, is_last: chunk.is_last, unfinished }
}

proof fn adds_up(a: [Record], b: [Record]) { claim events_in(a + b) == events_in(a) + events_in(b) }

proof fn renumbers_in_parts(a: [Reading], b: [Reading], above: Int) {
  claim events_in(renumbered(a + b, above))
    == events_in(renumbered(a, above)) + events_in(renumbered(b, above))
}

proof fn joining_keeps_events(above: [Record], below: [Record]) {
  require every record in above { record.action is :gap(_) }
  claim events_in(joined(above, below)) == events_in(below)
}

fn Scribe.add(edit self, piece: Piece, edit passages: List<Passage>) {
  claim @line_count == old @line_count + piece.line_count
  claim records_in(passages) + @held()
    == records_in(old passages)
      + joined((old self).held(), records_of(piece.rows.tags, piece.calls, old @line_count))

  lines_before = @line_count
  @line_count += piece.line_count
  var tags = piece.rows.tags[..]
  if tags.is_empty() { return }
  if @gap is some(gap) and piece.calls[tags[0].call].is_gap() {
    @gap = Gap { ..gap, lost: total(gap.lost, piece.calls[tags[0].call].lost()) }
    tags = tags[1..]
  }

  last = tags.last() else return
  @release(edit passages)
  if piece.calls[last.call].is_gap() {
    @gap = Gap { line: lines_before + last.line, lost: piece.calls[last.call].lost() }
    tags = tags[..tags.size - 1]
  }

  if not tags.is_empty() {
    passages.push(Passage { lines_before, tags: copy tags, calls: piece.calls })
  }
}

fn Scribe.release(edit self, edit passages: List<Passage>) {
  claim records_in(passages) == records_in(old passages) + (old self).held()
  claim @gap is none and @line_count == old @line_count

  gap = @gap.take() else return
  calls: List<Call> = [Call.of(:gap(gap.lost))]
  passages.push(Passage { lines_before: gap.line, tags: [Tag { line: 0, call: 0 }], calls })
}

// The lines of one log that the audit has yet to see.
pub type Backlog { current: Passage = Passage {}, at: Size = 0, later: Deque<Passage> = Deque() }
  claim @at <= @current.tags.size

pub spec fn Backlog.records(self) -> [Record] {
  records_of(@current.tags[@at..], @current.calls, @current.lines_before)
    + records_in(@later.items())
}

pub fn Backlog.new() -> Backlog {
  claim result.records().is_empty()

  Backlog {}
}

pub fn Backlog.is_empty(self) -> Bool {
  claim if result { @records().is_empty() }

  @at == @current.tags.size and @later.is_empty()
}

pub fn Backlog.add(edit self, take passages: List<Passage>) {
  claim @records() == (old self).records() + records_in(old passages)

  for passage in take passages { @later.push_back(passage) }
  if @at == @current.tags.size { @turn_over() }
}

pub inline fn Backlog.starts_with(self, line: Size, call: Call) -> Bool {
  claim if result { @records().first() == Record { line, action: call.action() } }

  tag = @current.tags.get(@at) else return false
  logged = @current.calls.get(tag.call) else return false
  (line - tag.line == @current.lines_before)
    & (logged.address == call.address)
    & (logged.amount == call.amount)
    & (logged.kind == call.kind)
}

pub inline fn Backlog.drop_first(edit self) {
  require @at < @current.tags.size
  claim @records() == (old self).records()[1..]

  @at += 1
  if @at == @current.tags.size { @turn_over() }
}

fn Backlog.turn_over(edit self) {
  require @at == @current.tags.size
  claim @records() == (old self).records()

  (@current, @at) = (@later.pop_front() else Passage {}, 0)
}
