// The rows that are in view, in order of their corrected times. A row's id is its place in that
// order.
//
// It's made again for each batch, and read several times, so it only says where to find each row.
import ./batch { Batch, Call, Row }
import ./piece { Rows, Tag }

// A row, by its call's number in the view, and its index in that call's piece.
pub data Pick { call: u32, index: u16 }

// A piece that has rows in view. `serial` is its place among all of them, by thread and line.
pub data Origin {
  rows: Frozen<Rows>,
  thread: u32,
  serial: Int,
  offset: Int,
  lines_before: Size,
  calls_before: u32,
}

// The origins are in order of their first rows, and each has a stretch of the calls.
pub data View {
  picks: List<Pick> = [],
  origins: List<Origin> = [],
  calls: List<Call> = [],
  owners: List<u32> = [],  // Each call's origin.

  // What it was merged under.
  clocks: List<Clock> = [],
  horizon: Int = Int.min_value(),
}

// While a log's is the same, so are the corrected times of its rows.
pub data Clock { offset: Int, spikes_undone: Int }

pub fn View.size(self) -> Size { @picks.size }

pub fn View.call(self, id: Int) -> Call { @calls[@picks[id].call] }

pub inline fn View.origin(self, pick: Pick) -> read Origin { @origins[@owners[pick.call]] }

pub fn View.thread(self, id: Int) -> Size { @origin(@picks[id]).thread }

pub fn View.time(self, id: Int) -> Int {
  origin = @origin(@picks[id])
  origin.rows.times[@picks[id].index] + origin.offset
}

// Some of a view's rows in their final order, with only the origins that come into it.
pub data Excerpt {
  view: View = View {},
  ends: List<u16> = [],          // By origin, the index after its last row here, or 0 for none.
  moves: List<(Int, Int)> = [],  // The rows that have another time than their clocks give, by id.
  gap_ids: List<Int> = [],       // In order, at least every row that opens or ends a gap.
}

// Each thread's picks have to be in order.
pub fn View.excerpt(self, take picks: List<Pick>) -> Excerpt {
  var ends = List.filled(@origins.size, u16(0))
  note_ends(picks, @owners, edit ends)
  count = (ends.find_last_where(end => end > 0) else -1) + 1
  ends.truncate(count)
  call_count = if @origins.get(count) is some(next) { Int(next.calls_before) } else { @calls.size }
  view = View {
    picks,
    origins: copy @origins[..count],
    calls: copy @calls[..call_count],
    owners: copy @owners[..call_count],
  }

  Excerpt { view, ends }
}

fn note_ends(picks: [Pick], owners: [u32], edit ends: [u16]) {
  for pick in picks { ends[owners[pick.call]] = pick.index + 1 }
}

// An origin, with no pointers left to follow.
data Lookup { times: [Int], tags: [Tag], offset: Int, lines_before: Size, thread: u32 }

pub fn Excerpt.into_batch(take self) -> Batch {
  Excerpt { view: View { picks, origins, calls, owners, .. }, moves, .. } = take self
  lookups = origins.map(origin => Lookup {
    times: origin.rows.times[..],
    tags: origin.rows.tags[..],
    offset: origin.offset,
    lines_before: origin.lines_before,
    thread: origin.thread,
  })

  var batch = Batch { rows: rows_of(picks, owners, lookups), calls }
  for (id, time) in moves {
    batch.rows[id].time = time
    batch.statuses[id] = :moved
  }

  batch
}

fn rows_of(picks: [Pick], owners: [u32], lookups: [Lookup]) -> List<Row> {
  picks.map(pick => {
    from = lookups[owners[pick.call]]
    Row {
      time: from.times[pick.index] + from.offset,
      line: from.tags[pick.index].line + from.lines_before,
      thread: from.thread,
      call: pick.call,
    }
  })
}
