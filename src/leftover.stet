// The part of a view that the next one can reuse.
//
// A batch takes only the first half of its view. While the clocks stay as they are, so does the
// order of the rest, apart from the times at its two ends.
import ./log { Log }
import ./view { Origin, Pick, View }

// It's quicker to merge a few rows again than to find them.
const least_rows = 64

pub type Leftover {
  // Between these corrected times, no row has been dropped or read since.
  pub readonly after: Int,
  pub readonly before: Int,

  end: Int,  // The id at which those rows ended.
  origins: List<Origin>,
  owners: List<u32>,
}

// The logs' clocks have to be the view's. This leaves the view only its picks.
pub fn Leftover.take_from(edit view: View, logs: [Log]) -> Leftover? {
  var after = Int.min_value(), end = view.size()
  for thread, log in logs {
    if log.last_dropped is some(time) { after = max(after, time + view.clocks[thread].offset) }
  }

  if end < least_rows or after >= view.horizon { return none }
  while end > 0 and view.time(end - 1) >= view.horizon { end -= 1 }
  Leftover {
    after,
    before: view.horizon,
    end,
    origins: view.origins.take(),
    owners: view.owners.take(),
  }
}

// Moves its picks to the ids from `from` to `to`, in a view that has these origins.
pub fn Leftover.move(self, edit picks: [Pick], from: Int, to: Int, origins: [Origin]) {
  if from == to { return }
  var calls_before = Map<(u32, Size), u32>()
  for origin in origins {
    calls_before[(origin.thread, origin.lines_before)] = origin.calls_before
  }

  shifts = @origins.map(origin => {
    Int(calls_before.get((origin.thread, origin.lines_before)) else 0) - origin.calls_before
  })

  renumber(edit picks[from..@end], @end - to, @owners, shifts)
}

// Takes each pick from `distance` further on, and changes its call by its origin's shift.
fn renumber(edit picks: [Pick], distance: Int, owners: [u32], shifts: [Int]) {
  require 0 <= distance <= picks.size

  for id in 0..picks.size - distance {
    Pick { call, index } = picks[id + distance]
    picks[id] = Pick { call: u32(call + shifts[owners[call]]), index }
  }
}
