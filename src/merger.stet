// The stages that decide the order.
import ./board { judged_part }
import ./clocks { Clocks }
import ./history { Source }
import ./order { Orderer }
import ./skew { Skew, is_all_loss }
import ./view { Excerpt }
import ./window { Offset, Window }

// New offsets bring other events into view, which can give better ones.
const max_estimates_per_batch = 4

// A change of clocks that's this many times larger than the moves that it saves isn't believed.
const max_spread_per_move = 16

pub type Merger {
  pub window: Window,
  skew: Skew,
  clocks: Clocks,
  orderer: Orderer,
  reported_offsets: List<Offset>,
  estimates: Int = 0,  // How many estimates have changed the offsets since the last batch.
}

pub fn Merger.new(thread_count: Size, window_size: Size) -> Merger {
  Merger {
    window: Window.new(thread_count, window_size),
    skew: Skew.new(thread_count),
    clocks: Clocks.new(),
    orderer: Orderer.new(thread_count, window_size),
    reported_offsets: List.filled(thread_count, 0),
  }
}

pub data Step {
  excerpt: Excerpt = Excerpt {},
  new_offsets: List<(Source, Offset)> = [],  // Each has the first line that it applies to.
  is_last: Bool = false,
}

// The window has to be full. The batch is empty if the offsets changed, and it needs filling again.
pub fn Merger.next_batch(edit self) -> Step {
  @orderer.load((edit view) => @window.show(edit view))
  if @correct_clocks() { return Step {} }
  @orderer.doubts_gaps = @skew.blames_clocks()
  @estimates = 0
  @skew.tick()
  @clocks.tick()

  // Until the logs end, half of what's in view stays behind, so that each decision can look ahead.
  is_last = @window.has_read_everything()
  in_view = @orderer.stage.size()
  excerpt = @orderer.order(if is_last { in_view } else { in_view.ceil_div(2) })
  first_lines = @window.logs.map(log => log.first_line())
  @window.drop(excerpt)
  Step { excerpt, new_offsets: @unreported_offsets(first_lines), is_last }
}

// Returns whether the offsets changed. It looks for ones under which every event fits, or has a gap
// to explain it. Failing that, an estimate may at least give fewer clashes.
fn Merger.correct_clocks(edit self) -> Bool {
  if not @skew.is_resting() {
    in_view = @orderer.stage.size()
    count = if @window.has_read_everything() { in_view } else { judged_part(in_view) }
    var misfits = @orderer.dry_run(count, @skew.trust)
    if misfits.count > 0 and @skew.comes_to_trust(@window, @orderer.stage.ledger.live) {
      @orderer.take_back()
      misfits = @orderer.dry_run(count, @skew.trust)
    }

    if is_all_loss(misfits, @window) { return false }
    @orderer.take_back()
    if @skew.offsets(@window, @orderer.stage, misfits) is some(found) and not @hides_jitter(found) {
      return @clocks.adopt(edit @window, found)
    }
  }

  if @estimates == max_estimates_per_batch { return false }
  has_changed =
    @clocks.correct(edit @window, @orderer.stage.ledger.live, @orderer.stage.clash_rate())
  @estimates += Int(has_changed)
  has_changed
}

// Logs that fit in the window can be slid right past each other, and then their races vanish.
// That's the wrong cure if far smaller moves would do.
fn Merger.hides_jitter(self, offsets: [Offset]) -> Bool {
  if @clocks.has_started or not @window.has_read_everything() { return false }
  changes =
    List.filled_by(offsets.size, thread => i128(offsets[thread]) - @window.offsets[thread]).sorted()
  spread = changes[changes.size - 1] - changes[0]
  spread > 0 and @orderer.longest_move() is some(time) and spread > max_spread_per_move * time
}

// A thread that's waiting may have many offsets before one is used.
fn Merger.unreported_offsets(edit self, old_first_lines: [Size?]) -> List<(Source, Offset)> {
  var changes = List<(Source, Offset)>()
  for thread, offset in @window.offsets {
    line = old_first_lines[thread] else continue
    if @window.logs[thread].first_line() == line { continue }
    if replace(edit @reported_offsets[thread], offset) != offset {
      changes.push((Source { thread, line }, offset))
    }
  }

  changes
}
