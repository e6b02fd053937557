// The stages that decide the order.
import ./board { judged_part }
import ./clocks { Clocks }
import ./gapless { whole_history }
import ./history { Source }
import ./mend { Mender }
import ./order { Orderer }
import ./skew { Skew, is_all_loss }
import ./view { Excerpt, View }
import ./window { Offset, Window }

// New offsets bring other events into view, which can give better ones.
const max_estimates_per_batch = 4

// A change of clocks that's this many times larger than the moves that it saves isn't believed.
const max_spread_per_move = 16

// The stamps as they are may cost this many more inventions for each event that they save.
const max_inventions_per_save = 16

pub type Merger {
  pub window: Window,
  has_true_clocks: Bool,
  skew: Skew,
  clocks: Clocks,
  orderer: Orderer,
  reported_offsets: List<Offset>,
  estimates: Int = 0,  // How many estimates have changed the offsets since the last batch.
}

pub fn Merger.new(thread_count: Size, window_size: Size, has_true_clocks: Bool) -> Merger {
  Merger {
    window: Window.new(thread_count, window_size),
    has_true_clocks,
    skew: Skew.new(thread_count),
    clocks: Clocks.new(),
    orderer: Orderer.new(thread_count, window_size),
    reported_offsets: List.filled(thread_count, 0),
  }
}

pub data Step {
  excerpt: Excerpt = Excerpt {},
  new_offsets: List<(Source, Offset)> = [],  // Each has the first line that it applies to.
  is_last: Bool = false,
}

// The window has to be full. The batch is empty if the offsets changed, and it needs filling again.
pub fn Merger.next_batch(edit self) -> Step {
  @orderer.load((edit view) => @window.show(edit view))
  if not @has_true_clocks and @correct_clocks() { return Step {} }
  is_first = not @clocks.has_started
  @orderer.doubts_gaps = @skew.blames_clocks()
  @estimates = 0
  @skew.tick()
  @clocks.tick()

  // Until the logs end, half of what's in view stays behind, so that each decision can look ahead.
  is_last = @window.has_read_everything()
  in_view = @orderer.stage.size()
  var excerpt = @orderer.order(if is_last { in_view } else { in_view.ceil_div(2) })
  if is_first and is_last and not @orderer.stage.all_fit() { @fall_back_on_stamps(edit excerpt) }
  first_lines = @window.logs.map(log => log.first_line())
  @window.drop(excerpt)
  Step { excerpt, new_offsets: @unreported_offsets(first_lines), is_last }
}

// Returns whether the offsets changed. It looks for ones under which every event fits, or has a gap
// to explain it. Failing that, an estimate may at least give fewer clashes.
fn Merger.correct_clocks(edit self) -> Bool {
  if not @skew.is_resting() {
    in_view = @orderer.stage.size()
    count = if @window.has_read_everything() { in_view } else { judged_part(in_view) }
    var misfits = @orderer.dry_run(count, @skew.trust)
    if misfits.count > 0 and @skew.comes_to_trust(@window, @orderer.stage.ledger.live) {
      @orderer.take_back()
      misfits = @orderer.dry_run(count, @skew.trust)
    }

    if is_all_loss(misfits, @window) { return false }
    @orderer.take_back()
    if @skew.offsets(@window, @orderer.stage, misfits) is some(found) and not @hides_jitter(found) {
      return @clocks.adopt(edit @window, found)
    }
  }

  if @estimates == max_estimates_per_batch { return false }
  has_changed =
    @clocks.correct(edit @window, @orderer.stage.ledger.live, @orderer.stage.clash_rate())
  @estimates += Int(has_changed)
  has_changed
}

// Logs that fit in the window can be slid right past each other, and then their races vanish.
// That's the wrong cure if far smaller moves would do.
fn Merger.hides_jitter(self, offsets: [Offset]) -> Bool {
  if @clocks.has_started or not @window.has_read_everything() { return false }
  changes =
    List.filled_by(offsets.size, thread => i128(offsets[thread]) - @window.offsets[thread]).sorted()
  spread = changes[changes.size - 1] - changes[0]
  spread > 0 and @orderer.longest_move() is some(time) and spread > max_spread_per_move * time
}

// A search that leaves clashes may have moved clocks that were true. So a history of all of the
// logs gives way to a better one that has every event at its own stamp.
fn Merger.fall_back_on_stamps(edit self, edit history: Excerpt) {
  offsets = replace(edit @window.offsets, List.filled(@window.logs.size, 0))
  var view = View {}
  @window.show(edit view)
  if (whole_history(view, offsets.size) else @cheaper_history(view, history)) is some(better) {
    history = better
  } else {
    @window.offsets = offsets
  }
}

// The stamps' own order, if that keeps more events, and not just by leaning on a gap with no end.
fn Merger.cheaper_history(self, view: View, history: Excerpt) -> Excerpt? {
  cost = cost_of(history, @window.logs.size)
  if cost.left_out == 0 { return none }
  var orderer = Orderer.new(@window.logs.size, view.size())
  orderer.may_move = false
  orderer.load((edit shown) => { shown = view })
  as_stamped = orderer.order(view.size())
  other = cost_of(as_stamped, @window.logs.size)
  saved = cost.left_out - other.left_out
  is_cheaper = saved > 0 and other.invented - cost.invented <= max_inventions_per_save * saved
  if is_cheaper { as_stamped } else { none }
}

data Cost { left_out: Int, invented: Int }

fn cost_of(history: Excerpt, thread_count: Size) -> Cost {
  var mender = Mender.new(thread_count, history.view.size())
  mender.add((copy history).into_batch())
  [mended] = mender.release(true) else panic("it was given one batch")
  Cost {
    left_out: mended.statuses.count((_, status) => status is :left_out(_)),
    invented: mended.inventions.size,
  }
}

// A thread that's waiting may have many offsets before one is used.
fn Merger.unreported_offsets(edit self, old_first_lines: [Size?]) -> List<(Source, Offset)> {
  var changes = List<(Source, Offset)>()
  for thread, offset in @window.offsets {
    line = old_first_lines[thread] else continue
    if @window.logs[thread].first_line() == line { continue }
    if replace(edit @reported_offsets[thread], offset) != offset {
      changes.push((Source { thread, line }, offset))
    }
  }

  changes
}
