// The window's spots under offsets that are being searched, and the spots that are due a check.
import ./lapses { Lapses }
import ./spot { Clash, Slide, Spot }
import ./window { Window }

// This is beyond any time or offset.
pub const endless = i128(1) << 100

// A clash near the end of the view may only be for want of an event that's still unread. So of the
// events in view, only this many are expected to fit.
pub fn judged_part(in_view: Size) -> Size { in_view - in_view / 4 }

pub type Board {
  window: read Window,
  pub readonly lapses: Frozen<Lapses>,
  pub readonly gap_room: i128,       // How many more events they may have lost, in all.
  pub expects_losses: Bool = false,  // A clash that a gap could explain is then weak evidence.
  pub hides_losses: Bool = false,    // No gap shows a loss.
  pub readonly offsets: List<i128>,
  pub readonly spots: List<Spot> = [],
  spots_of_thread: List<List<Int>>,
  pub work_left: Int,  // A unit is about one look at a use.

  // Every log has been read up to the horizon, and clashes count up to the cutoff.
  pub readonly horizon: i128 = endless,
  pub readonly cutoff: i128 = endless,

  // For a spot that's known not to clash as things stand, the work that it took to find that out.
  clean_work: List<Int?> = [],

  due: Heap<Int> = Heap(),
  is_due: List<Bool> = [],
  pub is_set_aside: List<Bool> = [],  // Such a spot isn't checked.
}

pub fn Board.new(
  window: Window,
  take offsets: List<i128>,
  work: Int,
  take lapses: Lapses = Lapses { by_thread: [] },
) -> Board {
  spots_of_thread = List.filled(offsets.size, List<Int>())
  var board = Board {
    window,
    gap_room: lapses.room(),
    lapses: Frozen.of(lapses),
    offsets,
    spots_of_thread,
    work_left: work,
  }

  board.update_view()
  board
}

// Spots are checked in order, and the simplest come first, since they mislead the least.
pub fn Board.add(edit self, take spots: List<Spot>) {
  spots.sort_by(spot => (spot.thread_count(), spot.use_count()))
  for spot in take spots {
    for thread in spot.threads() { @spots_of_thread[thread].push(@spots.size) }
    @spots.push(spot)
    @clean_work.push(none)
    @is_due.push(false)
    @is_set_aside.push(false)
  }
}

// Offsets only rise during a search, so until this is called, the view is just smaller than it
// could be.
pub fn Board.update_view(edit self) {
  @horizon = endless
  for thread, log in @window.logs {
    if not log.is_ended { @horizon = min(@horizon, @offsets[thread] + log.latest) }
  }

  cutoff = if @horizon == endless { endless } else { @judged_until() }
  if replace(edit @cutoff, cutoff) != cutoff { @clean_work.fill(none) }
}

fn Board.judged_until(self) -> i128 {
  wanted = judged_part(@events_until(@horizon))
  var bits = 0, cutoff = @horizon
  while bits < 66 and @events_until(@horizon - (i128(1) << bits)) >= wanted { bits += 6 }
  for bit in reverse 0..bits {
    earlier = cutoff - (i128(1) << bit)
    if @events_until(earlier) >= wanted { cutoff = earlier }
  }

  cutoff
}

fn Board.events_until(self, time: i128) -> Size {
  var count = 0
  for thread, log in @window.logs { count += log.count_until(time - @offsets[thread]) }

  count
}

// How far a search may raise an offset.
pub fn Board.max_room(self) -> i128 {
  // Any further, and a real bug could be pushed out of view again and again.
  if @horizon < endless { return @horizon - @cutoff }
  var first = endless, last = -endless
  for thread, log in @window.logs {
    first = min(first, @offsets[thread] + (log.first_time() else continue))
    last = max(last, @offsets[thread] + log.latest)
  }

  // That's enough to put the threads end to end, in any order.
  (max(last - first, 0) + 1) * @offsets.size
}

// How many of a thread's spots would have lost an event, if the gaps' losses were spread evenly.
pub fn Board.likely_damage(self, thread: Size) -> i128 {
  @gap_room * @spots_of_thread[thread].size / max(@events_until(endless), 1)
}

pub fn Board.next_line(self, thread: Size) -> Size? { @window.logs[thread].first_line() }

// A check counts as the same work whether or not its answer was known.
pub fn Board.clash(edit self, spot: Int) -> Clash? {
  if @clean_work[spot] is some(work) {
    @work_left -= work
    return none
  }

  before = @work_left
  clash = @spots[spot].first_clash(@offsets, @cutoff, edit @work_left)
  if clash is none and @spots[spot].excuses is none { @clean_work[spot] = before - @work_left }
  clash
}

pub fn Board.clashing_spots(edit self) -> List<Int> {
  List.filled_by(@spots.size, spot => spot).filter(spot => @clash(spot) is not none)
}

// Sets whether any gap may explain a spot's clashes.
pub fn Board.set_excused(edit self, spot: Int, is_excused: Bool) {
  @spots[spot].excuses = if is_excused { @lapses } else { none }
}

// Lets any gap explain these spots' clashes, and checks them again whenever a gap moves.
pub fn Board.tie_to_gaps(edit self, spots: [Int]) {
  for spot in spots {
    @set_excused(spot, true)
    for thread, own in @lapses.by_thread {
      if not own.is_empty() { @spots_of_thread[thread].push(spot) }
    }
  }
}

pub fn Board.make_due(edit self, spot: Int) {
  if not @is_set_aside[spot] and not replace(edit @is_due[spot], true) {
    @due.push(spot, (a, b) => a < b)
  }
}

// Checks the spots that are due until one clashes.
pub fn Board.next_clash(edit self) -> (Int, Clash)? {
  while @due.pop((a, b) => a < b) is some(spot) {
    @is_due[spot] = false
    @work_left -= 10
    if not @is_set_aside[spot] and @clash(spot) is some(clash) { return (spot, clash) }
  }

  none
}

// Changes the offsets, and makes the spots that they affect due.
pub fn Board.move_to(edit self, offsets: [i128]) {
  @work_left -= offsets.size
  for thread, offset in offsets {
    if replace(edit @offsets[thread], offset) == offset { continue }
    @work_left -= @spots_of_thread[thread].size
    for index in 0..@spots_of_thread[thread].size {
      spot = @spots_of_thread[thread][index]
      @clean_work[spot] = none
      @make_due(spot)
    }
  }
}

// Changes the offsets, and leaves no spot due.
pub fn Board.reset_to(edit self, take offsets: List<i128>) {
  for thread, offset in offsets {
    if @offsets[thread] == offset { continue }
    for spot in @spots_of_thread[thread] { @clean_work[spot] = none }
  }

  @offsets = offsets
  for spot in @due.unordered() { @is_due[spot] = false }
  @due.clear()
}

// Slides each of a clash's suspects, on its own.
pub fn Board.slides(
  edit self,
  spot: Int,
  clash: Clash,
  until: i128,
  ceilings: [i128],
  may_leap: Bool,
) -> List<Slide> {
  clash.suspects().filter_map(thread => {
    @work_left -= @offsets.size
    @spots[spot].slide(thread, @offsets, until, ceilings[thread], may_leap, edit @work_left)
  })
}
