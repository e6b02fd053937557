// Estimates each log's clock offset from the events in the window.
import ./alignment { Slide, Use, count_clashes }
import /src/event { max_time }
import ./groups { Groups }
import ./rehearsal { Live, address_in }
import ./window { Offset, Window }

// How many events and pairs of them one round may look at, over all threads, and the bounds on each
// thread's part of that.
const work_per_round = 2_000_000
const min_work_per_thread = 50_000
const max_work_per_thread = 500_000

// An address that several threads use. Its uses are sorted by thread, and have their logs' own
// times.
data Address { from: Int, to: Int, starts_live: Bool }

// One thread's uses of an address.
data Run { address: Int, from: Int, to: Int }

type Sample {
  uses: List<Use> = [],
  addresses: List<Address> = [],
  runs: List<List<Run>>,  // Each thread's, with the least used addresses first, as they cost least.
  latest: List<Int?>,     // How far each log has been read, unless it has ended.
  time_span: Int,
}

fn Sample.of(window: Window, live: Live) -> Sample {
  var all = List<(u64, Use)>()
  for thread, log in window.logs {
    for event in log.events {
      address = address_in(event.action) else continue
      all.push((address, Use { time: event.time, thread, is_alloc: event.action is :alloc(_) }))
    }
  }

  busiest = window.logs.max_by(log => log.events.size) else panic("there's at least one log")
  var sample = Sample {
    runs: List.filled(window.logs.size, List<Run>()),
    latest: window.logs.map(log => if log.is_ended { none } else { some(Int(log.latest)) }),
    time_span: busiest.latest - (busiest.events.first()?.time else busiest.latest),
  }

  groups = Groups.of(all.size, id => all[id].0)
  var by_size = List.filled_by(groups.count(), group => group)
  by_size.sort_by_int(group => groups.group(group).size)
  for group in by_size {
    ids = groups.group(group)
    if all[ids[0]].1.thread == all[ids[ids.size - 1]].1.thread { continue }
    sample.add_address(ids.map(id => all[id].1), live.value_at(groups.address(group)) is not none)
  }

  sample
}

fn Sample.add_address(edit self, uses: [Use], starts_live: Bool) {
  from = @uses.size
  for run in uses.chunks_by(use => use.thread) {
    @runs[run[0].thread].push(Run {
      address: @addresses.size,
      from: @uses.size,
      to: @uses.size + run.size,
    })

    @uses.extend(run)
  }

  @addresses.push(Address { from, to: @uses.size, starts_live })
}

// A guess at the offsets, and the threads that are being compared under it.
type Guess {
  offsets: List<Offset>,
  is_included: List<Bool>,
  is_bold: Bool = false,  // It follows evidence that may be chance.
  effort: Int = 1,        // How many times the usual work it may take.
}

// Past this corrected time, some of the included threads' events are still unread.
fn Sample.horizon(self, guess: Guess) -> Int {
  var horizon = Int.max_value()
  for thread, latest in @latest {
    if guess.is_included[thread] and latest is some(time) {
      horizon = min(horizon, time + guess.offsets[thread])
    }
  }

  horizon
}

// Puts the included threads' uses of an address in `merged`, by their corrected times.
fn Sample.merge(self, address: Address, guess: Guess, horizon: Int, edit merged: List<Use>) {
  merged.clear()
  for use in @uses[address.from..address.to] {
    time = use.time + guess.offsets[use.thread]
    if guess.is_included[use.thread] and time <= horizon { merged.push(Use { ..use, time }) }
  }

  merged.sort_by_int(use => use.time)
}

// The share of the uses in view that clash.
fn Sample.clash_rate(self, guess: Guess) -> F64 {
  horizon = @horizon(guess)
  var merged = List<Use>(), clashes = 0, count = 0
  for address in @addresses {
    @merge(address, guess, horizon, edit merged)
    clashes += count_clashes(merged, address.starts_live)
    count += merged.size
  }

  F64(clashes) / F64(max(count, 1))
}

// Slides a thread by up to `radius` to fit the included ones, and includes it.
fn Sample.fit(self, edit guess: Guess, thread: Size, radius: Int) {
  guess.is_included[thread] = false
  current = guess.offsets[thread]
  horizon = @horizon(guess)
  var slide =
    Slide.new(current - min(radius, current + max_time), current + min(radius, max_time - current))
  share = (work_per_round / @runs.size).clamp(min_work_per_thread, max_work_per_thread)
  var work = share * guess.effort
  var others = List<Use>()
  for run in @runs[thread] {
    if work <= 0 { break }
    address = @addresses[run.address]
    @merge(address, guess, horizon, edit others)
    work -= slide.add(@uses[run.from..run.to], others, address.starts_live, work)
      + address.to
      - address.from
  }

  found = if guess.is_bold { slide.deepest_offset(current) } else { slide.best_offset(current) }
  guess.offsets[thread] = found else current
  guess.is_included[thread] = true
}

const anywhere = 2 * max_time

fn Sample.fit_each(self, edit guess: Guess, radius: Int) {
  for thread in 0..@runs.size { @fit(edit guess, thread, radius) }
}

// While many clocks are wrong, no one thread has a good place among the others. So this starts from
// one, and adds next whichever has the most uses that could cross those of the threads so far.
fn Sample.rebuild(self, edit guess: Guess, first: Size? = none) {
  // Uses past the horizon only break ties, or a thread that starts late could take another's place.
  horizon = @horizon(guess)
  in_view = @uses.map(use => use.time + guess.offsets[use.thread] <= horizon)
  var ties = List.filled(@runs.size, (0, 0))
  var has_kind = List.filled(@addresses.size, [false, false])
  var in_view_counts = List.filled(@runs.size, 0)
  for index, use in @uses { in_view_counts[use.thread] += Int(in_view[index]) }
  guess.is_included.fill(false)
  threads = List.filled_by(@runs.size, thread => thread)
  while threads
        .filter(thread => not guess.is_included[thread])
        .max_by(thread => (thread == first, ties[thread], in_view_counts[thread]))
      is some(next) {
    @fit(edit guess, next, anywhere)
    for run in @runs[next] {
      address = @addresses[run.address]
      for own in @uses[run.from..run.to] {
        if replace(edit has_kind[run.address][Int(own.is_alloc)], true) { continue }
        for index in address.from..address.to {
          if @uses[index].is_alloc == own.is_alloc { continue }
          edit tie = ties[@uses[index].thread]
          tie = (tie.0 + Int(in_view[index]), tie.1 + 1)
        }
      }
    }
  }
}

// Returns offsets under which clearly fewer events clash, if it finds any. `live` is the heap
// before the window's events. If a small nudge removes half of the clashes, it looks no further.
pub fn estimate(window: Window, live: Live) -> List<Offset>? {
  sample = Sample.of(window, live)
  var guess = Guess { offsets: window.offsets, is_included: List.filled(window.logs.size, true) }
  before = sample.clash_rate(guess)
  if before == 0.0 { return none }

  var nudged = copy guess
  sample.fit_each(edit nudged, sample.time_span / 512)
  nudged_rate = sample.clash_rate(nudged)
  if nudged_rate <= before / 2.0 { return nudged.offsets }

  sample.rebuild(edit guess)
  for radius in [anywhere, sample.time_span / 32, sample.time_span / 512] {
    if sample.clash_rate(guess) > 0.0 { sample.fit_each(edit guess, radius) }
  }

  rate = sample.clash_rate(guess)
  if min(rate, nudged_rate) > 0.9 * before { return none }
  if rate < 0.9 * nudged_rate { guess.offsets } else { nudged.offsets }
}

// `gain` is the share of the clashes that the offsets remove.
pub data Hunch { offsets: List<Offset>, gain: F64 }

// Finds offsets at which the threads' uses interlock, as a place for the solver to start. Each
// `first` thread can give a different hunch.
pub fn hunch(window: Window, live: Live, first: Size? = none, effort: Int = 1) -> Hunch {
  sample = Sample.of(window, live)
  is_included = List.filled(window.logs.size, true)
  var guess = Guess { offsets: window.offsets, is_included, is_bold: true, effort }
  before = sample.clash_rate(guess)
  sample.rebuild(edit guess, first)
  for _ in 0..3 {
    if sample.clash_rate(guess) > 0.0 { sample.fit_each(edit guess, anywhere) }
  }

  gain = if before == 0.0 { 0.0 } else { 1.0 - sample.clash_rate(guess) / before }
  Hunch { offsets: guess.offsets, gain }
}

// Decides when to estimate, since that costs far more than ordering a batch.
pub type Clocks { usual_clash_rate: F64 = 0.0, pub readonly has_started: Bool = false }

pub fn Clocks.new() -> Clocks { Clocks {} }

// Changes the window's offsets if its events clash more than usual and other offsets would help.
pub fn Clocks.correct(edit self, edit window: Window, live: Live, clash_rate: F64) -> Bool {
  if clash_rate <= 2.0 * @usual_clash_rate { return false }
  if estimate(window, live) is some(found) and @anchored(found, window.offsets) is some(offsets) {
    window.offsets = offsets
    return true
  }

  @usual_clash_rate = clash_rate
  false
}

// Gives the window offsets that were found some other way. Returns whether that changed them.
pub fn Clocks.adopt(self, edit window: Window, found: [Offset]) -> Bool {
  offsets = @anchored(found, window.offsets) else return false
  replace(edit window.offsets, offsets) != offsets
}

// Call this after each batch.
pub fn Clocks.tick(edit self) {
  @has_started = true
  @usual_clash_rate *= 0.97
}

// The evidence only gives differences between clocks. The trace starts on the first log's clock,
// and after that it stays with the majority, so that its time doesn't jump.
fn Clocks.anchored(self, found: [Offset], current: [Offset]) -> List<Offset>? {
  changes = List.filled_by(found.size, thread => found[thread] - current[thread])
  shift = if @has_started { changes.sorted()[(changes.size - 1) / 2] } else { changes[0] }
  var offsets = List<Offset>()
  for offset in found { offsets.push(try Offset.of(try offset.checked_sub(shift))) }
  offsets
}
