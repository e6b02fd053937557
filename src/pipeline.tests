import random
import ./event
import ./rules { expect_rules_hold, expect_warm_up_skipped }
import ./windows { Texts }
import /test/loss { cry_wolf, lose }
import /test/plain/log as plain_log
import /test/plain/mend as plain_mend
import /test/plain/pipeline as plain
import /test/plain/window as plain_window
import /test/server { Server }
import /test/service { Allocator, Service }
import /test/ticks { History }

// All that a run writes.
data Output { trace: List<u8> = [], doubts: List<u8> = [] }

fn Output.add(edit self, trace: [u8], doubts: [u8]) {
  @trace.extend(trace)
  @doubts.extend(doubts)
}

fn names_of(logs: [Text]) -> List<Text> { List.filled_by(logs.size, thread => "{thread + 1}") }

fn Output.add_sheet(edit self, sheet: Sheet, edit page: Page) {
  sheet.print(edit page, text => @trace.extend(text))
  page.flush(text => @add(text, sheet.doubts))
}

// The first pass, which sees the steps that a bad line lets through.
fn plan_of(take texts: Texts, take merger: Merger) -> Plan {
  var planner = Planner.new(merger.window.logs.size), step = Step {}
  loop {
    is_last = step.is_last
    if not is_last {
      texts.fill(edit merger.window) catch Unreadable(_) { return planner.finish() }
    }

    planner.add(step.excerpt.into_batch())
    if is_last { return planner.finish() }
    step = merger.next_batch()
  }
}

// Runs the stages in turn, on logs that come in chunks of at most `chunk_size` bytes.
fn Output.fill(
  edit self,
  logs: [Text],
  window_size: Size,
  chunk_size: Size,
  has_true_clocks: Bool = false,
  has_far_gaps: Bool = false,
  from: Int? = none,
) -> Totals {
  var texts = Texts(logs, chunk_size, share_of(window_size, logs.size)), page = Page.new(logs.size)
  var merger = Merger.new(logs.size, window_size, has_true_clocks)
  plan = if has_far_gaps { some(plan_of(texts, merger)) } else { none }
  var mender = Mender.new(logs.size, window_size, plan)
  var reporter = Report.new(names_of(logs), from), step = Step {}
  for transcript in texts.transcripts.take() { reporter.hear(transcript) }
  @add_sheet(report.header(names_of(logs)), edit page)
  loop {
    is_last = step.is_last
    if not is_last { texts.fill(edit merger.window) }
    for sheet in mend(step, edit mender, edit reporter) { @add_sheet(sheet, edit page) }
    if is_last { return reporter.finish() }
    step = merger.next_batch()
  }
}

// Mends the logs, and checks the rules on what comes out. Returns the totals and the doubts.
fn mended_with_doubts(logs: [Text], window_size: Size = 100_000) -> (Totals, Text) {
  var output = Output {}
  totals = output.fill(logs, window_size, 1 << 16)
  expect_rules_hold(logs, output.trace.utf8_lossy(), output.doubts.utf8_lossy())
  (totals, output.doubts.utf8_lossy())
}

fn mended(logs: [Text], window_size: Size = 100_000) -> Totals {
  mended_with_doubts(logs, window_size).0
}

// With no correction among the doubts, the rules say that each other event has its own stamp.
fn mended_with_true_clocks(logs: [Text], window_size: Size) -> Totals {
  var output = Output {}
  totals = output.fill(logs, window_size, 1 << 16, has_true_clocks: true)
  expect not output.doubts.contains(": clock: ")
  expect_rules_hold(logs, output.trace.utf8_lossy(), output.doubts.utf8_lossy())
  totals
}

// The recorded events of a trace that another has too, each as its whole line.
fn kept_in_both(trace: Str, other: Str) -> List<Str> {
  sources = Set.of(other.lines().filter_map(line => line.words().get(1).map(word => copy word)))
  trace.lines().filter(line => {
    not line.ends_with(" invented") and line.words().get(1) is some(source) and sources.has(source)
  })
}

// It also checks that far gaps change only what's invented and what's left out.
fn mended_with_far_gaps(logs: [Text], window_size: Size, has_true_clocks: Bool) -> Totals {
  var far = Output {}, near = Output {}
  totals = far.fill(logs, window_size, 1 << 16, has_true_clocks, has_far_gaps: true)
  _ = near.fill(logs, window_size, 1 << 16, has_true_clocks)
  (trace, doubts) = (far.trace.utf8_lossy(), far.doubts.utf8_lossy())
  (near_trace, near_doubts) = (near.trace.utf8_lossy(), near.doubts.utf8_lossy())
  expect_rules_hold(logs, trace, doubts)
  expect kept_in_both(trace, near_trace) == kept_in_both(near_trace, trace)
  expect doubts.lines().filter(line => line.contains(": clock: "))
    == near_doubts.lines().filter(line => line.contains(": clock: "))
  totals
}

// The offsets that the doubts list.
fn corrections(doubts: Str) -> List<Int> {
  doubts.lines().filter_map(line => (try line.cut_text(": clock: add ").1).cut(' ').0.to_int())
}

test "perfect logs are merged with no doubts" {
  service = Service { allocator: each(Allocator.all), has_producers: each(false, true) }
  expect mended(service.run(1).logs, each(16, 100_000)) == Totals { kept: service.events }
}

test "with true clocks, the gaps explain everything" {
  service = Service {
    allocator: each(Allocator.all),
    has_producers: each(false, true),
    gap_chance: 0.01,
  }

  run = service.run(u64(each(1..4)))
  totals = mended(run.logs)
  expect totals.left_out == 0 and 0 < totals.invented <= run.lost
}

test "each double free is one contradiction" {
  frees_everything = each(true, false)
  run = Service { allocator: each(Allocator.all), double_free_chance: 0.02, frees_everything }.run(
    1
  )
  totals = mended(run.logs)

  // Where another thread then takes that address for good, the second free could have been of its
  // block, which is a possible history.
  expect totals.left_out == run.double_frees
    or (not frees_everything
      and totals.left_out < run.double_frees <= totals.left_out + totals.moved)
}

test "stamps that are a little off leave no contradictions" {
  service = Service {
    allocator: each(Allocator.all),
    has_producers: each(false, true),
    jitter: 1000,
  }

  totals = mended(service.run(1).logs, each(1000, 100_000))
  expect totals.left_out == 0 and totals.kept == service.events
}

test "threads aren't slid apart to hide their jitter" {
  service = Service { threads: 2, events: 300, handoff: 0.0, jitter: 300, frees_everything: true }
  (totals, doubts) = mended_with_doubts(service.run(u64(each(1..6))).logs)
  expect totals.left_out == 0 and corrections(doubts).all(offset => offset.abs() <= service.jitter)
}

test "skewed clocks leave no contradictions, even if they drift or a thread starts late" {
  service = Service {
    events: 6000,
    allocator: each(Allocator.all),
    skew: 20_000,
    drift: each(0, 1000),
    has_latecomer: each(false, true),
  }

  expect mended(service.run(1).logs, 2000).left_out == 0
}

test "if blocks only pass one way, the clocks are corrected far enough to replay" {
  service = Service { allocator: :fresh, has_producers: true, skew: each(5000, 1_000_000_000_000) }
  expect mended(service.run(u64(each(1..5))).logs) == Totals { kept: service.events }
}

test "a clock is corrected where the only sign is that blocks overlap" {
  reuse = List.filled_by(200, at => "{1000 + 20 * at} alloc 0 64\n{1010 + 20 * at} free 0\n")
  (totals, doubts) = mended_with_doubts([reuse.join(""), "5 alloc 32 8\n"])
  expect totals == Totals { kept: 401 } and corrections(doubts) == [4986]
}

test "a coarse clock leaves no contradictions" {
  expect mended(Service { allocator: each(Allocator.all), tick: 5000 }.run(1).logs).left_out == 0
}

test "logs with no usable times are merged by the heap's logic alone" {
  expect mended(["0 alloc 16 8\n".repeat(500), "0 free 16\n".repeat(500)], 64).left_out == 0
}

fn fresh_history(edit rng: random.Rng) -> History {
  events = [10, 100, 2000][rng.below(3)]
  var history = History.fresh(edit rng, rng.between(2, 8), events, rng.between(1, events / 5))
  history.tick_every([3, events / 3, events][rng.below(3)])
  history
}

test "if no memory is used twice, ties cost no event and change no time" (seed: u64) {
  var rng = random.new(seed)
  history = fresh_history(edit rng)
  (logs, window) = (history.logs(), [history.acts.size, 100_000][rng.below(2)])
  expect mended_with_doubts(logs, window) == (Totals { kept: history.acts.size }, "")
  expect mended_with_true_clocks(logs, window) == Totals { kept: history.acts.size }
  expect_plain_output(logs, window)
}

test "thousands of ties cost no event either, even in logs that are longer than the window" {
  set_time_limit(120s)
  var rng = random.new(u64(each(0..4)))
  var history = History.fresh(edit rng, 8, 20_000, each(500, 2500))
  (tick, window) = each((20_000, 100_000), (2000, 12_000))
  history.tick_every(tick)
  expect mended_with_doubts(history.logs(), window) == (Totals { kept: 20_000 }, "")
}

test "each double free among ties is listed at its second free, and nothing else is" (seed: u64) {
  var rng = random.new(seed)
  var history = fresh_history(edit rng)
  for at in reverse 0..history.acts.size {
    act = history.acts[at]
    if not act.is_alloc and rng.below(history.acts.size) < 10 { history.acts.insert(at, act) }
  }

  var logs = history.logs(), bugs = List<Text>()
  for thread, log in logs {
    lines = log.lines()
    for line in 1..lines.size {
      if lines[line] != lines[line - 1] { continue }
      bugs.push("{thread + 1}:{line + 1}: was already freed by {thread + 1}:{line}")
    }
  }

  // Other memory may be reused meanwhile, if the ties are few enough for a repair to sort out.
  if history.acts.size < 200 and rng.chance(0.5) {
    logs.push("0 alloc 0 1\n0 free 0\n0 alloc 0 1\n")
  }

  (_, doubts) = mended_with_doubts(logs)
  listed = doubts.lines().map(doubt => "{doubt.cut(' ').0} was{doubt.cut_text(" was").1 else ""}")
  expect listed.sorted() == bugs.sorted()
  expect_plain_output(logs, 100_000)
}

fn pooled_history(edit rng: random.Rng) -> History {
  events = [4, 8, 20, 60][rng.below(4)]
  History.pooled(edit rng, rng.between(2, 4), events, [1, 3, 10][rng.below(3)])
}

test "logs that are kept whole with no doubt are still kept whole with gap lines" (seed: u64) {
  var rng = random.new(seed)
  for _ in 0..10 {
    var history = pooled_history(edit rng)
    history.tick_every([3, 20, 100][rng.below(3)])
    (events, logs) = (history.acts.size, history.logs())
    window = [events, events + 1, 100_000][rng.below(3)]
    if mended_with_doubts(logs, window).1 != "" { continue }
    gap = ["gap 0", "gap 1", "gap"][rng.below(3)]
    var wary = cry_wolf(logs, gap, rng.between(0, 3), u64(rng.below(1 << 32)))
    if rng.chance(0.5) { wary.insert(rng.between(0, wary.size), "{gap}\n") }
    for totals in [mended(wary, window), mended_with_true_clocks(wary, window)] {
      expect totals.invented == 0 and totals.left_out == 0
    }

    expect_plain_output(wary, window)
  }
}

test "where uses of an address tie in pairs, one lost event costs no good one" {
  set_time_limit(120s)
  var rng = random.new(u64(each(0..500)))
  var history = pooled_history(edit rng)
  history.tie_in_pairs(edit rng, [0.3, 0.8][rng.below(2)])
  history.lose_one(edit rng)
  expect mended(history.logs()).left_out == 0
  expect mended_with_true_clocks(history.logs(), 100_000).left_out == 0
}

test "where a clock's correction makes a tie, one lost event costs no good one" {
  set_time_limit(120s)
  var rng = random.new(u64(each(0..100)))
  var history = History.passing(edit rng, 2000, rng.between(100, 100_000))
  history.lose_one(edit rng)
  expect mended(history.logs()).left_out == 0
}

test "where hundreds tie and no memory is used twice, one lost event costs no good one" (
  seed: u64,
) {
  var rng = random.new(seed)
  var history = fresh_history(edit rng)
  history.lose_one(edit rng)
  expect mended(history.logs()).left_out == 0
}

test "any ties among lost events give the plain version's output" (seed: u64) {
  var rng = random.new(seed)
  var history = History.pooled(edit rng, rng.between(2, 4), 200, [1, 3, 10][rng.below(3)])
  history.tick_every([2, 5, 50][rng.below(3)])
  logs = lose(history.logs(), rng.between(1, 4), 2, seed).logs
  expect_plain_output(logs, [16, 100, 100_000][rng.below(3)], has_true_clocks: rng.chance(0.5))
}

test "a short true history is found whatever its clocks say" (allocator: Allocator, seed: u64) {
  service = Service {
    threads: 3,
    events: 16,
    blocks_per_thread: 1,
    allocator,
    skew: 3000,
    jitter: 1000,
  }

  expect mended(service.run(seed).logs).left_out == 0
}

// A server of any shape. How far its clocks are off is up to the test.
fn drawn_server(seed: u64) -> Server {
  var rng = random.new(seed)
  Server {
    threads: rng.between(2, 12),
    cores: rng.between(1, 4),
    turn: [1, 20, 200][rng.below(3)],
    events: [30, 200, 1500][rng.below(3)],
    allocator: Allocator.all[rng.below(3)],
    spares: [0, 2, 1 << 56][rng.below(3)],
    slots: [1, 8, 200][rng.below(3)],
    swap_chance: [0.05, 0.5][rng.below(2)],
  }
}

test "fixed skew costs no event if the logs fit in the window" (seed: u64) {
  server = Server { ..drawn_server(seed), skew: each(2000, 50_000, 1_000_000_000_000) }
  expect mended(server.run(seed).logs).kept == server.events
}

// Events are 40 apart, so the skew spans a sixteenth of a window of 4000.
fn long_server(seed: u64) -> Server { Server { ..drawn_server(seed), events: 8000, skew: 10_000 } }

test "fixed skew costs no event if it spans a small part of the window" (seed: u64) {
  server = long_server(seed)
  logs = server.run(seed).logs
  kept = mended(logs, 4000).kept

  // A shared pool is outside README.md's limit, and about one in 400 needs a larger window.
  shares_pool = server.spares < 1 << 56
  expect kept == server.events or (shares_pool and mended(logs).kept == server.events)
}

test "a hundred servers, most with a shared pool, need no larger window" {
  set_time_limit(120s)
  seed = u64(each(0..100))
  expect mended(long_server(seed).run(seed).logs, 4000).kept == 8000
}

test "a shared pool whose offsets are misjudged gets no worse, and a larger window cures it" {
  logs = long_server(1_771_776).run(1_771_776).logs
  expect mended(logs, 4000).left_out <= 80 and mended(logs, 6000).left_out == 0
}

test "fixed skew costs no event where many threads wait their turn" {
  server = Server { threads: 32, events: 20_000, skew: 5_000_000, slots: 64 }
  expect mended(server.run(u64(each(1..4))).logs).kept == server.events
}

test "fixed skew costs no event where every block passes through many threads" {
  server = Server { threads: 24, turn: 2000, events: 60_000, skew: 40_000, slots: 1 }
  expect mended(server.run(u64(each(1..5))).logs, 32_000).kept == server.events
}

test "fixed skew costs no event where a thread reuses a block thousands of times in a turn" {
  set_time_limit(120s)
  server = Server {
    threads: 30,
    cores: 1,
    turn: 20_000,
    events: 600_000,
    skew: 655_000,
    allocator: :fresh,
    slots: 1,
    swap_chance: 0.05,
  }

  expect mended(server.run(254).logs, 262_144).kept == server.events
}

test "fixed skew costs no event where threads share a pool, and seldom hand a block over" {
  server = Server {
    threads: 10,
    turn: 1,
    events: 1500,
    skew: 1_000_000_000,
    spares: 0,
    swap_chance: 0.05,
  }

  expect mended(server.run(u64(each(1..9))).logs).kept == server.events
}

test "fixed skew costs no event where each block is allocated again as soon as it's freed" {
  set_time_limit(120s)
  var rng = random.new(1), seen = Set<Int>()
  skews = List.filled_by(8, _ => rng.between(0, 200_000))
  var logs = skews.map(_ => Text()), now = 0
  for _ in 0..40_000 {
    (thread, address) = (rng.below(8), rng.below(8))
    now += rng.between(4, 160)
    time = now + skews[thread]
    if not seen.add(address) { logs[thread] += "{time} free {address}\n" }
    logs[thread] += "{time + 2} alloc {address} 1\n"
  }

  expect mended(cry_wolf(logs, "gap 1", each(0, 8), 1), 100_000).left_out == 0
}

// A thread that reuses its own block, with events that are 10 apart.
fn busy_log(address: Int, from: Int, to: Int) -> Text {
  List
    .filled_by((to - from) / 20, at => {
      "{from + 20 * at} alloc {address} 1\n{from + 20 * at + 10} free {address}\n"
    })
    .join("")
}

fn calls_at(time: Int, verb: Str, count: Int) -> Text {
  size = if verb == "alloc" { " 1" } else { "" }
  List.filled_by(count, at => "{time} {verb} {100 + at}{size}\n").join("")
}

test "a thread waits for allocations that are several windows ahead" {
  giver = busy_log(1, 0, 8000) + calls_at(8000, "alloc", 4)
  (totals, doubts) = mended_with_doubts([giver, calls_at(5, "free", 4)], 200)
  expect totals == Totals { kept: 808 } and corrections(doubts).size == 1
}

test "a thread doesn't wait for blocks that its own gap lost" {
  lossy = "gap 12\n" + calls_at(5, "free", 12) + busy_log(2, 10, 100_010)
  (totals, doubts) = mended_with_doubts([busy_log(1, 0, 100_000), lossy], 1000)
  expect totals.left_out == 0 and totals.invented == 12 and corrections(doubts) == []
}

test "a thread doesn't wait for one wild free, or for long if there are more" {
  count = each(1, 4)
  logs = [busy_log(1, 0, 100_000), calls_at(5, "free", count) + busy_log(2, 10, 100_010)]
  (totals, doubts) = mended_with_doubts(logs, 200)
  expect totals.left_out == count and totals.moved == 0
  expect corrections(doubts).all(offset => count > 1 and offset < 40_000)
}

// Adds a double free to every other log, and returns how each should be listed.
fn add_double_frees(edit logs: [Text], seed: u64) -> List<Text> {
  var rng = random.new(seed), bugs = List<Text>()
  for thread, edit log in logs {
    var lines = log.lines().map(line => "{line}\n")
    if thread % 2 == 1 or lines.is_empty() { continue }
    at = rng.below(lines.size)
    time = copy lines[at].cut(' ').0
    lines.insert(at, "{time} alloc {thread} 1\n{time} free {thread}\n{time} free {thread}\n")
    log = lines.join("")
    bugs.push("{thread + 1}:{at + 3}: contradiction: free 0x{thread} was already freed")
  }

  bugs
}

test "real bugs in a skewed server are listed, and nothing else is" (seed: u64) {
  var logs = Server { turn: 500, events: 8000, skew: 10_000 }.run(seed).logs
  bugs = add_double_frees(edit logs, seed)
  (totals, doubts) = mended_with_doubts(logs, 4000)
  expect totals.left_out == bugs.size and bugs.all(bug => doubts.contains(bug))
}

// A server within README.md's limit on skew, and the window for it.
fn server_within_limit(seed: u64) -> (Server, Size) {
  server = Server { ..drawn_server(seed), spares: 1 << 56 }
  match seed % 4 {
    0 => (Server { ..server, threads: min(server.threads, 4), events: 8000, skew: 10_000 }, 4096)
    1 => (Server { ..server, skew: 2000 }, 100_000)
    2 => (Server { ..server, skew: 50_000 }, 100_000)
    else => (Server { ..server, skew: 1_000_000_000_000 }, 100_000)
  }
}

test "gap lines where nothing was lost cost no event" (seed: u64) {
  (server, window) = server_within_limit(seed)
  logs = cry_wolf(server.run(seed).logs, each("gap 1", "gap 50", "gap"), 3, seed)
  expect mended(logs, window).kept == server.events
}

test "no clock is moved to hide a double free behind a gap" (seed: u64) {
  var logs = Server { turn: 500, events: 8000, skew: 10_000 }.run(seed).logs
  bugs = add_double_frees(edit logs, seed)

  // This thread is free to move anywhere, but its gap comes after the others have ended.
  logs.push("900000 alloc 99 1\n{each("gap 1", "gap")}\n900100 free 99\n")
  (totals, doubts) = mended_with_doubts(logs, 16_384)
  expect totals.left_out == bugs.size and bugs.all(bug => doubts.contains(bug))
}

// How many more events are left out than with true clocks, and how many were lost.
fn cost_of_skew(server: Server, window: Size, runs: Int, longest: Int, seed: u64) -> (Int, Int) {
  skewed = lose(server.run(seed).logs, runs, longest, seed)
  unskewed = lose(Server { ..server, skew: 0 }.run(seed).logs, runs, longest, seed)
  (mended(skewed.logs, window).left_out - mended(unskewed.logs, window).left_out, skewed.lost)
}

test "with one event lost, skew costs none" (seed: u64) {
  (server, window) = server_within_limit(seed)
  expect cost_of_skew(server, window, 1, 1, seed).0 <= 0
}

test "with one run of events lost, skew costs at most one for each 100" (seed: u64) {
  (server, window) = server_within_limit(seed)
  (cost, lost) = cost_of_skew(server, window, 1, each(4, 15, 100), seed)
  expect cost <= lost / 100
}

test "with as many runs lost as the limit allows, skew costs at most one for each 100" {
  set_time_limit(120s)
  server = Server { threads: 16, events: 60_000, skew: 40_000, slots: each(1, 64) }
  (cost, lost) = cost_of_skew(server, 16_384, 6, 100, u64(each(1..4)))
  expect cost <= lost / 100
}

test "true clocks are left alone where the gaps account for the misfits" {
  server = Server { events: 20_000, spares: each(0, 1 << 56) }
  lossy = lose(server.run(1).logs, each(10, 100), 20, 1)
  (totals, doubts) = mended_with_doubts(lossy.logs, 8192)
  expect totals.invented > 0 and corrections(doubts) == []
}

// How many events are left out if no clock is corrected and no event is moved.
fn left_out_as_stamped(logs: [Text]) -> Int {
  var window = plain_window.Window.new(logs.size, 100_000)
  var mender = plain_mend.Mender.new(logs.size, 100_000)
  var whole = logs.map(log => some(copy log.bytes))
  window.fill(thread => whole[thread].take())
  mender.add(window.merged())
  mender.release(true).count(entry => entry.status is :left_out(_))
}

test "true stamps aren't overruled at the cost of an event, if the logs fit in the window" {
  set_time_limit(120s)
  seed = u64(each(0..200))
  server = Server { ..drawn_server(seed), events: 100, spares: 0 }
  logs = lose(server.run(seed).logs, Int(seed % 16), 2, seed).logs
  expect mended(logs).left_out <= left_out_as_stamped(logs)
}

test "a gap that never closes doesn't stand in for a clock's correction, to hide a real bug" {
  var logs = Server { events: 2000, skew: 50_000 }.run(1).logs
  bugs = add_double_frees(edit logs, 1)
  logs.push("0 alloc 99 1\ngap\n")
  expect mended(logs).invented <= bugs.size
}

// This is far outside the limit. Every gap is needed, so any wrong invention costs an event.
test "with one in 100 events lost singly, skew still costs few" (seed: u64) {
  (server, window) = server_within_limit(seed)
  (cost, lost) = cost_of_skew(server, window, server.events / 100, 1, seed)
  expect cost <= 2 + lost / 10
}

test "skewed logs that lost half of their events are mended without a long search" {
  logs = Server { events: 20_000, skew: 100_000 }.run(1).logs.map(log => {
    log.lines().chunks(2).map(pair => "{pair[0]}\ngap\n").join("")
  })

  expect mended(logs, 8192).left_out == 0
}

test "the rules hold however bad the logs are" (allocator: Allocator, seed: u64, window: u8) {
  service = Service {
    events: 300,
    blocks_per_thread: 4,
    allocator,
    skew: 5000,
    jitter: 1000,
    gap_chance: 0.05,
    longest_gap: 4,
    double_free_chance: 0.02,
  }

  _ = mended(service.run(seed).logs, Int(window) + 1)
}

table Call   | text: Str {
  small_low  | "alloc 0 4"
  small_high | "alloc 4 4"
  large      | "alloc 0 8"
  empty      | "alloc 4 0"
  free_low   | "free 0"
  free_high  | "free 4"
}

table Stamp | time: Int {
  zero      | 0
  early     | 10
  late      | 20
  far_off   | 1 << 61
  very_last | (1 << 62) - 1
}

table Loss | line: Str {
  nothing  | ""
  one      | "gap 1\n"
  unknown  | "gap\n"
}

fn senseless_log(lines: List<(Loss, Stamp, Call)>) -> Text {
  lines.map(((loss, stamp, call)) => "{loss.line}{stamp.time} {call.text}\n").join("")
}

test "the rules hold for logs that make no sense" (
  lines: [List<(Loss, Stamp, Call)>; 3],
  window: u8,
) {
  logs = lines.map(senseless_log)
  _ = mended(logs, Int(window % 32) + 1)
  _ = mended_with_true_clocks(logs, Int(window % 32) + 1)
  _ = mended_with_far_gaps(logs, Int(window % 32) + 1, has_true_clocks: window >= 128)
}

// The logs come in chunks of `chunk_size` bytes.
fn expect_plain_output(
  logs: [Text],
  window_size: Size,
  chunk_size: Size = 1 << 16,
  has_true_clocks: Bool = false,
  has_far_gaps: Bool = false,
  from: Int? = none,
) {
  var fast = Output {}, expected = Output {}, whole = logs.map(log => some(copy log.bytes))
  fast_ending = fast.fill(logs, window_size, chunk_size, has_true_clocks, has_far_gaps, from)
      .summary() catch Unreadable { source, problem } {
    "{source} {problem}"
  }

  plain_ending = plain
      .run(
        names_of(logs),
        window_size,
        thread => whole[thread].take(),
        (trace, doubts) => expected.add(trace, doubts),
        has_true_clocks,
        has_far_gaps,
        from,
      )
      .summary() catch plain_log.Unreadable { source, problem } {
    "{source} {problem}"
  }

  expect fast_ending == plain_ending
  expect fast.doubts.utf8_lossy() == expected.doubts.utf8_lossy()
  expect fast.trace.utf8_lossy() == expected.trace.utf8_lossy()
}

const skewed_runs = embed "../test/skewed/"
const lossy_runs = embed "../test/lossy/"

test "pieces of a server's logs give the plain version's output" {
  (_, text) = if each(true, false) { skewed_runs[each(0..4)] } else { lossy_runs[each(0..4)] }
  logs = text.utf8_lossy().split_text("\n\n").map(log => "{log}\n")
  expect_plain_output(logs, each(1, 16, 1000), each(7, 1000))
}

test "any server gives the plain version's output" (seed: u64) {
  set_time_limit(120s)
  var rng = random.new(seed)
  server = Server { ..drawn_server(seed), skew: [0, 2000, 50_000, 1 << 40][rng.below(4)] }
  lossy = lose(server.run(seed).logs, rng.below(server.events / 100 + 1), 20, seed)
  expect_plain_output(lossy.logs, [64, 500, 100_000][rng.below(3)])
}

test "a long, skewed and lossy server gives the plain version's output" {
  set_time_limit(120s)
  server = Server { threads: 12, turn: 2000, events: 120_000, skew: 1_000_000, slots: 400 }
  seed = u64(each(1..3))
  expect_plain_output(lose(server.run(seed).logs, 20, 100, seed).logs, 32_768)
}

test "any service gives the plain version's output" (allocator: Allocator, seed: u64) {
  set_time_limit(120s)
  var rng = random.new(seed)
  service = Service {
    threads: rng.between(1, 9),
    events: rng.between(0, 1500),
    blocks_per_thread: [1, 4, 30][rng.below(3)],
    allocator,
    skew: [0, 5000][rng.below(2)],
    drift: [0, 1000][rng.below(2)],
    jitter: [0, 0, 1000][rng.below(3)],
    tick: [1, 1, 300, 20_000][rng.below(4)],
    gap_chance: [0.0, 0.005, 0.05][rng.below(3)],
    double_free_chance: [0.0, 0.02][rng.below(2)],
  }

  expect_plain_output(service.run(seed).logs, [20, 300, 100_000][rng.below(3)], rng.between(1, 999))
}

test "clocks that are said to be true keep their stamps, however wrong they are" (
  allocator: Allocator,
  seed: u64,
) {
  var rng = random.new(seed)
  service = Service {
    events: 300,
    blocks_per_thread: 4,
    allocator,
    skew: [0, 5000][rng.below(2)],
    jitter: [0, 1000][rng.below(2)],
    tick: [1, 300][rng.below(2)],
    gap_chance: [0.0, 0.05][rng.below(2)],
    double_free_chance: [0.0, 0.02][rng.below(2)],
  }

  (logs, window) = (service.run(seed).logs, [1, 20, 100, 100_000][rng.below(4)])
  _ = mended_with_true_clocks(logs, window)
  expect_plain_output(logs, window, has_true_clocks: true)
}

test "no thread is held back if the clocks are said to be true" {
  giver = busy_log(1, 0, 8000) + calls_at(8000, "alloc", 4)
  expect mended_with_true_clocks([giver, calls_at(5, "free", 4)], 200)
    == Totals { kept: 804, left_out: 4 }
}

test "far gaps keep the rules, and give the plain version's output" (
  allocator: Allocator,
  seed: u64,
) {
  set_time_limit(120s)
  var rng = random.new(seed)
  service = Service {
    threads: rng.between(1, 5),
    events: 400,
    blocks_per_thread: [4, 30][rng.below(2)],
    allocator,
    skew: [0, 5000][rng.below(2)],
    jitter: [0, 1000][rng.below(2)],
    tick: [1, 300][rng.below(2)],
    gap_chance: [0.005, 0.05][rng.below(2)],
    longest_gap: [2, 20][rng.below(2)],
    double_free_chance: [0.0, 0.02][rng.below(2)],
  }

  logs = cry_wolf(service.run(seed).logs, "gap", rng.below(2), seed)
  (window, has_true_clocks) = ([1, 8, 50, 100_000][rng.below(4)], rng.chance(0.5))
  _ = mended_with_far_gaps(logs, window, has_true_clocks)
  expect_plain_output(logs, window, rng.between(1, 999), has_true_clocks, has_far_gaps: true)
}

test "far gaps explain all that a late start or an outage lost, and none of the real bugs" {
  var logs = Server { turn: 20, events: 8000, slots: 200 }.run(u64(each(1..3))).logs
  is_outage = each(false, true)
  for edit log in logs {
    lines = log.lines().map(line => "{line}\n")
    (from, to) = (if is_outage { lines.size / 5 } else { 0 }, lines.size * 3 / 10)
    gap = if is_outage { "gap {to - from}\n" } else { "gap\n" }
    log = lines[..from].join("") + gap + lines[to..].join("")
  }

  logs.push("1000000 alloc 1 1\n1000001 free 1\n1000002 free 1\n")
  expect mended_with_true_clocks(logs, 256).left_out > 10
  expect mended_with_far_gaps(logs, 256, has_true_clocks: true).left_out == 1
}

// Skips to an event's time, or to just beside it, and compares that with the whole run.
fn expect_any_warm_up_skipped(logs: [Text], window: Size, edit rng: random.Rng) {
  (has_true_clocks, has_far_gaps) = (rng.chance(0.3), rng.chance(0.3))
  var whole = Output {}, cut = Output {}
  totals = whole.fill(logs, window, 1 << 16, has_true_clocks, has_far_gaps)
  whole_trace = whole.trace.utf8_lossy()
  times = whole_trace.lines().filter_map(row => row.cut(' ').0.to_int())
  from = (rng.choice(times) else 0) + rng.between(-1, 1)
  expect cut.fill(logs, window, 1 << 16, has_true_clocks, has_far_gaps, from) == totals
  (trace, doubts) = (cut.trace.utf8_lossy(), cut.doubts.utf8_lossy())
  expect_warm_up_skipped(from, trace, doubts, whole_trace, whole.doubts.utf8_lossy())
  expect_plain_output(logs, window, rng.between(1, 999), has_true_clocks, has_far_gaps, from)
}

test "without its warm-up, any service's trace replays and has every later line" (
  allocator: Allocator,
  seed: u64,
) {
  set_time_limit(120s)
  var rng = random.new(seed)
  service = Service {
    threads: rng.between(1, 5),
    events: 300,
    blocks_per_thread: [1, 4, 30][rng.below(3)],
    allocator,
    skew: [0, 5000][rng.below(2)],
    jitter: [0, 1000][rng.below(2)],
    tick: [1, 300][rng.below(2)],
    gap_chance: [0.0, 0.05][rng.below(2)],
    double_free_chance: [0.0, 0.02][rng.below(2)],
  }

  expect_any_warm_up_skipped(service.run(seed).logs, [1, 8, 50, 100_000][rng.below(4)], edit rng)
}

test "the warm-up is skipped by the rules in logs that make no sense" (
  lines: [List<(Loss, Stamp, Call)>; 3],
  seed: u64,
) {
  var rng = random.new(seed)
  expect_any_warm_up_skipped(lines.map(senseless_log), rng.between(1, 32), edit rng)
}

// Nearly all are lines that can be read, in each way that they can be written.
fn odd_line(edit rng: random.Rng, edit now: Int) -> Text {
  now += [0, 1, 7, 997, 9_999_999][rng.below(5)]
  time = [now, now, now, now, now / 2, now + 5_000_000_000, (1 << 62) - 1][rng.below(7)]
  address = ["0x10", "16", "0x18", "0x1F", "0x7f0000000010", "0xfffffffffffffff0"][rng.below(6)]
  size = ["8", "16", "0", "0x10", "00000000000000000016"][rng.below(5)]
  ending = ["\n", "\n", "\n", "\r\n", " # a comment\n", " \n"][rng.below(6)]
  match rng.below(400) {
    0 => "{time} free{ending}"
    1 => "{time}x free {address}{ending}"
    2..=19 => ending
    20..=39 => "gap {rng.below(3)}{ending}"
    40..=44 => "gap{ending}"
    45..=59 => " 00{time}\tfree  {address}{ending}"
    60..=229 => "{time} free {address}{ending}"
    else => "{time} alloc {address} {size}{ending}"
  }
}

test "odd and unreadable logs give the plain version's output" (seed: u64) {
  var rng = random.new(seed)
  logs = List.filled_by(rng.between(1, 3), _ => {
    var now = rng.below(100), log = ""
    for _ in 0..rng.below(60) { log.add(odd_line(edit rng, edit now)) }
    if rng.chance(0.3) { copy log.trim_end() } else { log }
  })

  (window, chunk_size) = ([1, 5, 32, 10_000][rng.below(4)], rng.between(1, 2000))
  expect_plain_output(logs, window, chunk_size)
  expect_plain_output(logs, window, chunk_size, has_far_gaps: true)
  expect_plain_output(logs, window, chunk_size, from: 1 << rng.below(34))
}

test "logs that just fill the window give the plain version's output, however they're split" (
  seed: u64,
) {
  var rng = random.new(seed)
  var history = pooled_history(edit rng)
  history.tick_every([1, 3][rng.below(2)])
  fillers = ["", "", "gap 1\n", "\ngap 1\n# no\ngap 2\n", "gap\n\n"]
  endings = ["", "", "", "gap 1\n", "oops\n", "gap {1 << 56}\ngap 1\n"]
  logs = history.logs().map(log => {
    log.lines().map(line => "{fillers[rng.below(5)]}{line}\n").join("") + endings[rng.below(6)]
  })

  expect_plain_output(logs, history.acts.size + rng.between(-1, 2), rng.between(1, 40))
}

fn is_readable_line(line: Str) -> Bool {
  _ = event.parse(line) catch _ { return false }
  true
}

test "logs that are cut at any byte give what their whole lines do, and doubt the cut" (seed: u64) {
  var rng = random.new(seed)
  logs = List.filled_by(3, _ => {
    var now = rng.below(100)
    lines = List.filled_by(rng.between(1, 12), _ => odd_line(edit rng, edit now))
    log = lines.filter(line => is_readable_line(line.trim_end())).join("")
    copy log.first_bytes(rng.between(0, log.size))
  })

  var whole = List<Text>(), doubts = ""
  for thread, log in logs {
    last = log.cut_last('\n').1 else log
    is_used = is_readable_line(last)
    whole.push(if is_used { "{log}\n" } else { copy log.trim_suffix(last) })
    if last.cut('#').0.is_blank() { continue }
    fate = if is_used {
      "may be cut short, and was read as it stands"
    } else {
      "is cut short, and was skipped"
    }

    doubts.add("{thread + 1}:{log.count("\n") + 1}: unfinished: the last line {fate}\n")
  }

  window = [1, 5, 10_000][rng.below(3)]
  var output = Output {}, expected = Output {}
  expect output.fill(logs, window, rng.between(1, 200)) == expected.fill(whole, window, 1 << 16)
  expect output.trace.utf8_lossy() == expected.trace.utf8_lossy()
  expect output.doubts.utf8_lossy() == expected.doubts.utf8_lossy() + doubts
}

test "a last line with a wrong byte or two gives the plain version's output" (seed: u64) {
  var rng = random.new(seed), now = rng.below(100)
  for _ in 0..50 {
    line = odd_line(edit rng, edit now)
    var bytes = copy line.first_bytes(rng.below(line.size)).bytes
    for _ in 0..min(rng.below(3), bytes.size) {
      bytes[rng.below(bytes.size)] = "09afgx# \r".bytes[rng.below(9)]
    }

    expect_plain_output(["1 alloc 16 8\n{bytes.utf8_lossy()}"], 4)
  }
}
