// Runs the four stages, each on a core of its own: reading, ordering, mending and writing.
//
// A stage's tables then stay in one core's cache, which matters more than sharing the work out
// evenly. Only the last stage fails. The others pass their failure along to it, so that it comes
// after all that was mended before.
//
// A write to a stream can block its core for good. So the writing stage has a second core for the
// doubts, and after a signal each output can remove its unfinished file whatever the other is
// doing.
//
// With far gaps, a first pass runs all but the writing stage, to learn what has to be invented.
import cores
import io
import queue { Queue, Request, Response }
import ./batch { Batch }
import ./feed { Chunk, Feeds, lines_to_read_ahead }
import ./history { Source }
import ./inputs { Input }
import ./log { Unreadable }
import ./mend { Mender, Planner }
import ./merger { Merger, Step }
import ./page { Page }
import ./piece { Piece }
import ./plan { Plan }
import ./report { Refusal, Report, Totals }
import ./sheet { Sheet }
import ./signals { end_at_signal }
import ./snapshot { Cursor, Snapshot }
import ./transcript { Scribe, Transcript }
import ./window { Offset, share_of }

// How many batches may wait for the next stage.
const max_waiting = 2

// The reading stage limits itself, and neither it nor the ordering one may block the other.
const unlimited = 1 << 56

// Standard output mustn't be `named`. `io.save_or_print` would then end the program at a closed
// pipe, and leave the other output's unfinished file.
pub type Target = stdout | stderr | named(Path)

pub data Job {
  names: List<Text>,
  logs: List<Path>,
  out: Target,
  doubts: Target,
  window_size: Size,
  has_true_clocks: Bool = false,
  has_far_gaps: Bool = false,
  from: Int? = none,  // The events before this time are skipped.

  // The stages pass on at least this many rows at once, and read at least as many ahead. It doesn't
  // change the output, so a test can lower it to fill every queue with a short log.
  least_rows_passed: Size = 1 << 13,
}

pub type Failure = bad_input(Text) | lost_output(Text) | reader_left

// What the ordering stage tells the reading one.
type Wish =
  | progress(offsets: List<Offset>, lines_taken: Int)
  // It's waiting for this, unless it's on its way.
  | chunk(thread: Size, chunks_received: Int, events_wanted: Int)

type Outcome = read(Chunk) | failed(Text)
data Delivery { thread: Size, outcome: Outcome }

type Parcel<T> = items(List<T>) | finished(Totals, sheet_count: Int) | bad_input(Text)

// What the trace's core asks of the doubts' core. It waits for a receipt, so the two never overlap.
type Errand = open | add(List<u8>) | finish
data Receipt {}

locked port Wishes = Queue<Wish> { handle }
locked port Deliveries = Queue<Delivery> { handle }
locked port Transcripts = Queue<Transcript> { handle }
locked port Steps = Queue<Parcel<Step>> { handle }
locked port Sheets = Queue<Parcel<Sheet>> { handle }
locked port Errands = Queue<Errand> { handle }
locked port Receipts = Queue<Receipt> { handle }
locked port EndedSaves = Queue<Receipt> { handle }
locked port Digests = Queue<List<u64>> { handle }
locked port Plans = Queue<Plan> { handle }

fn wishes(take request: Request<Wish>) -> Response<Wish> { Wishes.handle(request) }
fn deliveries(take request: Request<Delivery>) -> Response<Delivery> { Deliveries.handle(request) }
fn errands(take request: Request<Errand>) -> Response<Errand> { Errands.handle(request) }
fn receipts(take request: Request<Receipt>) -> Response<Receipt> { Receipts.handle(request) }
fn ended_saves(take request: Request<Receipt>) -> Response<Receipt> { EndedSaves.handle(request) }
fn digests(take request: Request<List<u64>>) -> Response<List<u64>> { Digests.handle(request) }
fn plans(take request: Request<Plan>) -> Response<Plan> { Plans.handle(request) }
fn steps(take request: Request<Parcel<Step>>) -> Response<Parcel<Step>> { Steps.handle(request) }

fn transcripts(take request: Request<Transcript>) -> Response<Transcript> {
  Transcripts.handle(request)
}

fn sheets(take request: Request<Parcel<Sheet>>) -> Response<Parcel<Sheet>> {
  Sheets.handle(request)
}

// What the first pass leaves for the second.
type Survey { logs: List<Snapshot>, digests: List<u64>, plan: Plan }

pub fn run(job: Job) -> Totals fails Failure {
  survey = if job.has_far_gaps { some(survey_logs(job)) } else { none }
  with Wishes = Queue<Wish>.new(unlimited),
      Deliveries = Queue<Delivery>.new(unlimited),
      Transcripts = Queue<Transcript>.new(unlimited),
      Steps = Queue<Parcel<Step>>.new(max_waiting),
      Sheets = Queue<Parcel<Sheet>>.new(max_waiting),
      Errands = Queue<Errand>.new(1),
      Receipts = Queue<Receipt>.new(1),
      EndedSaves = Queue<Receipt>.new(2) {
    saves = Saves { trace: job.out.is_saved(), doubts: job.doubts.is_saved() }
    if saves.trace or saves.doubts {
      end_at_signal(() => run_stages(job, survey, saves), () => wait_for(saves))
    } else {
      run_stages(job, survey, saves)
    }

    :ok(:finished(totals, _)) = queue.try_pop(sheets) else fail canceled()
    totals
  }
}

fn run_stages(job: Job, survey: Survey?, saves: Saves) fails Failure {
  cores.each(6, core => match core {
    0 => {}  // This is main's own, which has to be free to notice a signal.
    1 => order_events(job)
    2 => if survey is some(first) { read_logs_again(job, first) } else { read_logs(job) }
    3 => mend_events(job, survey?.plan)
    4 => note_end(saves.doubts, () => write_doubts(job.doubts))
    else => note_end(saves.trace, () => { _ = queue.put(sheets, :finished(write_outputs(job), 0)) })
  })
}

// No output is open yet, so a signal needs no cleanup.
fn survey_logs(job: Job) -> Survey fails Failure {
  logs = List.filled_by(job.logs.size, thread => open_snapshot(job, thread))
  with Wishes = Queue<Wish>.new(unlimited),
      Deliveries = Queue<Delivery>.new(unlimited),
      Steps = Queue<Parcel<Step>>.new(max_waiting),
      Digests = Queue<List<u64>>.new(1),
      Plans = Queue<Plan>.new(1) {
    cores.each(3, core => match core {
      0 => order_events(job)
      1 => read_snapshots(job, logs)
      else => plan_inventions(job)
    })

    :ok(plan) = queue.try_pop(plans) else fail canceled()
    :ok(found) = queue.try_pop(digests) else fail canceled()
    Survey { logs, digests: found, plan }
  }
}

fn open_snapshot(job: Job, thread: Size) -> Snapshot fails Failure {
  opened = Snapshot.open(job.logs[thread]) catch e { fail Failure.bad_input("{e}") }
  opened else fail Failure.bad_input(
    "{job.names[thread]} is a pipe or a device, and --far-gaps has to read each log twice"
  )
}

// A failed read stops the run at once, since the second pass might get past it.
fn read_snapshots(job: Job, logs: [Snapshot]) fails Failure {
  var cursors = logs.map(_ => Cursor.new())
  feed_window(
    job,
    logs.map(_ => true),
    (thread, edit into) => logs[thread].read(edit cursors[thread], edit into),
    (_, outcome) => {
      if outcome is :failed(message) { fail Failure.bad_input(message) }
      true
    },
  )

  _ = queue.put(digests, cursors.map(cursor => cursor.digest()))
}

// A bad line only ends the plan. The second pass reports it, after what was mended before it.
fn plan_inventions(job: Job) {
  var planner = Planner.new(job.logs.size)
  loop {
    match take queue.pop(steps) {
      :ok(:items(items)) => for step in take items { planner.add((take step.excerpt).into_batch()) }
      :ok(:bad_input(_) | :finished(_, _)) | :done => break
      :not_yet => return
    }
  }

  queue.close(wishes)
  _ = queue.put(plans, planner.finish())
}

// Which outputs have an unfinished file until their writing ends.
data Saves { trace: Bool, doubts: Bool }

fn note_end(is_save: Bool, write: fn() fails Failure) {
  write() catch failure {
    if is_save { _ = queue.try_put(ended_saves, Receipt {}) }
    fail failure
  }

  if is_save { _ = queue.try_put(ended_saves, Receipt {}) }
}

fn wait_for(saves: Saves) {
  for _ in 0..Int(saves.trace) + Int(saves.doubts) { _ = queue.pop(ended_saves) }
}

fn canceled() -> Failure { :lost_output("it was canceled") }

fn read_logs(job: Job) {
  var inputs = job.logs.map(Input.open) catch e {
    _ = queue.put(sheets, :bad_input("{e}"))
    return
  }

  can_read_ahead = inputs.map(input => input.is_regular())
  feed_window_and_audit(job, can_read_ahead, (thread, edit into) => inputs[thread].read(edit into))
}

fn read_logs_again(job: Job, survey: Survey) {
  var cursors = survey.digests.map(digest => Cursor.new(digest))
  feed_window_and_audit(job, survey.logs.map(_ => true), (thread, edit into) => {
    survey.logs[thread].read(edit cursors[thread], edit into)
  })
}

fn feed_window_and_audit(
  job: Job,
  can_read_ahead: [Bool],
  read: fn(Size, edit [u8]) -> Int fails io.Error,
) {
  _ = queue.put(sheets, :items([report.header(job.names)]))
  var scribes = List.filled_by(job.logs.size, Scribe.new)

  // The transcript goes first, so that it's there when its lines reach the audit. An empty one
  // isn't sent, or they would pile up during a long run of comments or gaps.
  feed_window(job, can_read_ahead, read, (thread, outcome) => {
    :read(chunk) = outcome else return true
    transcript = scribes[thread].transcribe(chunk)
    is_news = transcript.is_last or not transcript.passages.is_empty()
    not is_news or queue.put(transcripts, transcript)
  })
}

// `read` puts a log's next bytes in a buffer. `preview` sees each outcome before the ordering stage
// does, and returns whether to go on.
fn feed_window<E>(
  job: Job,
  can_read_ahead: [Bool],
  read: fn(Size, edit [u8]) -> Int fails io.Error,
  preview: fn(Size, Outcome) -> Bool fails E,
) {
  var feeds = Feeds.new(can_read_ahead, share_of(job.window_size, job.logs.size))
  var offsets = List<Offset>.filled(job.logs.size, 0), chunks_sent = List.filled(job.logs.size, 0)
  lines_ahead = lines_to_read_ahead(job.window_size, job.least_rows_passed)
  var lines_sent = 0, line_limit = job.window_size + lines_ahead
  loop {
    guess = if lines_sent < line_limit { feeds.furthest_behind(offsets) } else { none }
    (thread, wanted) = match if guess is none { queue.pop(wishes) } else { queue.try_pop(wishes) } {
      :ok(:progress(new_offsets, lines_taken)) => {
        (offsets, line_limit) = (new_offsets, lines_taken + lines_ahead)
        continue
      }
      :ok(:chunk(asked, received, events)) if received == chunks_sent[asked] => (asked, events)
      :ok(:chunk(_, _, _)) => continue
      :not_yet => (guess else return, 0)
      :done => return
    }

    outcome = Outcome.read(
      feeds.next(thread, wanted, (edit into) => read(thread, edit into))
    ) catch e {
      Outcome.failed("{e}")
    }

    if outcome is :read(chunk) { lines_sent += chunk.line_count() }
    if not preview(thread, outcome) { return }
    chunks_sent[thread] += 1
    if not queue.put(deliveries, Delivery { thread, outcome }) { return }
  }
}

// What has come from the reading stage for one log.
type Inbox {
  pieces: Deque<Piece> = Deque(),
  chunks_received: Int = 0,
  has_ended: Bool = false,
  failure: Text? = none,  // This comes after the pieces.
}

type Inboxes { by_thread: List<Inbox>, lines_taken: Int = 0 }

data Canceled {}
data ReadFailure { message: Text }

fn Inboxes.add(edit self, take delivery: Delivery) {
  Delivery { thread, outcome } = take delivery
  edit inbox = @by_thread[thread]
  inbox.chunks_received += 1
  match take outcome {
    :failed(message) => inbox.failure = message
    :read(Chunk { pieces, is_last, unfinished: _ }) => {
      for piece in take pieces { inbox.pieces.push_back(piece) }
      inbox.has_ended = is_last
    }
  }
}

// Returns none at the end of the log.
fn Inboxes.next(edit self, thread: Size, wanted: Int) -> Piece? {
  var has_asked = false
  while @by_thread[thread].pieces.is_empty() and not @by_thread[thread].has_ended {
    if @by_thread[thread].failure is some(message) { fail ReadFailure { message } }
    match take (if has_asked { queue.pop(deliveries) } else { queue.try_pop(deliveries) }) {
      :ok(delivery) => @add(delivery)
      :not_yet if not has_asked => {
        _ = queue.put(wishes, :chunk(thread, @by_thread[thread].chunks_received, wanted))
        has_asked = true
      }
      :not_yet | :done => fail Canceled {}
    }
  }

  piece = try @by_thread[thread].pieces.pop_front()
  @lines_taken += piece.line_count
  piece
}

fn order_events(job: Job) {
  var merger = Merger.new(job.logs.size, job.window_size, job.has_true_clocks), step = Step {}
  var inboxes = Inboxes { by_thread: List.filled(job.logs.size, Inbox {}) }
  var ready = List<Step>(), ready_rows = 0, lines_reported = 0
  while not step.is_last {
    merger.window.fill((thread, wanted) => inboxes.next(thread, wanted)) catch problem {
      message = match problem {
        Unreadable { source: Source { thread, line }, problem: bad_line } => {
          "{job.names[thread]}:{line}: {bad_line.message}"
        }
        ReadFailure(failure) => failure.message
        Canceled(_) => return
      }

      _ = queue.put(steps, :items(ready)) and queue.put(steps, :bad_input(message))
      return
    }

    if inboxes.lines_taken >= lines_reported + job.least_rows_passed / 4 {
      lines_reported = inboxes.lines_taken
      _ = queue.put(wishes, :progress(copy merger.window.offsets, lines_reported))
    }

    ready_rows += step.excerpt.view.size()
    ready.push(replace(edit step, Step {}))
    if ready_rows >= job.least_rows_passed {
      if not queue.put(steps, :items(ready.take())) { return }
      ready_rows = 0
    }

    step = merger.next_batch()
  }

  queue.close(wishes)
  ready.push(step)
  if queue.put(steps, :items(ready)) { queue.close(steps) }
}

// Returns the sheets that a step lets out. Its offsets are listed before any of their doubts.
pub fn mend(take step: Step, edit mender: Mender, edit report: Report) -> List<Sheet> {
  Step { excerpt, new_offsets, is_last } = take step
  for (from, offset) in new_offsets { report.add_offset(from, offset) }
  mender.add(excerpt.into_batch())
  var released = mender.release(is_last), made = List<Sheet>()
  if released.is_empty() and not new_offsets.is_empty() { released.push(Batch {}) }
  if is_last { report.foresee(released) }
  for mended in take released { made.push(report.sheet_of(mended)) }
  if is_last { made.push(report.last_sheet()) }
  made
}

fn mend_events(job: Job, take plan: Plan?) {
  var mender = Mender.new(job.logs.size, job.window_size, plan)
  var report = Report.new(job.names, job.from)
  loop {
    match take queue.pop(steps) {
      :ok(:items(items)) => {
        while queue.try_pop(transcripts) is :ok(transcript) { report.hear(transcript) }
        var made = List<Sheet>()
        for step in take items {
          made.append(mend(step, edit mender, edit report)) catch Refusal { place } {
            if job.has_far_gaps and finds_bad_input() { return }
            panic("the mended history breaks a rule at or after {place}")
          }
        }

        if not made.is_empty() and not queue.put(sheets, :items(made)) { return }
      }
      :ok(:bad_input(message)) => {
        _ = queue.put(sheets, :bad_input(message))
        return
      }
      :ok(:finished(_, _)) | :done => {
        _ = queue.put(sheets, :finished(report.finish(), report.sheet_count))
        return
      }
      :not_yet => return
    }
  }
}

// A plan may not fit a log that has changed since it was made, and the reading stage only knows
// that at the log's end. This skips the steps until then, and passes the failure on. It returns
// false if the logs end with none.
fn finds_bad_input() -> Bool {
  loop {
    match take queue.pop(steps) {
      :ok(:items(_)) => _ = queue.drain(transcripts)
      :ok(:bad_input(message)) => {
        _ = queue.put(sheets, :bad_input(message))
        return true
      }
      :ok(:finished(_, _)) | :done => return false
      :not_yet => return true  // The run was canceled.
    }
  }
}

fn write_outputs(job: Job) -> Totals fails Failure {
  var totals = Totals {}
  job.out.write(add_trace => {
    send_errand(:open)
    totals = write_sheets(job, add_trace)
    send_errand(:finish)
  })

  totals
}

fn send_errand(take errand: Errand) {
  if not queue.put(errands, errand) or queue.pop(receipts) is not :ok(_) { fail canceled() }
}

fn write_doubts(doubts: Target) fails Failure {
  :ok(:open) = queue.pop(errands) else fail canceled()
  doubts.write(
    add => loop {
      _ = queue.put(receipts, Receipt {})
      match queue.pop(errands) {
        :ok(:add(text)) => add(text)
        :ok(:finish) => break
        :ok(:open) => panic("the doubts were opened twice")
        :not_yet | :done => fail canceled()
      }
    }
  )

  _ = queue.put(receipts, Receipt {})
}

// Anything but a file is written in place.
fn Target.is_saved(self) -> Bool {
  :named(path) = self else return false
  stat = io.stat(path) catch _ { return true }  // The save will fail too, and say why.
  stat is not some(found) or found.kind is :file
}

fn Target.write(self, fill: fn(fn([u8]) fails Failure | io.Error) fails Failure | io.Error) {
  {
    match self {
      :stdout => fill(write_stdout)
      :stderr => fill(write_stderr)
      :named(path) => io.save_or_print(path, add => fill(add))
    }
  } catch io.Error(e) {
    fail Failure.lost_output("the output is incomplete: {e}")
  }
}

fn write_stdout(bytes: [u8]) {
  io.write_stdout(bytes) catch io.Error { reason: :closed, .. } { fail Failure.reader_left }
}

fn write_stderr(bytes: [u8]) {
  if Stderr.write(bytes) is :failed(_) { fail Failure.lost_output("can't write to standard error") }
}

fn write_sheets(job: Job, add_trace: fn([u8]) fails Failure | io.Error) -> Totals
    fails Failure | io.Error {
  var page = Page.new(job.logs.size), printed = 0
  loop {
    match take queue.pop(sheets) {
      :ok(:items(items)) => {
        for sheet in items {
          if sheet.number != printed { panic("a sheet was lost, repeated or out of order") }
          sheet.print(edit page, add_trace)
          printed += 1
        }

        page.flush(add_trace)
        var doubts = List<u8>()
        for sheet in take items { doubts.append(take sheet.doubts) }
        if not doubts.is_empty() { send_errand(:add(doubts)) }
      }
      :ok(:finished(totals, sheet_count)) => {
        if sheet_count != printed { panic("the last sheet was lost") }
        return totals
      }
      :ok(:bad_input(message)) => fail Failure.bad_input(message)
      :not_yet | :done => fail canceled()
    }
  }
}
