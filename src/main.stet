import cli
import file_details
import io
import system
import ./page { Page }
import ./pipeline { Failure, Job, Target }
import ./report { Report, Totals }
import ./sheet { Sheet }

// Only a sheet puts text on a page, and only a report's own audit lets an event onto a sheet.
claim never uses Page.add except [Sheet.print]
claim never uses Page.add_rows except [Sheet.print]
claim never uses Sheet.add except [Report.sheet_of]
claim never uses Sheet.add_rows except [Report.sheet_of]

// Merges per-thread allocation logs into one history that replays, and lists its doubts. Exits with
// 1 if there's a contradiction that it can't mend.
data Options {
  logs: Logs,                    // one for each thread
  out: cli.File?,                // write the trace here, and not to standard output
  doubts: cli.File?,             // write the doubts here, and not to standard error
  window: WindowSize = 262_144,  // how many events to look ahead, and how many to hold back
  true_clocks: Bool,             // the logs' clocks agree, so correct none of them
  far_gaps: Bool,                // let a gap explain events past the window; reads each log twice
  from: Start?,                  // skip the events before this time on the trace's clock
}

type Logs = List<cli.File> where it.size > 0
type WindowSize = Int where 1 <= it <= 1 << 56

Options is cli.Cli {
  logs as "LOG", out as "-o --out FILE", doubts as "-d --doubts FILE", from as "--from TIME"
}

// Any whole number. No event has the lowest or the highest Int, so they stand for all beyond them.
type Start { time: Int }

Start is Shown {
  fn text(self) -> Text { "{@time}" }
}

Start is FromText {
  misfit = "must be a whole number"

  fn read(text: Str) -> Start? {
    time = text.parse_int() catch e {
      if e is :malformed { return none }
      if text.starts_with("-") { Int.min_value() } else { Int.max_value() }
    }

    Start { time }
  }
}

// An output that's named by one of these adds to that stream, and replaces no file.
const stdout_names: List<Text> = ["/dev/stdout", "/dev/fd/1"]
const stream_names: List<Text> = stdout_names + ["/dev/stderr", "/dev/fd/2"]

fn target_of(file: cli.File) -> Target {
  if stdout_names.has(file.text()) { :stdout } else { :named(file.path()) }
}

// A log can't be two threads', and an output would spoil a log or replace the other output.
fn refuse_repeated_files(options: Options) {
  var logs = Set<(Int, Int)>()
  for log in options.logs {
    if identity(log.path()) is some(id) and not logs.add(id) { fail named_twice(log.text()) }
  }

  trace: Path = options.out?.path() else "/dev/stdout"
  doubts: Path = options.doubts?.path() else "/dev/stderr"
  if identity(trace) is some(id) and logs.has(id) {
    fail named_twice(options.out?.text() else "standard output")
  }

  if identity(doubts) is some(id) and logs.has(id) {
    fail named_twice(options.doubts?.text() else "standard error")
  }

  // The shell may join the two streams, as with `2>&1`.
  named = (options.doubts else options.out) else return
  is_stream = (options.out is none or options.doubts is none) and stream_names.has(named.text())
  if not is_stream and saves_to_same_file(trace, doubts) { fail named_twice(named.text()) }
}

// This is none for what can be shared, such as a terminal or /dev/null.
fn identity(path: Path) -> (Int, Int)? {
  stat = try io.stat(path)
  if stat.kind is :file | :pipe { (stat.device, stat.inode) } else { none }
}

// The file may not exist yet, and either path may be a link to it.
fn saves_to_same_file(first: Path, second: Path) -> Bool {
  if io.stat(first) is some(stat) { return stat.kind is :file and io.is_same_file(first, second) }
  if io.stat(second) is not none { return false }
  (a, b) = (file_details.resolve_link(first), file_details.resolve_link(second))
  io.is_within(a, b) and io.is_within(b, a)
}

fn named_twice(name: Str) -> Failure { :bad_input("{name} is named twice") }

fn run(options: Options) -> Totals {
  refuse_repeated_files(options) catch io.Error(e) { fail Failure.bad_input("{e}") }
  pipeline.run(Job {
    names: options.logs.map(file => copy file.text()),
    logs: options.logs.map(file => file.path()),
    out: options.out.map(target_of) else :stdout,
    doubts: options.doubts.map(target_of) else :stderr,
    window_size: options.window,
    has_true_clocks: options.true_clocks,
    has_far_gaps: options.far_gaps,
    from: options.from?.time,
  })
}

fn finish(exit_code: u8, message: Str) -> u8 {
  io.report(exit_code, "heapmend: {system.unquoted_line(message)}")
}

fn main() -> u8 {
  options = cli.read<Options>("heapmend") catch e { return cli.report(e) }
  totals = run(options) catch failure {
    return match failure {
      :bad_input(message) => finish(2, message)
      :lost_output(message) => finish(3, message)
      :reader_left => 141  // As if by SIGPIPE, which is what `| head` expects.
    }
  }

  finish(if totals.left_out > 0 { 1 } else { 0 }, totals.summary())
}
