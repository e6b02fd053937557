import cli
import io
import system
import ./page { Page }
import ./pipeline { Failure, Job }
import ./report { Report, Totals }
import ./sheet { Sheet }

// Only a sheet puts text on a page, and only a report's own audit lets an event onto a sheet.
claim never uses Page.add except [Sheet.print]
claim never uses Page.add_rows except [Sheet.print]
claim never uses Sheet.add except [Report.sheet_of]
claim never uses Sheet.add_rows except [Report.sheet_of]

// Merges per-thread allocation logs into one history that replays, and lists its doubts. Exits with
// 1 if there's a contradiction that it can't mend.
data Options {
  logs: Logs,                    // one for each thread
  out: cli.File?,                // write the trace here, and not to standard output
  doubts: cli.File?,             // write the doubts here, and not to standard error
  window: WindowSize = 262_144,  // how many events to look ahead, and how many to hold back
}

type Logs = List<cli.File> where it.size > 0
type WindowSize = Int where 1 <= it <= 1 << 56

Options is cli.Cli {
  logs as "LOG", out as "-o --out FILE", doubts as "-d --doubts FILE"
}

// An output would overwrite a log or the other output, and a log can't be two threads'.
fn refuse_repeated_files(options: Options) {
  var files = copy options.logs, seen = Set<(Int, Int)>()
  if options.out is some(file) { files.push(file) }
  if options.doubts is some(file) { files.push(file) }
  for file in files {
    stat = io.stat(file.path()) else continue
    if stat.kind is :file and not seen.add((stat.device, stat.inode)) { fail named_twice(file) }
  }

  // The outputs may not exist yet.
  if options.out is some(out) and options.doubts is some(doubts) and not io.exists(out.path()) {
    if io.is_within(out.path(), doubts.path()) and io.is_within(doubts.path(), out.path()) {
      fail named_twice(doubts)
    }
  }
}

fn named_twice(file: cli.File) -> Failure { :bad_input("{file.text()} is named twice") }

fn run(options: Options) -> Totals {
  refuse_repeated_files(options) catch io.Error(e) { fail Failure.bad_input("{e}") }
  pipeline.run(Job {
    names: options.logs.map(file => copy file.text()),
    logs: options.logs.map(file => file.path()),
    out: options.out?.path(),
    doubts: options.doubts?.path(),
    window_size: options.window,
  })
}

fn finish(exit_code: u8, message: Str) -> u8 {
  io.report(exit_code, "heapmend: {system.unquoted_line(message)}")
}

fn main() -> u8 {
  options = cli.read<Options>("heapmend") catch e { return cli.report(e) }
  totals = run(options) catch failure {
    return match failure {
      :bad_input(message) => finish(2, message)
      :lost_output(message) => finish(3, message)
      :reader_left => 141  // As if by SIGPIPE, which is what `| head` expects.
    }
  }

  finish(if totals.left_out > 0 { 1 } else { 0 }, totals.summary())
}
