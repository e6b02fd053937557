import cli
import file_changes
import io
import system
import ./history { Source }
import ./inputs { Inputs }
import ./log { Unreadable }
import ./pipeline
import ./report { Totals }

// Merges per-thread allocation logs into one history that replays, and lists its doubts. Exits with
// 1 if there's a contradiction that it can't mend.
data Options {
  logs: Logs,                    // one for each thread
  out: cli.File?,                // write the trace here, and not to standard output
  doubts: cli.File?,             // write the doubts here, and not to standard error
  window: WindowSize = 262_144,  // how many events to look ahead, and how many to hold back
}

type Logs = List<cli.File> where it.size > 0
type WindowSize = Int where 1 <= it <= 1 << 56

Options is cli.Cli {
  logs as "LOG", out as "-o --out FILE", doubts as "-d --doubts FILE"
}

type Failure = bad_input(Text) | lost_output(Text)

// An output would overwrite a log or the other output, and a log can't be two threads'.
fn refuse_repeated_files(options: Options) {
  var files = copy options.logs, seen = Set<(Int, Int)>()
  if options.out is some(file) { files.push(file) }
  if options.doubts is some(file) { files.push(file) }
  for file in files {
    stat = io.stat(file.path()) else continue
    if stat.kind is :file and not seen.add((stat.device, stat.inode)) { fail named_twice(file) }
  }

  // The outputs may not exist yet.
  if options.out is some(out) and options.doubts is some(doubts) and not io.exists(out.path()) {
    if io.is_within(out.path(), doubts.path()) and io.is_within(doubts.path(), out.path()) {
      fail named_twice(doubts)
    }
  }
}

fn named_twice(file: cli.File) -> Failure { :bad_input("{file.text()} is named twice") }

fn write_stderr(bytes: [u8]) {
  if Stderr.write(bytes) is :failed(_) { fail Failure.lost_output("can't write to standard error") }
}

fn mend_logs(
  options: Options,
  store: nonblocking fn([u8]) fails Failure | io.Error,
  emit: fn([u8], [u8]) fails Failure | io.Error,
) -> Totals fails Failure | io.Error {
  names = options.logs.map(file => copy file.text())
  var logs = Inputs.open(options.logs.map(file => file.path())) catch e {
    fail Failure.bad_input("{e}")
  }

  files = logs.files
  edit readers = logs.readers
  pipeline.run(
    names,
    options.window,
    (thread, at, size) => files.peek(thread, at, size),
    (thread, at) => inputs.next_chunk(edit readers[thread], at) catch e {
      fail Failure.bad_input("{e}")
    },
    store,
    emit,
  ) catch Unreadable { source: Source { thread, line }, problem } {
    fail Failure.bad_input("{names[thread]}:{line}: {problem.message}")
  }
}

// Both `store` and `print` are given the whole trace.
fn mend_with_doubts(
  options: Options,
  store: nonblocking fn([u8]) fails Failure | io.Error,
  print: fn([u8]) fails io.Error,
) -> Totals fails Failure | io.Error {
  file = options.doubts else return mend_logs(options, store, (trace, doubts) => {
    print(trace)
    write_stderr(doubts)
  })

  var totals = Totals {}
  io.save_or_print(file.path(), add_doubts => {
    totals = mend_logs(options, store, (trace, doubts) => {
      print(trace)
      add_doubts(doubts)
    })
  })

  totals
}

// A regular file can be written while the other cores work. This returns none, having done nothing,
// if the path is anything else or can't be opened.
fn mend_into_file(options: Options, path: Path) -> Totals? {
  var totals: Totals? = none, has_started = false
  file_changes.save_by_writer(path, (edit writer) => {
    has_started = true
    totals = mend_with_doubts(options, trace => writer.add(trace), _ => {})
  }) catch io.Error(e) {
    if has_started { fail e }
  }

  totals
}

fn run(options: Options) -> Totals {
  refuse_repeated_files(options) catch io.Error(e) { fail Failure.bad_input("{e}") }
  var totals = Totals {}
  {
    if options.out is some(out) and mend_into_file(options, out.path()) is some(saved) {
      return saved
    }

    io.save_or_print(options.out?.path(), add_trace => {
      totals = mend_with_doubts(options, _ => {}, add_trace)
    })
  } catch io.Error(e) {
    fail Failure.lost_output("the output is incomplete: {e}")
  }

  totals
}

fn finish(exit_code: u8, message: Str) -> u8 {
  io.report(exit_code, "heapmend: {system.unquoted_line(message)}")
}

fn main() -> u8 {
  options = cli.read<Options>("heapmend") catch e { return cli.report(e) }
  totals = run(options) catch failure {
    return match failure {
      :bad_input(message) => finish(2, message)
      :lost_output(message) => finish(3, message)
    }
  }

  finish(if totals.left_out > 0 { 1 } else { 0 }, totals.summary())
}
