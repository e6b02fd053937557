// These tests run the real main on a simulated machine.
import sim
import tasks
import unix { SignalKind }
import server/scenarios {
  CommandResult, main_host, read_file, run_command, start_command, write_file,
}
import /test/loss { lose }
import /test/plain/pipeline as plain
import /test/server { Server }

// Runs a test's commands on a machine that has the logs a and b.
fn with_logs(a: Str, b: Str, scene: fn()) {
  scenarios.run(main, autostart: false, files: [("a", a.bytes), ("b", b.bytes)], scene)
}

const header = "# thread 1 a\n# thread 2 b\n"

const main_log: [u8] = embed "../example/main.log"
const worker_log: [u8] = embed "../example/worker.log"

test "the README's example" with scenarios {
  with_logs(main_log.utf8_lossy(), worker_log.utf8_lossy(), () => {
    result = run_command("a b")
    expect result.exit_code == 1 and result.stdout.contains("\n1350 2:4 free 0x2000 invented\n")
    expect result.stderr == """
      b:2: clock: add 1000 to the times from here on
      b:4: invented: free 0x2000 is needed before a:5
      a:7: contradiction: free 0x2080 was already freed by a:6
      heapmend: 8 kept (0 moved), 1 invented, 1 left out

      """
  })
}

test "merges logs that agree" with scenarios {
  with_logs("10 alloc 0x100 64\n30 alloc 0x120 8\n", "# b\n20 free 256\n", () => {
    expect run_command("a b --window {each(1, 2, 1000)}") == CommandResult {
      stdout: "{header}10 1:1 alloc 0x100 64\n20 2:2 free 0x100\n30 1:2 alloc 0x120 8\n",
      stderr: "heapmend: 3 kept (0 moved), 0 invented, 0 left out\n",
    }
  })
}

test "corrects a clock, and says so" with scenarios {
  with_logs("1000 alloc 1 8\n1020 alloc 1 8\n", "5 free 1\n30 free 1\n", () => {
    expect run_command("a b") == CommandResult {
      stdout: "{header}1000 1:1 alloc 0x1 8\n1010 2:1 free 0x1\n1020 1:2 alloc 0x1 8\n1035 2:2 free 0x1\n",
      stderr: """
        b:1: clock: add 1005 to the times from here on
        heapmend: 4 kept (0 moved), 0 invented, 0 left out

        """,
    }
  })
}

test "lists each contradiction with its source lines" with scenarios {
  a = "1 alloc 0x100 64\n2 alloc 0x120 8\n3 free 0x120\n4 free 0x108\n5 free 0x100\n6 free 0x100\n"
  with_logs(a, "7 free 0x999\n", () => {
    expect run_command("a b -o trace -d doubts") == CommandResult {
      exit_code: 1,
      stderr: "heapmend: 2 kept (0 moved), 0 invented, 5 left out\n",
    }

    expect read_file("trace") == "{header}1 1:1 alloc 0x100 64\n5 1:5 free 0x100\n"
    expect read_file("doubts") == """
      a:2: contradiction: alloc 0x120 8 overlaps the live block from a:1
      a:3: contradiction: free 0x120 frees the block from a:2, which was left out
      a:4: contradiction: free 0x108 points into the live block from a:1
      a:6: contradiction: free 0x100 was already freed by a:5
      b:1: contradiction: free 0x999 has no live block

      """
  })
}

test "marks what it invents, and lists it" with scenarios {
  with_logs(
    "10 alloc 1 8\n30 alloc 1 8\n40 free 32\n",
    "15 alloc 16 8\ngap 5\n20 free 16\n",
    () => {
      expect run_command("a b") == CommandResult {
        stdout: """
          {header}10 1:1 alloc 0x1 8
          15 2:1 alloc 0x10 8
          20 2:2 free 0x1 invented
          20 2:2 alloc 0x20 1 invented
          20 2:3 free 0x10
          30 1:2 alloc 0x1 8
          40 1:3 free 0x20

          """,
        stderr: """
          b:2: invented: free 0x1 is needed before a:2
          b:2: invented: alloc 0x20 1 is needed before a:3, and its true size is unknown
          heapmend: 5 kept (0 moved), 2 invented, 0 left out

          """,
      }
    },
  )
}

test "gaps in a row are one, with the first one's line and the sum of the counts" with scenarios {
  with_logs("10 alloc 0x10 8\ngap 1\ngap 1\n20 free 0x20\n30 free 0x30\n40 free 0x40\n", "", () => {
    result = run_command("a b")
    expect result.exit_code == 1
    expect result.stderr.contains("a:6: contradiction: free 0x40 has no live block\n")
    expect result.stdout == """
      {header}10 1:1 alloc 0x10 8
      20 1:2 alloc 0x20 1 invented
      20 1:2 alloc 0x30 1 invented
      20 1:4 free 0x20
      30 1:5 free 0x30

      """
  })
}

test "a clock that steps back is a doubt, and its log keeps its order" with scenarios {
  with_logs("10 alloc 1 1\n5 free 1", "", () => {
    result = run_command("a b")
    expect result.stdout == "{header}10 1:1 alloc 0x1 1\n10 1:2 free 0x1\n"
    expect result.stderr.starts_with(
      "a:2: backdated: free 0x1 is stamped before an event above it\n"
    )
  })
}

test "each event that gets another time than its stamp is a doubt" with scenarios {
  with_logs(
    "10 alloc 1 1\n5 free 1\n6 alloc 1 1",
    "20 alloc 2 1\n9000 free 2\n30 alloc 2 1",
    () => {
      result = run_command("a b")
      expect result.stdout.contains("\n10 1:3 alloc") and result.stdout.contains("\n30 2:2 free")
      expect result.stderr.contains("\na:3: backdated: ")
      expect result.stderr.contains("\nb:2: postdated: ")
    },
  )
}

test "bad input is refused, and leaves the outputs as they were" with scenarios {
  with_logs("1 free 1\n2 alloc 1\n", "", () => {
    write_file("trace", "old")
    expect run_command("a b -o trace -d doubts{each("", " --far-gaps")}") == CommandResult {
      exit_code: 2,
      stderr: "heapmend: a:2: expected a size in bytes after the address\n",
    }

    expect read_file("trace") == "old" and read_file("doubts") is none
    expect run_command(each("x", "x --far-gaps"))
      == CommandResult { exit_code: 2, stderr: "heapmend: \"x\": no such file or folder\n" }
    expect run_command(each("", "b --window 0")).exit_code == 2
  })
}

test "a last line that was cut short is skipped, and is a doubt" with scenarios {
  a = "100 alloc 0x1000 64\n120 alloc 0x2000 32\n140 fr"
  with_logs(a, "110 free 0x1000\n130 free 0x2000\n150 alloc 0x", () => {
    expect run_command("a b") == CommandResult {
      stdout: """
        {header}100 1:1 alloc 0x1000 64
        110 2:1 free 0x1000
        120 1:2 alloc 0x2000 32
        130 2:2 free 0x2000

        """,
      stderr: """
        a:3: unfinished: the last line is cut short, and was skipped
        b:3: unfinished: the last line is cut short, and was skipped
        heapmend: 4 kept (0 moved), 0 invented, 0 left out

        """,
    }
  })
}

test "a last line that may have been cut short is used as it stands, and is a doubt"
    with scenarios {
  with_logs("10 alloc 0x1000 64\n20 alloc 0x3000 12", "", () => {
    expect run_command("a b") == CommandResult {
      stdout: "{header}10 1:1 alloc 0x1000 64\n20 1:2 alloc 0x3000 12\n",
      stderr: """
        a:2: unfinished: the last line may be cut short, and was read as it stands
        heapmend: 2 kept (0 moved), 0 invented, 0 left out

        """,
    }
  })
}

test "a line that was cut short admits no gap" with scenarios {
  with_logs("10 alloc 0x10 8\n{each("20 alloc 0x20", "ga")}", "30 free 0x20\n", () => {
    result = run_command("a b")
    expect result.exit_code == 1 and result.stdout == "{header}10 1:1 alloc 0x10 8\n"
    expect result.stderr.ends_with("heapmend: 1 kept (0 moved), 0 invented, 1 left out\n")
  })
}

test "a last line that nothing could finish is refused" with scenarios {
  with_logs("10 alloc 0x10 8\n20 malloc", "", () => {
    expect run_command("a -o trace") == CommandResult {
      exit_code: 2,
      stderr: "heapmend: a:2: expected \"alloc\" or \"free\" after the time\n",
    }
  })
}

test "no file can be named twice" with scenarios {
  with_logs("", "", () => {
    result =
      run_command(each("a a", "a -o ./a", "a b -d b", "a -o new -d new", "a -o new -d ./new"))
    expect result.exit_code == 2 and result.stderr.ends_with(" is named twice\n")
  })
}

test "output that can't be written has its own exit code" with scenarios {
  with_logs("", "", () => { expect run_command("a -o missing/trace").exit_code == 3 })
}

// Runs the command on these logs, and returns its exit code and its summary.
fn outcome(logs: [Text]) -> (Int, Text) {
  names = List.filled_by(logs.size, thread => "t{thread + 1}")
  var result = CommandResult {}
  scenarios.run(main, autostart: false, () => {
    for thread, log in logs { write_file("./{names[thread]}", log) }
    result = run_command("{names.join(" ")} -o trace -d doubts")
  })

  (result.exit_code, result.stderr)
}

fn expect_left_out(logs: [Text], count: Int) {
  (exit_code, summary) = outcome(logs)
  expect summary.starts_with("heapmend: {logs.sum(log => log.count("\n")) - count} kept")
  expect summary.ends_with(" 0 invented, {count} left out\n") and exit_code == min(count, 1)
}

// 41 events that take turns at one address, 10 apart.
fn reusing(start: Int, calls: [Str; 2]) -> Text {
  List.filled_by(41, index => "{start + 10 * index} {calls[index % 2]}\n").join("")
}

fn giver() -> Text { reusing(5000, ["alloc 0x10 8", "free 0x10"]) }

fn taker() -> Text { reusing(100, ["free 0x10", "alloc 0x10 8"]) }

test "a block that both threads reuse is handed to one whose clock is behind" with scenarios {
  expect_left_out(if each(true, false) { [taker(), giver()] } else { [giver(), taker()] }, 0)
}

test "skew doesn't hide a double free, or add to it" with scenarios {
  expect_left_out([taker() + "600 alloc 0x40 8\n610 free 0x40\n620 free 0x40\n", giver()], 1)
}

// Each file has the logs of one run, with a blank line between them.
const skewed_runs = embed "../test/skewed/"

test "pieces of a server's skewed logs lose nothing" with scenarios {
  (_, run) = skewed_runs[each(0..4)]
  expect_left_out(run.utf8_lossy().split_text("\n\n").map(log => "{log.trim()}\n"), 0)
}

test "a gap line where nothing was lost changes nothing" with scenarios {
  expect outcome([taker() + each("gap 1\n", "gap\n"), giver()])
    == (0, "heapmend: 82 kept (0 moved), 0 invented, 0 left out\n")
}

fn lossy_giver() -> Text { giver().replace("5080 alloc 0x10 8", "gap 1") }

test "a block is handed to a thread whose clock is behind by one that lost an event"
    with scenarios {
  expect outcome([taker(), lossy_giver()])
    == (0, "heapmend: 81 kept (0 moved), 1 invented, 0 left out\n")
}

test "skew and a gap don't hide a double free, or add to it" with scenarios {
  expect outcome([taker() + "600 alloc 0x40 8\n610 free 0x40\n620 free 0x40\n", lossy_giver()])
    == (1, "heapmend: 83 kept (0 moved), 1 invented, 1 left out\n")
}

test "a true clock isn't corrected at the cost of an event" with scenarios {
  expect outcome([
    "1452 alloc 1 1\n1630 alloc 2 1\n",
    "gap 1\n1259 alloc 1 1\n1306 free 1\ngap 1\n2078 alloc 2 1\n2101 free 1\n",
  ]) == (0, "heapmend: 6 kept (0 moved), 1 invented, 0 left out\n")
}

test "with --true-clocks, logs that are longer than the window keep their stamps" with scenarios {
  a = """
    110 alloc 0x10 16
    120 free 0x20
    140 free 0x20
    160 free 0x10
    170 free 0x20
    190 alloc 0x10 16

    """
  b = """
    gap 1
    130 alloc 0x20 16
    150 alloc 0x20 16
    180 alloc 0x20 16
    200 free 0x10
    210 free 0x20

    """
  with_logs(a, b, () => {
    expect run_command("a b --window 8 --true-clocks -d doubts") == CommandResult {
      stdout: """
        {header}110 1:1 alloc 0x10 16
        120 2:1 alloc 0x20 1 invented
        120 1:2 free 0x20
        130 2:2 alloc 0x20 16
        140 1:3 free 0x20
        150 2:3 alloc 0x20 16
        160 1:4 free 0x10
        170 1:5 free 0x20
        180 2:4 alloc 0x20 16
        190 1:6 alloc 0x10 16
        200 2:5 free 0x10
        210 2:6 free 0x20

        """,
      stderr: "heapmend: 11 kept (0 moved), 1 invented, 0 left out\n",
    }
  })
}

test "with --true-clocks, a single event is still moved, and listed" with scenarios {
  with_logs("100 alloc 0x10 8\n200 free 0x20\n300 free 0x10\n", "201 alloc 0x20 8\n", () => {
    expect run_command("--true-clocks a b -o trace") == CommandResult {
      stderr: """
        b:1: moved: alloc 0x20 8 is not where its clock puts it
        heapmend: 4 kept (1 moved), 0 invented, 0 left out

        """,
    }
  })
}

test "with --true-clocks, a tie is settled and a double free is listed" with scenarios {
  b = "100 alloc 0x10 8\n120 free 0x20\n130 free 0x20\n"
  with_logs("100 free 0x10\n110 alloc 0x20 8\n", b, () => {
    expect run_command("--true-clocks a b") == CommandResult {
      exit_code: 1,
      stdout: """
        {header}100 2:1 alloc 0x10 8
        100 1:1 free 0x10
        110 1:2 alloc 0x20 8
        120 2:2 free 0x20

        """,
      stderr: """
        b:3: contradiction: free 0x20 was already freed by b:2
        heapmend: 4 kept (0 moved), 0 invented, 1 left out

        """,
    }
  })
}

const tied_run: [u8] = embed "../test/tied/five_threads.logs"

test "hundreds of events with one stamp are all kept, if no memory is used twice" with scenarios {
  expect outcome(tied_run.utf8_lossy().split_text("\n\n").map(log => "{log.trim()}\n"))
    == (0, "heapmend: 876 kept (0 moved), 0 invented, 0 left out\n")
}

test "a double free among ties is listed at the second free" with scenarios {
  with_logs("5 free 0x10\n5 free 0x10\n", "5 alloc 0x10 16\n", () => {
    expect run_command("a b{each("", " --true-clocks")}") == CommandResult {
      exit_code: 1,
      stdout: "{header}5 2:1 alloc 0x10 16\n5 1:1 free 0x10\n",
      stderr: """
        a:2: contradiction: free 0x10 was already freed by a:1
        heapmend: 2 kept (0 moved), 0 invented, 1 left out

        """,
    }
  })
}

test "at a tie, a log that's only a gap costs no event" with scenarios {
  with_logs("5 free 0x20\n5 alloc 0x20 16\n", "5 alloc 0x10 16\n5 alloc 0x20 16\n", () => {
    write_file("c", "gap 1\n")
    expect run_command("a b c") == CommandResult {
      stdout: """
        {header}# thread 3 c
        5 2:1 alloc 0x10 16
        5 2:2 alloc 0x20 16
        5 1:1 free 0x20
        5 1:2 alloc 0x20 16

        """,
      stderr: "heapmend: 4 kept (0 moved), 0 invented, 0 left out\n",
    }
  })
}

test "at a tie, a gap at the top of a log costs no event" with scenarios {
  with_logs("gap 1\n5 free 0x20\n5 alloc 0x20 16\n", "5 alloc 0x10 16\n5 alloc 0x20 16\n", () => {
    expect run_command("a b --true-clocks") == CommandResult {
      stdout: """
        {header}5 2:1 alloc 0x10 16
        5 2:2 alloc 0x20 16
        5 1:2 free 0x20
        5 1:3 alloc 0x20 16

        """,
      stderr: "heapmend: 4 kept (0 moved), 0 invented, 0 left out\n",
    }
  })
}

test "at a tie, one lost event costs no good one, whichever log is named first" with scenarios {
  a = "3 alloc 0x10 8\n9 free 0x10\ngap 1\n"
  with_logs(a, "7 free 0x10\n9 alloc 0x10 8\n18 free 0x10\n", () => {
    (first, second) = each(("a", "b"), ("b", "a"))
    (x, y) = if first == "a" { (1, 2) } else { (2, 1) }
    expect run_command("{first} {second}{each("", " --true-clocks")}") == CommandResult {
      stdout: """
        # thread 1 {first}
        # thread 2 {second}
        3 {x}:1 alloc 0x10 8
        7 {y}:1 free 0x10
        9 {y}:2 alloc 0x10 8
        9 {x}:2 free 0x10
        18 {x}:3 alloc 0x10 1 invented
        18 {y}:3 free 0x10

        """,
      stderr: """
        a:3: invented: alloc 0x10 1 is needed before b:3, and its true size is unknown
        heapmend: 5 kept (0 moved), 1 invented, 0 left out

        """,
    }
  })
}

// Twelve events from time 100 on, which take any gap before them out of a small window.
fn churn() -> Text {
  List.filled_by(6, at => "{100 + 20 * at} alloc 0x9000 8\n{110 + 20 * at} free 0x9000\n").join("")
}

// The same in a trace, if they're the first log's from `line` on.
fn churned(line: Int) -> Text {
  List
    .filled_by(12, at => {
      call = if at % 2 == 0 { "alloc 0x9000 8" } else { "free 0x9000" }
      "{100 + 10 * at} 1:{line + at} {call}\n"
    })
    .join("")
}

// Runs the command on logs that are named t1, t2 and so on. The trace is returned with no header.
fn with_far_gaps(logs: [Text], options: Str = "") -> CommandResult {
  names = List.filled_by(logs.size, thread => "t{thread + 1}")
  var result = CommandResult {}
  scenarios.run(main, autostart: false, () => {
    for thread, log in logs { write_file("./{names[thread]}", log) }
    result = run_command("{names.join(" ")} --far-gaps --window 2 {options}".trim())
  })

  heading = List.filled_by(logs.size, thread => "# thread {thread + 1} {names[thread]}\n").join("")
  expect result.stdout.starts_with(heading)
  CommandResult { ..result, stdout: copy result.stdout.trim_prefix(heading) }
}

test "with --far-gaps, a late start explains frees long after it" with scenarios {
  expect with_far_gaps(["gap\n{churn()}300 free 0x100\n310 free 0x200\n"]) == CommandResult {
    stdout: """
      100 1:1 alloc 0x100 1 invented
      100 1:1 alloc 0x200 1 invented
      {churned(2)}300 1:14 free 0x100
      310 1:15 free 0x200

      """,
    stderr: """
      t1:1: invented: alloc 0x100 1 is needed before t1:14, and its true size is unknown
      t1:1: invented: alloc 0x200 1 is needed before t1:15, and its true size is unknown
      heapmend: 14 kept (0 moved), 2 invented, 0 left out

      """,
  }
}

test "a far gap supplies a lost free" with scenarios {
  first = "10 alloc 0x100 64\n{churn()}300 alloc 0x120 16\n310 free 0x120\n"
  result = with_far_gaps([first, "20 alloc 0x500 8\ngap 1\n30 free 0x500\n"], "--true-clocks")
  expect result.exit_code == 0
  expect result.stderr.ends_with(" 17 kept (0 moved), 1 invented, 0 left out\n")
  expect result.stdout == """
    10 1:1 alloc 0x100 64
    20 2:1 alloc 0x500 8
    30 2:2 free 0x100 invented
    30 2:3 free 0x500
    {churned(2)}300 1:14 alloc 0x120 16
    310 1:15 free 0x120

    """
}

test "a far gap supplies both a lost free and a lost allocation" with scenarios {
  result = with_far_gaps(["10 alloc 0x100 64\ngap 2\n{churn()}300 free 0x120\n"])
  expect result.exit_code == 0
  expect result.stderr.ends_with(" 14 kept (0 moved), 2 invented, 0 left out\n")
  expect result.stdout == """
    10 1:1 alloc 0x100 64
    100 1:2 free 0x100 invented
    100 1:2 alloc 0x120 1 invented
    {churned(3)}300 1:15 free 0x120

    """
}

test "near and far inventions share a gap's count" with scenarios {
  result = with_far_gaps(["gap 2\n10 free 0x100\n{churn()}300 free 0x200\n310 free 0x300\n"])
  expect result.exit_code == 1 and result.stderr.contains("t1:16: contradiction: free 0x300")
  expect result.stdout == """
    10 1:1 alloc 0x100 1 invented
    10 1:1 alloc 0x200 1 invented
    10 1:2 free 0x100
    {churned(3)}300 1:15 free 0x200

    """
}

test "with --far-gaps, a double free names the first free however far back it is" with scenarios {
  result = with_far_gaps(["gap\n10 alloc 0x100 16\n20 free 0x100\n{churn()}300 free 0x100\n"])
  expect result.exit_code == 1
  expect result.stderr.starts_with("t1:16: contradiction: free 0x100 was already freed by t1:3\n")
  expect result.stdout == "10 1:2 alloc 0x100 16\n20 1:3 free 0x100\n{churned(4)}"
}

test "a far gap doesn't explain a free of memory that any block has used since" with scenarios {
  result = with_far_gaps([
    "gap\n10 alloc 0x100 16\n20 free 0x100\n{churn()}300 free 0x10f\n310 free 0x110\n",
  ])

  expect result.exit_code == 1 and result.stderr.contains("t1:16: contradiction: free 0x10f")
  expect result.stdout == """
    10 1:1 alloc 0x110 1 invented
    10 1:2 alloc 0x100 16
    20 1:3 free 0x100
    {churned(4)}310 1:17 free 0x110

    """
}

test "a thread's own far gap is tried before another thread's near one" with scenarios {
  first = "gap 1\n{churn()}300 free 0x100\n310 free 0x200\n"
  result = with_far_gaps([first, "280 alloc 0x500 8\ngap 1\n290 free 0x500\n"], "--true-clocks")
  expect result.exit_code == 0
  expect result.stderr.ends_with(" 16 kept (0 moved), 2 invented, 0 left out\n")
  expect result.stdout == """
    100 1:1 alloc 0x100 1 invented
    {churned(2)}280 2:1 alloc 0x500 8
    290 2:2 alloc 0x200 1 invented
    290 2:3 free 0x500
    300 1:14 free 0x100
    310 1:15 free 0x200

    """
}

test "with --far-gaps, an unfinished line is still one doubt" with scenarios {
  expect with_far_gaps(["gap\n{churn()}300 free 0x100\n310 fr"]).stderr == """
    t1:1: invented: alloc 0x100 1 is needed before t1:14, and its true size is unknown
    t1:15: unfinished: the last line is cut short, and was skipped
    heapmend: 13 kept (0 moved), 1 invented, 0 left out

    """
}

const warm_a = "10 alloc 0x100 16\n30 free 0x200\n110 alloc 0x100 32\n130 free 0x300\n"
const warm_b = """
  # worker
  20 alloc 0x200 8
  25 free 0x100
  27 alloc 0x400 8
  28 free 0x400
  120 alloc 0x300 8
  140 free 0x100

  """

test "--from skips the events before its time, and keeps one that's at it" with scenarios {
  with_logs(warm_a, warm_b, () => {
    expect run_command("a b {each("--from 100", "--true-clocks --from 110")}") == CommandResult {
      stdout: """
        {header}110 1:3 alloc 0x100 32
        120 2:6 alloc 0x300 8
        130 1:4 free 0x300
        140 2:7 free 0x100

        """,
      stderr: """
        a:2: skipped: 2 up to this line
        b:5: skipped: 4 up to this line
        heapmend: 10 kept (0 moved), 0 invented, 0 left out

        """,
    }
  })
}

test "--from changes nothing if the trace begins at its time or later" with scenarios {
  with_logs(warm_a, warm_b, () => {
    time = each("10", "+10", "0", "-5", "-{"9".repeat(50)}")
    expect run_command("a b --from {time}") == run_command("a b")
  })
}

test "--from may be after the trace's end" with scenarios {
  with_logs(warm_a, warm_b, () => {
    expect run_command("a b --from {each("141", "9".repeat(50))}") == CommandResult {
      stdout: header,
      stderr: """
        a:4: skipped: 4 up to this line
        b:7: skipped: 6 up to this line
        heapmend: 10 kept (0 moved), 0 invented, 0 left out

        """,
    }
  })
}

test "--from takes only a whole number" with scenarios {
  with_logs(warm_a, warm_b, () => {
    time = each("1.5", "", "-", "x", "1e3", "0x10", "10s", "{"9".repeat(50)}.5")
    result = run_command("a b --from={time}")
    expect result.exit_code == 2 and result.stdout == "" and result.stderr.contains("--from")
  })
}

test "--from is compared with corrected times" with scenarios {
  a = List.filled_by(4, at => "{1000 + 100 * at} alloc 0x1000 64\n").join("")
  b = List.filled_by(4, at => "{50 + 100 * at} free 0x1000\n").join("")
  with_logs(a, b, () => {
    expect run_command("a b --from 1200") == CommandResult {
      stdout: """
        {header}1200 1:3 alloc 0x1000 64
        1250 2:3 free 0x1000
        1300 1:4 alloc 0x1000 64
        1350 2:4 free 0x1000

        """,
      stderr: """
        b:1: clock: add 1000 to the times from here on
        a:2: skipped: 2 up to this line
        b:2: skipped: 2 up to this line
        heapmend: 8 kept (0 moved), 0 invented, 0 left out

        """,
    }
  })
}

test "--from may be among negative times" with scenarios {
  b = "1000 alloc 2 1\n1010 free 2\n1020 alloc 2 1\n2000 alloc 1 1\n2020 alloc 1 1\n"
  with_logs("10 free 1\n30 free 1\n", b, () => {
    expect run_command("a b --from -985").stdout == """
      {header}-980 2:3 alloc 0x2 1
      0 2:4 alloc 0x1 1
      10 1:1 free 0x1
      20 2:5 alloc 0x1 1
      30 1:2 free 0x1

      """
  })
}

test "a bug in the warm-up is still a bug" with scenarios {
  a = "10 alloc 0x100 16\n20 free 0x100\n30 free 0x100\n110 alloc 0x200 8\n120 free 0x200\n"
  with_logs(a, "", () => {
    expect run_command("a --from 100") == CommandResult {
      exit_code: 1,
      stdout: "# thread 1 a\n110 1:4 alloc 0x200 8\n120 1:5 free 0x200\n",
      stderr: """
        a:3: contradiction: free 0x100 was already freed by a:2
        a:2: skipped: 2 up to this line
        heapmend: 4 kept (0 moved), 0 invented, 1 left out

        """,
    }
  })
}

test "--from works with --far-gaps" with scenarios {
  a = "gap 1\n10 free 0x100\n20 alloc 0x300 8\n30 free 0x300\n110 alloc 0x200 8\ngap 1\n120 alloc 0x200 8\n"
  with_logs(a, "", () => {
    expect run_command("a --far-gaps --from 100") == CommandResult {
      stdout: """
        # thread 1 a
        110 1:5 alloc 0x200 8
        120 1:6 free 0x200 invented
        120 1:7 alloc 0x200 8

        """,
      stderr: """
        a:1: invented: alloc 0x100 1 is needed before a:2, and its true size is unknown
        a:6: invented: free 0x200 is needed before a:7
        a:4: skipped: 3 up to this line
        heapmend: 5 kept (0 moved), 2 invented, 0 left out

        """,
    }
  })
}

test "blocks that are freed after the warm-up keep their allocations, in order and as marked"
    with scenarios {
  a = "10 alloc 0x900 8\n20 alloc 0x300 8\n40 alloc 0x100 8\n50 free 0x900\n110 free 0x100\n"
  with_logs(a, "gap 1\n30 alloc 0x200 8\n120 free 0x300\n130 free 0x200\n140 free 0x500\n", () => {
    expect run_command("a b --true-clocks --from 100").stdout == """
      {header}20 1:2 alloc 0x300 8
      30 2:1 alloc 0x500 1 invented
      30 2:2 alloc 0x200 8
      40 1:3 alloc 0x100 8
      110 1:5 free 0x100
      120 2:3 free 0x300
      130 2:4 free 0x200
      140 2:5 free 0x500

      """
  })
}

test "an allocation that's kept isn't counted as skipped, or named as the last" with scenarios {
  a = "10 alloc 1 1\n20 alloc 2 1\n30 free 2\n40 alloc 3 1\n110 free 1\n120 free 3\n130 free 4\n"
  with_logs(a, "15 alloc 4 1\n", () => {
    expect run_command("a b --from 100").stderr == """
      a:3: skipped: 2 up to this line
      heapmend: 8 kept (0 moved), 0 invented, 0 left out

      """
  })
}

test "a block that's never freed is skipped, unless the logs go on for longer than the window"
    with scenarios {
  with_logs("10 alloc 1 1\n20 free 1\n30 alloc 1 1\n{churn()}", "", () => {
    expect run_command("a b --from 100 --window {each(12, 1000)}") == CommandResult {
      stdout: header + churned(4),
      stderr: "a:3: skipped: 3 up to this line\nheapmend: 15 kept (0 moved), 0 invented, 0 left out\n",
    }

    expect run_command("a b --from 100 --window 2") == CommandResult {
      stdout: "{header}30 1:3 alloc 0x1 1\n{churned(4)}",
      stderr: "a:2: skipped: 2 up to this line\nheapmend: 15 kept (0 moved), 0 invented, 0 left out\n",
    }
  })
}

test "a block keeps its allocation for an invented free, and not for one that's left out"
    with scenarios {
  with_logs("10 alloc 1 1\n20 alloc 16 8\n100 free 20\ngap 1\n110 alloc 1 1\n", "", () => {
    expect run_command("a b --from 100").stdout
      == "{header}10 1:1 alloc 0x1 1\n110 1:4 free 0x1 invented\n110 1:5 alloc 0x1 1\n"
  })
}

test "skipped events are listed in the order of the logs, before unfinished lines" with scenarios {
  with_logs("30 alloc 1 1\n40 fr", "10 alloc 2 1\n20 free 2\n50 free 9", () => {
    expect run_command("a b --from 45 --window {each(1, 1000)}") == CommandResult {
      exit_code: 1,
      stdout: header,
      stderr: """
        b:3: contradiction: free 0x9 has no live block
        a:1: skipped: 1 up to this line
        b:2: skipped: 2 up to this line
        a:2: unfinished: the last line is cut short, and was skipped
        b:3: unfinished: the last line may be cut short, and was read as it stands
        heapmend: 3 kept (0 moved), 0 invented, 1 left out

        """,
    }
  })
}

const lossy_runs = embed "../test/lossy/"

test "pieces of a server's skewed logs with gaps lose nothing more" with scenarios {
  (_, run) = lossy_runs[each(0..4)]
  text = run.utf8_lossy()
  (exit_code, summary) = outcome(text.split_text("\n\n").map(log => "{log.trim()}\n"))
  events = text.count(" alloc ") + text.count(" free ")
  expect exit_code == 0 and summary.starts_with("heapmend: {events} kept")
}

test "after many frees were tried in vain, one that needs many is left out only for a while"
    with scenarios {
  set_time_limit(120s)

  // Each large block reserves all of the gap's room, and is then one free short.
  var calls = List.filled_by(1030, at => "alloc {2 * at} 1") + ["gap 1029"]
  calls += List.filled(1030, "alloc 0 2060")
  for _ in 0..500 { calls += ["alloc 9000 1", "free 9000"] }
  calls.push("alloc 0 40")
  lines = List.filled_by(calls.size, at => {
    if calls[at].starts_with("gap") { "{calls[at]}\n" } else { "{at} {calls[at]}\n" }
  })

  expect outcome([lines.join("")])
    == (1, "heapmend: 2031 kept (0 moved), 20 invented, 1030 left out\n")
}

const log_names: List<Text> = ["a", "b", "c"]

// What the plain version writes for some logs, up to any line that it can't read.
fn plain_output(logs: [Text], window: Size, has_far_gaps: Bool = false) -> (Text, Text) {
  var trace = List<u8>(), doubts = List<u8>(), whole = logs.map(log => some(copy log.bytes))
  _ = plain.run(
    log_names,
    window,
    thread => whole[thread].take(),
    (more_trace, more_doubts) => {
      trace.extend(more_trace)
      doubts.extend(more_doubts)
    },
    has_far_gaps: has_far_gaps,
  ) catch _ {
    none
  }

  (trace.utf8_lossy(), doubts.utf8_lossy())
}

// These are long enough that every stage has work at once, and that each queue fills.
fn busy_logs() -> List<Text> {
  server = Server { threads: 3, turn: 500, events: 50_000, skew: 20_000, slots: 100 }
  lose(server.run(1).logs, 5, 20, 1).logs
}

test "the stages give the plain version's output, in whatever order they run" with scenarios {
  set_time_limit(120s)
  logs = busy_logs()
  (trace, doubts) = plain_output(logs, 4096)
  scenarios.run(main, autostart: false, () => {
    for thread, log in logs { write_file("./{log_names[thread]}", log) }
    result = simulate(only: [], () => run_command("a b c --window 4096 -d doubts"))
    expect result.stdout == trace and read_file("doubts") == doubts
  })
}

test "short logs give the same output, in every order of the stages" with scenarios {
  logs: List<Text> = ["1 alloc 1 8\ngap\n5 alloc 1 8\n", "3 free 2\n7 free 1\n", "2 alloc 2 0\n"]
  (trace, doubts) = plain_output(logs, 2)
  scenarios.run(main, autostart: false, () => {
    for thread, log in logs { write_file("./{log_names[thread]}", log) }
    result = simulate(only: [], () => run_command("a b c --window 2 -d doubts"))
    expect result.stdout == trace and read_file("doubts") == doubts
  })
}

test "a bad line stops every stage, after what was mended before it" with scenarios {
  set_time_limit(120s)
  var logs = busy_logs()
  line = logs[1].count("\n") + 1
  logs[1].add("oops\n")
  (trace, _) = plain_output(logs, 4096)
  scenarios.run(main, autostart: false, () => {
    for thread, log in logs { write_file("./{log_names[thread]}", log) }
    result = simulate(only: [], () => run_command("a b c --window 4096 -d doubts"))
    expect result.exit_code == 2 and result.stderr.starts_with("heapmend: b:{line}: ")
    expect result.stdout == trace and read_file("doubts") is none
  })
}

// The stages as main runs them, but passing on a few rows at a time. Its one option is --far-gaps.
fn main_in_small_steps() -> u8 {
  logs: List<Path> = ["a", "b", "c"]
  job = Job {
    names: log_names,
    logs,
    out: :stdout,
    doubts: :named("doubts"),
    window_size: 48,
    has_far_gaps: not Env.args().is_empty(),
    least_rows_passed: 8,
  }

  _ = pipeline.run(job) catch failure {
    return if failure is :bad_input(_) { 2 } else { 3 }
  }

  0
}

fn option_for(has_far_gaps: Bool) -> Str {
  if has_far_gaps { "--far-gaps" } else { "" }
}

// Each has several chunks, and together they have dozens of batches.
fn logs_for_small_steps() -> List<Text> {
  server = Server { threads: 3, turn: 20, events: 600, skew: 100, slots: 8 }
  lose(server.run(1).logs, 3, 4, 1).logs.map(log => log.replace("\n", " # {"-".repeat(50)}\n"))
}

test "with every queue full, each order of the stages gives the plain output" with scenarios {
  set_time_limit(120s)
  var logs = logs_for_small_steps()
  has_bad_line = each(false, true)
  if has_bad_line { logs[1].add("oops\n") }
  has_far_gaps = each(false, true)
  (trace, doubts) = plain_output(logs, 48, has_far_gaps)
  scenarios.run(main_in_small_steps, autostart: false, () => {
    for thread, log in logs { write_file("./{log_names[thread]}", log) }
    result = simulate(only: [], () => run_command(option_for(has_far_gaps)))
    expect result.stdout == trace and result.exit_code == if has_bad_line { 2 } else { 0 }
    expect read_file("doubts") == if has_bad_line { none } else { some(doubts) }
  })
}

test "a fault in the middle of a run stops every stage, and is never called a success"
    with scenarios {
  set_time_limit(120s)
  logs = logs_for_small_steps()
  (trace, doubts) = plain_output(logs, 48)
  scenarios.run(main_in_small_steps, autostart: false, () => {
    for thread, log in logs { write_file("./{log_names[thread]}", log) }
    result = simulate(() => run_command(""))
    expect trace.starts_with(result.stdout)
    expect read_file("doubts") is none or read_file("doubts") == doubts
    expect result.exit_code != 0 or (result.stdout == trace and read_file("doubts") == doubts)
  })
}

test "a fault leaves the trace whole or as it was, and the exit code says which" with scenarios {
  with_logs("10 alloc 1 8\n30 alloc 1 8\n", "20 free 1\n", () => {
    write_file("trace", "old")
    result = simulate(() => run_command("a b -o trace"))
    whole = "{header}10 1:1 alloc 0x1 8\n20 2:1 free 0x1\n30 1:2 alloc 0x1 8\n"
    expect read_file("trace") == whole or (result.exit_code != 0 and read_file("trace") == "old")
  })
}

test "a signal at any moment leaves each output whole or as it was, and no other file"
    with scenarios {
  set_time_limit(120s)
  logs = logs_for_small_steps()
  (trace, doubts) = plain_output(logs, 48)
  scenarios.run(main, autostart: false, () => {
    for thread, log in logs { write_file("./{log_names[thread]}", log) }
    write_file("trace", "old")
    signal = each(SignalKind.int, :term, :hup)
    exit_code = simulate(only: [], () => {
      run = start_command("a b c --window 48 -o trace -d doubts")
      _ = tasks.sleep(100us * Sim.below(300))
      run.signal(signal)
      run.wait_for_exit(5s)
    })

    is_whole = read_file("trace") == trace and read_file("doubts") == doubts
    expect exit_code == 128 + signal.number or (exit_code == 0 and is_whole)
    expect is_whole or read_file("trace") == "old"
    expect read_file("doubts") is none or read_file("doubts") == doubts
    files = main_host().edit_disk(disk => disk.files.keys())
    expect files.all(path => ["a", "b", "c", "trace", "doubts"].has(path.trim_prefix("./")))
  })
}

// The first log's gap has to explain its last line.
fn logs_with_far_gap() -> List<Text> {
  var logs = logs_for_small_steps()
  logs[0] = "gap\n{logs[0]}900000 free 0x200\n"
  logs
}

test "with --far-gaps, a fault in either pass is never called a success" with scenarios {
  set_time_limit(120s)
  logs = logs_with_far_gap()
  (trace, doubts) = plain_output(logs, 48, has_far_gaps: true)
  scenarios.run(main_in_small_steps, autostart: false, () => {
    for thread, log in logs { write_file("./{log_names[thread]}", log) }
    result = simulate(() => run_command("--far-gaps"))
    expect trace.starts_with(result.stdout)
    expect read_file("doubts") is none or read_file("doubts") == doubts
    expect result.exit_code != 0 or (result.stdout == trace and read_file("doubts") == doubts)
  })
}

test "with --far-gaps, a log that changes at any moment gives one version's trace, or stops the run"
    with scenarios {
  log = "gap\n{churn()}300 free 0x200\n"
  changed = log.replace("free 0x9000", each("free 0x9001", "free 0x0200"))
  traces = [log, changed].map(text => plain_output([text, "", ""], 2, has_far_gaps: true).0)
  var stops = 0
  for operation in 1..=80 {
    scenarios.run(main, autostart: false, files: [("a", log.bytes), ("b", []), ("c", [])], () => {
      (result, change) = sim.pause_at_file_operation(
        operation,
        1m,
        () => run_command("a b c --window 2 --far-gaps -o trace"),
        _ => main_host().edit_disk(disk => { disk.files["a"] = copy changed.bytes }),
      )

      if operation == 80 { expect change is none }  // So no operation was left out.
      if read_file("trace") is some(trace) {
        expect traces.has(trace) and result.exit_code == Int(trace == traces[1])
      } else {
        expect result.exit_code == 2
        expect result.stderr.ends_with("heapmend: \"a\": it has changed since it was read\n")
        stops += 1
      }
    })
  }

  expect stops > 0
}
