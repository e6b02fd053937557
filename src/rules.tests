// The rules in NOTES.md, checked on the text that goes in and comes out. This shares no code with
// the program.

fn words_of(line: Str) -> List<Str> { line.words().list() }

fn number(word: Str) -> Int {
  parsed = if word.strip_prefix("0x") is some(digits) {
    digits.parse_digits(16)
  } else {
    word.to_int()
  }

  parsed else panic("expected a number")
}

// `words` start at "alloc" or "free".
fn replay(edit owners: Map<Int, Int>, words: [Str]) {
  start = number(words[1])
  if words[0] == "alloc" {
    for byte in start..start + max(number(words[2]), 1) { expect owners.put(byte, start) is none }
  } else {
    expect owners.get(start) == start
    var byte = start
    while owners.get(byte) == start {
      owners.swap_remove(byte)
      byte += 1
    }
  }
}

// By their lines' names, such as "1:7", the time that the doubts say each event has. An event
// that's a doubt itself has none.
fn expected_times(logs: [List<Str>], doubts: Str) -> Map<Text, Int> {
  var offsets = Map<Text, Int>(), doubted = Set<Text>(), times = Map<Text, Int>()
  for doubt in doubts.lines() {
    words = words_of(doubt)
    source = words[0].trim_suffix(":")
    if words[1] == "clock:" { offsets[source] = number(words[3]) } else { _ = doubted.add(source) }
  }

  for thread, log in logs {
    var offset = 0
    for index, line in log {
      source = "{thread + 1}:{index + 1}"
      offset = offsets.get(source) else offset
      if not doubted.has(source) and line.cut(' ').0.to_int() is some(stamp) {
        times[source] = stamp + offset
      }
    }
  }

  times
}

// The logs are named 1, 2 and so on, and have no blank lines, comments or gaps in a row.
pub fn expect_rules_hold(logs: [Text], trace: Str, doubts: Str) {
  lines = logs.map(log => log.lines())
  times = expected_times(lines, doubts)
  var owners = Map<Int, Int>(), uses = Map<Text, Int>(), last_line = List.filled(logs.size, 0)
  var last_time = Int.min_value(), invented = 0
  for row in trace.lines() {
    if row.starts_with("#") { continue }
    words = words_of(row)
    (thread_word, some(line_word)) = words[1].cut(':') else panic("expected THREAD:LINE")
    (thread, line) = (number(thread_word) - 1, number(line_word))
    expect number(words[0]) >= last_time and line >= last_line[thread]
    (last_time, last_line[thread]) = (number(words[0]), line)
    if times.get(words[1]) is some(time) { expect number(words[0]) == time }
    replay(edit owners, words[2..])
    uses.increment(words[1])
    logged = words_of(lines[thread][line - 1])
    expect (logged[0] == "gap") == (words.last() == "invented")
    if logged[0] == "gap" {
      expect logged.size == 1 or uses[words[1]] <= number(logged[1])
      invented += 1
    } else {
      expect words[2] == logged[1]
      for index in 2..logged.size { expect number(words[index + 1]) == number(logged[index]) }
    }
  }

  expect doubts.count(": invented: ") == invented
  for doubt in doubts.lines() {
    if doubt.cut_text(": contradiction: ") is (source, some(_)) { uses.increment(source) }
  }

  for thread, log in lines {
    for index, line in log {
      if not line.starts_with("gap") { expect uses.get("{thread + 1}:{index + 1}") == 1 }
    }
  }
}

fn is_before(row: Str, time: Int) -> Bool {
  not row.starts_with("#") and number(words_of(row)[0]) < time
}

// The rules for `--from`, given what the same run writes without it. No line is unfinished.
pub fn expect_warm_up_skipped(from: Int, trace: Str, doubts: Str, whole: Str, whole_doubts: Str) {
  rows = trace.lines()
  var owners = Map<Int, Int>()
  for row in rows {
    if row.starts_with("#") { continue }
    expect not is_before(row, from) or words_of(row)[2] == "alloc"
    replay(edit owners, words_of(row)[2..])
  }

  // It's the whole trace, less some early rows. By thread, these are the recorded ones' lines.
  var skipped = Map<Int, List<Int>>(), matched = rows.size
  for row in whole.lines().reversed() {
    if rows.get(matched - 1) == row {
      matched -= 1
      continue
    }

    expect is_before(row, from)
    (thread, some(line)) = words_of(row)[1].cut(':') else panic("expected THREAD:LINE")
    if not row.ends_with(" invented") {
      skipped.get_or_insert(number(thread), []).push(number(line))
    }
  }

  added = skipped.keys().sorted().map(thread => {
    "{thread}:{skipped[thread][0]}: skipped: {skipped[thread].size} up to this line\n"
  })

  expect matched == 0 and doubts == whole_doubts + added.join("")
}
