// Puts gap lines in logs that had none.
import random

pub data Lossy { logs: List<Text>, lost: Int }

// `runs` times, up to `longest` events in a row make way for a gap line with their count.
pub fn lose(logs: [Text], runs: Int, longest: Int, seed: u64) -> Lossy {
  var rng = random.new(seed), lines = lines_of(logs), lost = 0
  for _ in 0..runs {
    (thread, at) = pick_line(lines, edit rng)
    wanted = lines[thread][at..].first_items(rng.between(1, longest))
    count = wanted.size
    if is_near_gap(lines[thread], at, at + count) { continue }
    lines[thread].remove_range(at, at + count)
    lines[thread].insert(at, "gap {count}\n")
    lost += count
  }

  Lossy { logs: lines.map(log => log.join("")), lost }
}

// Adds up to `count` copies of a gap line where nothing was lost, often at a log's top or bottom.
pub fn cry_wolf(logs: [Text], line: Str, count: Int, seed: u64) -> List<Text> {
  var rng = random.new(seed), lines = lines_of(logs)
  for _ in 0..count {
    (thread, inside) = pick_line(lines, edit rng)
    at = [0, inside, inside, lines[thread].size][rng.below(4)]
    if not is_near_gap(lines[thread], at, at) { lines[thread].insert(at, "{line}\n") }
  }

  lines.map(log => log.join(""))
}

fn lines_of(logs: [Text]) -> List<List<Text>> {
  logs.map(log => log.lines().map(line => "{line}\n"))
}

// Every line is as likely as any other.
fn pick_line(lines: [List<Text>], edit rng: random.Rng) -> (Int, Int) {
  var thread = 0, at = rng.below(lines.sum(log => log.size))
  while at >= lines[thread].size {
    at -= lines[thread].size
    thread += 1
  }

  (thread, at)
}

fn is_near_gap(log: [Text], from: Int, to: Int) -> Bool {
  log[max(from - 1, 0)..min(to + 1, log.size)].any(line => line.starts_with("gap"))
}
