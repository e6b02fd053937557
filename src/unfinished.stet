// A last line with no line break, as a service that's killed leaves it.
import ./event { Line }
import ./grammar { meaning }

pub table Fate | message: Str {
  used         | "the last line may be cut short, and was read as it stands"
  skipped      | "the last line is cut short, and was skipped"
}

// If anything can finish a line, one of these can. Zero suits every number that's still to come.
const endings: List<Text> = [
  "ap", "p", " free 0", "ree 0", "ee 0", "e 0", "lloc 0 0", "loc 0 0", "oc 0 0", "c 0 0", " 0 0",
  "0 0", " 0", "0",
]

// This is none for a line that's blank, and for one that has to be refused.
pub fn fate_of(line: [u8]) -> Fate? {
  claim (result == :used) == (meaning(line) is some(read) and read is not :blank)

  // Only the beginning of a line that could be read is skipped.
  claim if result == :skipped {
    meaning(line) is none and any ending in endings { meaning(line + ending.bytes) is not none }
  }

  if try_parse(line) is some(parsed) {
    return if parsed is :blank { none } else { :used }
  }

  for ending in endings {
    if try_parse(line + ending.bytes) is not none { return :skipped }
  }

  none
}

fn try_parse(line: [u8]) -> Line? {
  claim result == meaning(line)

  event.parse(line) catch _ { none }
}
