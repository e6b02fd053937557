// The mended history, as a sequence of entries.
import ./event { Action }

// A line of a log. Threads count from 0, in the order that the logs were named, and lines from 1.
pub data Source { thread: Size, line: Size }

// Why a recorded event can't be replayed. Each source is the other line that's involved.
pub type Contradiction =
  | overlaps(Source)       // It allocates memory that this line's block still has.
  | inside(Source)         // It frees the middle of this line's block.
  | already_freed(Source)  // It frees memory that this line freed.
  | left_out_with(Source)  // It frees this line's block, which was left out.
  | never_allocated

pub type Status =
  | recorded
  | moved  // The heap's logic overruled its corrected clock.
  | invented(needed_by: Source)
  | left_out(Contradiction)

// How an event's stamp stands among its log's. Any but `in_order` may have been changed.
pub type Dating =
  | in_order
  | backdated  // It's earlier than one above it.
  | postdated  // It leaps far past the one below it.

// An invented entry's source is its gap's line.
pub data Entry {
  time: Int,
  source: Source,
  action: Action,
  status: Status,
  dating: Dating = :in_order,
}

pub fn Entry.is_invented(self) -> Bool { @status is :invented(_) }

// A gap has no line in the trace, and nor does an event that was left out.
pub spec fn is_in_trace(entry: Entry) -> Bool {
  entry.status is not :left_out(_) and entry.action is not :gap(_)
}

pub spec fn trace_of(entries: [Entry]) -> List<Entry> {
  entries.filter(entry => is_in_trace(entry))
}

pub spec fn is_contradiction(entry: Entry) -> Bool {
  entry.status is :left_out(_) and entry.action is not :gap(_)
}
