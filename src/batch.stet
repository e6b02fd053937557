// Entries in the compact form in which they pass between the stages.
//
// A log repeats the same few calls over and over. So a row only has a call's number, and whatever
// follows from the call is worked out once for all of its rows.
import ./event { Action, Block, Extent }
import ./history { Dating, Entry, Source, Status }

pub type Kind = free | alloc | gap | uncounted_gap

pub data Call {
  address: u64 = 0,
  amount: u64 = 0,  // A block's size, or a gap's count.
  kind: Kind,
  dating: Dating = :in_order,
}
  where (amount == 0 or amount - 1 <= u64.max_value() - address)
    and (kind != :gap or amount <= Size.largest())

pub fn Call.of(action: Action) -> Call {
  claim result.action() == action

  match action {
    :alloc(block) => Call { address: block.address, amount: block.size, kind: :alloc }
    :free(address) => Call { address, kind: :free }
    :gap(some(lost)) => Call { amount: u64(lost), kind: :gap }
    :gap(none) => Call { kind: :uncounted_gap }
  }
}

pub fn Call.action(self) -> Action {
  match @kind {
    :alloc => :alloc(Block { address: @address, size: @amount })
    :free => :free(@address)
    :gap | :uncounted_gap => :gap(@lost())
  }
}

pub inline fn Call.is_gap(self) -> Bool { Int(@kind) >= Int(Kind.gap) }

pub inline fn Call.is_alloc(self) -> Bool { @kind == :alloc }

// A gap that says it lost nothing is no gap.
pub fn Call.opens_gap(self) -> Bool { @is_gap() and @lost() != 0 }

pub fn Call.lost(self) -> Size? {
  if @kind == :gap { Size(@amount) } else { none }
}

// The memory that it asks about, which for a free is the first byte.
pub inline fn Call.extent(self) -> Extent {
  Extent { first: @address, last: @address + (@amount - u64(@amount != 0)) }
}

pub data Row { time: Int, line: Size, thread: u32, call: u32 }

pub inline fn Row.source(self) -> Source { Source { thread: @thread, line: @line } }

pub fn Row.entry(self, call: Call, status: Status = :recorded) -> Entry {
  Entry { time: @time, source: @source(), action: call.action(), status, dating: call.dating }
}

pub spec fn call_of(number: Int, calls: [Call]) -> Call {
  calls.get(number) else Call { kind: :gap }
}

// Each row names a call, and none is a gap.
pub spec fn are_events(rows: [Row], calls: [Call]) -> Bool {
  every row in rows { row.call < calls.size and not calls[row.call].is_gap() }
}

pub spec fn entries_of(rows: [Row], calls: [Call]) -> List<Entry> {
  rows.map(row => row.entry(call_of(row.call, calls)))
}

pub data Batch {
  rows: List<Row> = [],
  calls: List<Call> = [],

  // By index, the rows that were moved or left out. The mender adds the gaps and misdated rows
  // too, so that any row that isn't here can be written without a look.
  statuses: Map<Int, Status> = Map(),
  inventions: List<(Int, Entry)> = [],  // In order, each with the index of the row after it.
}
