// The text of the trace, as README.md gives it. Only claims use this.
import ./digits { hex }
import ./event { Action }
import ./history { Entry, Status }

pub spec fn lines_of(entries: [Entry]) -> [u8] { entries.flat_map(entry => line_of(entry)) }

pub spec fn line_of(entry: Entry) -> [u8] {
  signed_decimal(entry.time)
    + label_of(entry.source.thread)
    + decimal(entry.source.line)
    + " ".bytes
    + words_of(entry.action)
    + mark_of(entry.status)
    + "\n".bytes
}

pub spec fn label_of(thread: Size) -> [u8] { " ".bytes + decimal(thread + 1) + ":".bytes }

pub spec fn words_of(action: Action) -> [u8] {
  match action {
    :alloc(block) => "alloc 0x".bytes + hex(block.address) + " ".bytes + decimal(block.size)
    :free(address) => "free 0x".bytes + hex(address)
    :gap(_) => "gap".bytes
  }
}

pub spec fn mark_of(status: Status) -> [u8] {
  match status {
    :invented(_) => " invented".bytes
    :moved => " moved".bytes
    :recorded | :left_out(_) => []
  }
}
