// Helpers for the tests that look at a batch.
import ./audit { Audit }
import ./batch { Batch, Call, Row }
import ./history { Entry }
import ./piece { Tag }
import ./transcript { Passage, Transcript }

pub fn entry_at(batch: Batch, index: Int) -> Entry {
  row = batch.rows[index]
  row.entry(batch.calls[row.call], batch.statuses.get(index) else :recorded)
}

pub fn entries_in(batch: Batch) -> List<Entry> {
  var entries = List<Entry>()
  for index in 0..batch.rows.size {
    for (before, invention) in batch.inventions {
      if before == index { entries.push(invention) }
    }

    entries.push(entry_at(batch, index))
  }

  entries
}

// The entries have to be as they were recorded.
pub fn batch_of(entries: [Entry]) -> Batch {
  var batch = Batch {}
  for index, Entry { time, source, action, .. } in entries {
    batch.rows.push(Row { time, line: source.line, thread: u32(source.thread), call: u32(index) })
    batch.calls.push(Call.of(action))
  }

  batch
}

// An audit of two logs, which have just the entries that weren't invented.
pub fn audit_of(entries: [Entry]) -> Audit {
  var audit = Audit.new(2)
  for thread in 0..2 {
    passages = entries
      .filter(entry => entry.source.thread == thread and not entry.is_invented())
      .map(entry => Passage {
        lines_before: entry.source.line,
        tags: [Tag { line: 0, call: 0 }],
        calls: [Call.of(entry.action)],
      })

    audit.hear(Transcript { thread, passages, is_last: true })
  }

  audit
}
