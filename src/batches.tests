// A helper for the tests that look at a batch.
import ./batch { Batch }
import ./history { Entry }

pub fn entries_in(batch: Batch) -> List<Entry> {
  var entries = List<Entry>()
  for index in 0..batch.rows.size {
    for (before, invention) in batch.inventions {
      if before == index { entries.push(invention) }
    }

    entries.push(batch.entry(index))
  }

  entries
}
