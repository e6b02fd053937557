// Helpers for the tests that look at one window.
import ./feed { Chunk, Feeds }
import ./piece { Piece }
import ./transcript { Scribe, Transcript }
import ./view { View }
import ./window { Window }

// Logs that are handed out a few bytes at a time.
pub type Texts { pieces: List<Deque<Piece>>, pub transcripts: List<Transcript> }

pub fn Texts.new(logs: [Text], chunk_size: Size = 1 << 16, share: Size = 500) -> Texts {
  var feeds = Feeds.new(logs.map(_ => false), share)
  var pieces = List.filled(logs.size, Deque<Piece>()), transcripts = List<Transcript>()
  for thread, log in logs {
    var at = 0, chunk = Chunk {}, scribe = Scribe(thread)
    while not chunk.is_last {
      chunk = feeds.next(thread, 0, (edit into) => {
        bytes = log.bytes[at..].first_items(min(chunk_size, into.size))
        into[..bytes.size].copy_from(bytes)
        at += bytes.size
        bytes.size
      })

      transcripts.push(scribe.transcribe(chunk))
      for piece in chunk.pieces { pieces[thread].push_back(piece) }
    }
  }

  Texts { pieces, transcripts }
}

pub fn Texts.fill(edit self, edit window: Window) {
  window.fill((thread, _) => @pieces[thread].pop_front())
}

pub fn window_of(logs: [Text], size: Size = 100_000, chunk_size: Size = 1 << 16) -> Window {
  var window = Window.new(logs.size, size), texts = Texts(logs, chunk_size)
  texts.fill(edit window)
  window
}

pub fn view_of(window: Window) -> View {
  var view = View {}
  window.show(edit view)
  view
}

// Drops the first rows of the view.
pub fn drop_first(edit window: Window, count: Size) {
  view = view_of(window)
  var excerpt = view.excerpt(copy view.picks[..count])
  excerpt.gap_ids = List.filled_by(count, id => id)
  window.drop(excerpt)
}
