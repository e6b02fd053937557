// Helpers for the tests that look at one window.
import ./feed { Feed }
import ./merge { View }
import ./window { Window }

// Logs that are handed out a few bytes at a time.
pub type Texts { feeds: List<Feed>, chunks: List<List<List<u8>>> }

pub fn Texts.new(logs: [Text], chunk_size: Size = 1 << 16) -> Texts {
  Texts {
    feeds: List.filled_by(logs.size, thread => Feed.new(thread, 1000)),
    chunks: logs.map(log => log.bytes.chunks(chunk_size).map(chunk => chunk.list()).reversed()),
  }
}

pub fn Texts.fill(edit self, edit window: Window) {
  window.fill(thread => @feeds[thread].next(() => @chunks[thread].pop()))
}

pub fn window_of(logs: [Text], size: Size = 100_000, chunk_size: Size = 1 << 16) -> Window {
  var window = Window.new(logs.size, size), texts = Texts(logs, chunk_size)
  texts.fill(edit window)
  window
}

pub fn view_of(window: Window) -> View {
  var view = View {}
  window.show(edit view)
  view
}
