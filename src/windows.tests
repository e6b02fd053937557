// Helpers for the tests that look at one window.
import ./feed { Feeds }
import ./merge { View }
import ./window { Window }

// Logs that are handed out a few bytes at a time.
pub type Texts { logs: List<Text>, chunk_size: Size, feeds: Feeds }

pub fn Texts.new(logs: [Text], chunk_size: Size = 1 << 16) -> Texts {
  Texts { logs: logs.list(), chunk_size, feeds: Feeds.new(logs.size, 500) }
}

pub fn chunk_of(log: Str, at: Size, size: Size) -> List<u8>? {
  if at == log.size { none } else { log.bytes[at..].first_items(size).list() }
}

pub fn Texts.fill(edit self, edit window: Window) {
  window.fill(thread => @feeds.next(thread, (at, _) => chunk_of(@logs[thread], at, @chunk_size)))
}

pub fn window_of(logs: [Text], size: Size = 100_000, chunk_size: Size = 1 << 16) -> Window {
  var window = Window.new(logs.size, size), texts = Texts(logs, chunk_size)
  texts.fill(edit window)
  window
}

pub fn view_of(window: Window) -> View {
  var view = View {}
  window.show(edit view)
  view
}
