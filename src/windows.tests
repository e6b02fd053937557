// A helper for the tests that look at one window.
import ./window { Window }

pub fn window_of(logs: [Text], size: Size = 100_000) -> Window {
  var window = Window.new(logs.size, size), unread = logs.map(log => some(copy log.bytes))
  window.fill(thread => unread[thread].take())
  window
}
