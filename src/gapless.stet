// Finds the history that some logs would have without their gap lines, if it's whole.
//
// A gap changes many of the guesses about the order of ties, even if it lost nothing. To run the
// very same search without the gaps is the only way to be sure that they cost no event.
import ./merge { without_gaps }
import ./order { Orderer }
import ./view { Excerpt, Pick, View }

// The view has all of the logs. This is none if it has no gap, or if an event would be moved or
// left out.
pub fn whole_history(view: View, thread_count: Size) -> Excerpt? {
  if not view.calls.any(call => call.is_gap()) or not takes_turns(view) { return none }
  var orderer = Orderer.new(thread_count, view.size())
  orderer.load((edit shown) => { shown = without_gaps(view) })
  events = orderer.order(orderer.stage.size())
  if not orderer.stage.all_fit() or not events.moves.is_empty() { return none }
  view.excerpt(with_gaps(view, events.view.picks, thread_count))
}

// Whether two threads' stamps tie, and all may fit if the ties are in the right order.
pub fn may_hang_on_ties(view: View) -> Bool {
  events = List.filled_by(view.size(), id => id).filter(id => not view.call(id).is_gap())
  takes_turns(view)
    and events
      .chunks_by(id => view.time(id))
      .any(tick => tick.any(id => view.thread(id) != view.thread(tick[0])))
}

// Whether each address has one block or none after every tick. This soon rules out logs that are
// skewed or have lost events, for which the search would be slow.
fn takes_turns(view: View) -> Bool {
  var blocks = Map<u64, Int>(), strays = 0, time = Int.min_value()
  for id in 0..view.size() {
    call = view.call(id)
    if call.is_gap() { continue }
    if replace(edit time, view.time(id)) != time and strays > 0 { return false }
    edit count = blocks.get_or_insert(call.address, 0)
    strays -= Int(count is not 0..=1)
    count += if call.is_alloc() { 1 } else { -1 }
    strays += Int(count is not 0..=1)
  }

  strays == 0
}

// Nothing is invented in a gap, so any place between its log's events will do.
fn with_gaps(view: View, events: [Pick], thread_count: Size) -> List<Pick> {
  var logs = List.filled(thread_count, List<Pick>()), picks = List<Pick>()
  for pick in reverse view.picks { logs[view.origin(pick).thread].push(pick) }
  for event in events {
    while logs[view.origin(event).thread].pop() is some(pick) {
      picks.push(pick)
      if pick == event { break }
    }
  }

  picks + logs.flat_map(gaps => gaps)
}
