// What it means for a history to replay. Only claims use this.
import ./event { Action, Extent }

// The blocks that are live after some events, by address.
pub spec fn live_after(events: [Action]) -> SpecMap<u64, Extent> {
  last = events.last() else return SpecMap<u64, Extent>()
  before = live_after(events[..events.size - 1])
  match last {
    :alloc(block) => before.with_entry(block.address, block.extent())
    :free(address) => before.without(address)
    :gap(_) => before
  }
}

pub spec fn fits(event: Action, live: SpecMap<u64, Extent>) -> Bool {
  match event {
    :alloc(block) => every _, other in live { not other.overlaps(block.extent()) }
    :free(address) => live.has(address)
    :gap(_) => false
  }
}

pub spec fn replays(events: [Action]) -> Bool {
  last = events.last() else return true
  before = events[..events.size - 1]
  replays(before) and fits(last, live_after(before))
}

// No byte is given out twice: if two allocations share one, the first was freed between them.
pub proof fn no_byte_is_given_out_twice(events: [Action], first: Int, second: Int) {
  require replays(events), 0 <= first < second < events.size
  claim if events[first] is :alloc(a) and events[second] is :alloc(b) {
    not a.extent().overlaps(b.extent()) or events[first + 1..second].has(:free(a.address))
  }

  if second < events.size - 1 {
    no_byte_is_given_out_twice(events[..events.size - 1], first, second)
  } else {
    stays_live(events[..second], first)
  }
}

// Nothing is freed twice, or without being allocated.
pub proof fn each_free_has_its_own_block(events: [Action], address: u64) {
  require replays(events)
  claim events.count(event => is_free_of(event, address)) + Int(live_after(events).has(address))
    <= events.count(event => is_alloc_of(event, address))

  if events.size > 0 {
    each_free_has_its_own_block(events[..events.size - 1], address)
  }
}

spec fn is_free_of(event: Action, address: u64) -> Bool { event is :free(own) and own == address }

spec fn is_alloc_of(event: Action, address: u64) -> Bool {
  event is :alloc(block) and block.address == address
}

proof fn stays_live(events: [Action], at: Int) {
  require replays(events), 0 <= at < events.size
  claim if events[at] is :alloc(block) and not events[at + 1..].has(:free(block.address)) {
    live_after(events).get(block.address) == block.extent()
  }

  if at < events.size - 1 { stays_live(events[..events.size - 1], at) }
}
