// Gathers the window's events by the spots of memory that they use.
import ./alignment { Use }
import ./event { Extent }
import ./groups { Groups }
import ./rehearsal { Live }
import ./spot { Spot, corrected }
import ./window { Window }

// A huge block that's often reused would otherwise put all of its uses at every spot.
const max_overlaps_per_event = 16

// A free's extent is only its first byte.
data Touch { use: Use, extent: Extent }

// They're in order of their threads, and then of their lines.
pub type Touches { all: List<Touch>, by_address: Groups }

pub fn Touches.of(window: Window) -> Touches {
  var all = List<Touch>()
  for thread, log in window.logs {
    for event in log.events {
      extent = match event.action {
        :alloc(block) => block.extent()
        :free(address) => Extent.of_byte(address)
        :gap(_) => continue
      }

      use = Use { time: event.time, thread, is_alloc: event.action is :alloc(_) }
      all.push(Touch { use, extent })
    }
  }

  Touches { by_address: Groups.of(all.size, id => all[id].extent.first), all }
}

fn Touches.spot(self, ids: [Int], starts_live: Bool) -> Spot {
  Spot.new(ids.map(id => @all[id].use), starts_live)
}

// A spot for each address that's named, if it can clash.
pub fn Touches.at_addresses(self, live: Live) -> List<Spot> {
  var spots = List<Spot>()
  for group in 0..@by_address.count() {
    starts_live = live.value_at(@by_address.address(group)) is not none
    spot = @spot(@by_address.group(group), starts_live)
    if spot.can_clash() { spots.push(spot) }
  }

  spots
}

// A spot for each of some sorted bytes, with every block that covers it. How much a free covers
// depends on which allocation it follows, so the offsets have to be nearly right.
pub fn Touches.covering(self, bytes: [u64], live: Live, offsets: [i128]) -> List<Spot> {
  var covering = List.filled(bytes.size, List<Int>()), room = max_overlaps_per_event * @all.size
  for group in 0..@by_address.count() {
    address = @by_address.address(group)
    from = bytes.partition_point(byte => byte < address)
    var last = live.overlapping(Extent.of_byte(address))?.extent.last else address
    for id in @by_address.group(group).sorted_by(id => corrected(@all[id].use, offsets)) {
      if @all[id].use.is_alloc { last = @all[id].extent.last }
      count = bytes[from..].partition_point(byte => byte <= last)
      room -= count
      if room < 0 { return [] }
      for edit ids in covering[from..from + count] { ids.push(id) }
    }
  }

  List.filled_by(bytes.size, at => {
    @spot(covering[at].sorted(), live.overlapping(Extent.of_byte(bytes[at])) is not none)
  })
}
