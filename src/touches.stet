// Gathers the window's events by the spots of memory that they use.
import ./alignment { Use }
import ./event { Extent }
import ./groups { Groups }
import ./rehearsal { Live }
import ./spot { Spot }
import ./window { Window }

// A free's extent is only its first byte.
data Touch { use: Use, extent: Extent }

// They're in order of their threads, and then of their lines.
pub type Touches { all: List<Touch>, by_address: Groups }

pub fn Touches.of(window: Window) -> Touches {
  var all = List<Touch>()
  for thread, log in window.logs {
    for event in log.events {
      extent = match event.action {
        :alloc(block) => block.extent()
        :free(address) => Extent.of_byte(address)
        :gap(_) => continue
      }

      use = Use { time: event.time, thread, is_alloc: event.action is :alloc(_) }
      all.push(Touch { use, extent })
    }
  }

  Touches { by_address: Groups.of(all.size, id => all[id].extent.first), all }
}

fn Touches.spot(self, ids: [Int], starts_live: Bool) -> Spot {
  Spot.new(ids.map(id => @all[id].use), starts_live)
}

// A spot for each address that's named, if it can clash.
pub fn Touches.at_addresses(self, live: Live) -> List<Spot> {
  var spots = List<Spot>()
  for group in 0..@by_address.count() {
    starts_live = live.value_at(@by_address.address(group)) is not none
    spot = @spot(@by_address.group(group), starts_live)
    if spot.can_clash() { spots.push(spot) }
  }

  spots
}
