// What a first pass over the logs invented, for a second pass to write.
//
// An invention in a far gap has to be written long before the event that needs it is read. The
// second pass's mender comes to the same ones again, but too late.
import ./gaps { Invention }

pub type Plan { inventions: Frozen<List<Invention>>, released: Size = 0 }

// The inventions have to be in order.
pub fn Plan.new(take inventions: List<Invention>) -> Plan {
  Plan { inventions: Frozen.of(inventions) }
}

// Returns the next inventions, up to `position`.
pub fn Plan.release(edit self, position: Int) -> List<Invention> {
  from = @released
  @released += @inventions.value[from..].partition_point(invention => invention.position < position)
  copy @inventions.value[from..@released]
}
