// The audit's replay of the heap. It shares no map with the stages that it checks.
//
// This only finds the plot that an event needs, and cuts it to size. `Plots` decides if it fits.
import sorted { SortedMap }
import ./batch { Call, Row }
import ./event { Action, Extent }
import ./plots { Plots }

// So many plots may stand empty, on top of one for each live block.
const spare_plots = 8192

const least_hint_bits = 8
const hints_per_plot = 3

type HashShift = Int where 8 <= it < 64

// A freed block's plot stays as it is, since a program mostly comes back to the same addresses.
pub type Registry {
  pub readonly plots: Plots,
  by_first: SortedMap<u64, u32>,
  unused_numbers: List<u32> = [],
  size_after_sweep: Int = 0,

  // By the hash of a plot's first address. Where two collide, the later one has it.
  hints: List<u32>,
  hash_shift: HashShift = 64 - least_hint_bits,
}

pub fn Registry.new() -> Registry {
  claim result.plots.played.is_empty()

  var by_first = SortedMap<u64, u32>.new()
  _ = by_first.put(0, 0)
  Registry { plots: Plots.new(), by_first, hints: List.filled(1 << least_hint_bits, u32(0)) }
}

inline fn Registry.hash(self, address: u64) -> Int {
  Int((address *% 0x9e37_79b9_7f4a_7c15) >> @hash_shift)
}

// Plays an allocation or a free. Returns false if it doesn't fit.
pub inline fn Registry.play(edit self, call: Call) -> Bool {
  claim not (result and call.is_gap())
  claim @plots.played
    == if result { old @plots.played + [call.action()] } else { old @plots.played }

  @plots.play(@hints[@hash(call.address)], call) or @search_and_play(call)
}

fn Registry.search_and_play(edit self, call: Call) -> Bool {
  claim not (result and call.is_gap())
  claim @plots.played
    == if result { old @plots.played + [call.action()] } else { old @plots.played }

  if @by_first.size > 2 * @size_after_sweep + spare_plots { @sweep() }
  found = if call.is_alloc() { @make_plot(call.extent()) } else { @plot_at(call.address) }
  number = found else return false
  @hints[@hash(call.address)] = number
  @plots.play(number, call)
}

// Returns the plot that has a byte.
fn Registry.plot_at(self, address: u64) -> u32 {
  for entry in @by_first.iter().at_most(address).descending() { return entry.value }
  panic("the plots cover all of memory")
}

// Returns a plot that starts where `extent` does and holds it, or none if a block is in the way.
fn Registry.make_plot(edit self, extent: Extent) -> u32? {
  claim @plots.played == old @plots.played

  var number = @plot_at(extent.first)
  around = @plots.all[number]
  if extent.first - around.first < around.used { return none }
  if around.first < extent.first { number = @split(number, extent.first) }
  while @plots.all[number].last < extent.last {
    next = @plot_at(@plots.all[number].last + 1)
    if @plots.all[next].used > 0 { return none }
    _ = @by_first.remove(@plots.all[next].first)
    @plots.join(number, next)
    @unused_numbers.push(next)
  }

  number
}

// Returns the upper part's number.
fn Registry.split(edit self, number: u32, address: u64) -> u32 {
  claim @plots.played == old @plots.played

  upper = @unused_numbers.pop() else u32(@plots.all.size)
  @plots.split(number, address, upper)
  _ = @by_first.put(address, upper)
  if @plots.all.size * hints_per_plot > @hints.size { @double_hints() }
  upper
}

fn Registry.double_hints(edit self) {
  claim @plots.played == old @plots.played

  @hash_shift -= 1
  @hints = List.filled(2 * @hints.size, u32(0))
  for number, plot in @plots.all { @hints[@hash(plot.first)] = u32(number) }
}

// Joins each empty plot to the one below, so that they don't pile up where no address is reused.
fn Registry.sweep(edit self) {
  claim @plots.played == old @plots.played

  var lower = @plot_at(0)
  for (first, number) in replace(edit @by_first, SortedMap<u64, u32>.new()).pairs() {
    if first == 0 or @plots.all[number].used > 0 {
      _ = @by_first.put(first, number)
      lower = number
    } else {
      @plots.join(lower, number)
      @unused_numbers.push(number)
    }
  }

  @size_after_sweep = @by_first.size
}
