import random
import ./event { Block }

fn alloc(address: u64, size: u64) -> Call { Call.of(:alloc(Block { address, size })) }

fn free(address: u64) -> Call { Call.of(:free(address)) }

// The proofs allow it to refuse anything, so this also checks that it accepts all that fits.
test "agrees with a plain list at both ends of memory, as plots are cut and joined" (seed: u8) {
  var rng = random.new(u64(seed)), heap = Registry.new(), live = List<Extent>()
  for _ in 0..1000 {
    size = u64([0, 1, 4, 4, 7, 41][rng.below(6)])
    step = u64(2 * rng.below(60))
    first = if rng.chance(0.5) { step } else { u64.max_value() - step - (max(size, 1) - 1) }
    last = first + (max(size, 1) - 1)
    if rng.chance(0.4) {
      is_clear = live.all(block => block.last < first or last < block.first)
      expect heap.play(alloc(first, size)) == is_clear
      if is_clear { live.push(Extent { first, last }) }
    } else {
      expect heap.play(free(first)) == live.any(block => block.first == first)
      live.retain(block => block.first != first)
    }

    if rng.chance(0.01) { heap.sweep() }
  }
}

test "the largest block leaves one byte" {
  var heap = Registry.new()
  expect heap.play(alloc(1, u64.max_value())) and heap.play(alloc(0, 0))
  expect not heap.play(alloc(u64.max_value(), 1)) and not heap.play(Call.of(:gap(1)))
}

test "empty plots don't pile up where no address is reused" {
  var heap = Registry.new()
  for address in u64(0)..4 * spare_plots {
    expect heap.play(alloc(address, 1))
    if address % 1000 != 0 { expect heap.play(free(address)) }
  }

  expect heap.plots.all.size < 2 * spare_plots
  expect heap.play(free(1000)) and not heap.play(free(1001))
}
