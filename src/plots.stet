// Memory, cut into plots that each hold at most one live block.
//
// Callers say which plot they mean by its number. A wrong number can get a good event refused, but
// it can't get a bad one accepted, so the code that finds the numbers needs no proof.
import ./batch { Call }
import ./event { Action, Extent }
import ./replay { fits, live_after, replays }

// Its block is its first `used` bytes, and it has none if that's 0.
pub data Plot { first: u64, last: u64, used: u64 = 0 }

// This has no bytes, and stands for a number that's not in use.
const no_plot = Plot { first: 1, last: 0 }

spec fn are_apart(a: Plot, b: Plot) -> Bool {
  a.last < a.first or b.last < b.first or a.last < b.first or b.last < a.first
}

spec fn holds(plot: Plot, block: Extent) -> Bool {
  plot.used > 0 and plot.first == block.first and plot.first + plot.used - 1 == block.last
}

pub type Plots {
  pub readonly all: List<Plot>,
  pub readonly played: ProofOnly<List<Action>> = proof_only([]),
  homes: ProofOnly<SpecMap<u64, u32>> = proof_only(SpecMap<u64, u32>()),  // Each live block's plot.
}
  // No allocation overlapped a live block, and only live blocks were freed.
  claim replays(@played)

  claim every j in 0..@all.size {
    every i in 0..j { are_apart(@all[i], @all[j]) }
  }

  // The plots hold the live blocks, and no others.
  claim every address, block in live_after(@played) {
    block.first == address
      and @homes.get(address) is some(home)
      and home < @all.size
      and holds(@all[home], block)
  }

  claim every plot in @all {
    plot.used == 0
      or (plot.first + plot.used - 1 <= plot.last and live_after(@played).has(plot.first))
  }

// Plot 0 has all of memory.
pub fn Plots.new() -> Plots {
  claim result.played.is_empty()

  Plots { all: [Plot { first: 0, last: u64.max_value() }] }
}

// Allocates or frees a block at the start of a plot. Returns false if it doesn't fit there.
//
// Allocations and frees come in no order that a processor could predict, so neither has a branch.
pub inline fn Plots.play(edit self, number: u32, call: Call) -> Bool {
  claim not (result and call.is_gap())
  claim @played == if result { old @played + [call.action()] } else { old @played }

  edit plot = @all.get(number) else return false
  if call.is_gap()
      or plot.first != call.address
      or (plot.used == 0) != call.is_alloc()
      or call.extent().last > plot.last {
    return false
  }

  plot.used = max(call.amount, 1) * u64(call.is_alloc())
  prove fits(call.action(), live_after(@played))
  @played = proof_only(@played + [call.action()])
  @homes = proof_only(@homes.with_entry(call.address, number))
  true
}

// Makes a new plot of the part from `address` up, which has to be unused. It gets the number
// `upper`, which has to be the next one or not in use.
pub fn Plots.split(edit self, number: u32, address: u64, upper: u32) {
  claim @played == old @played

  whole = @all[number]
  if address <= whole.first or address > whole.last or address - whole.first < whole.used {
    panic("a plot can only be split in its unused part")
  }

  if upper == @all.size { @all.push(no_plot) }
  if @all[upper] != no_plot { panic("a new plot needs a number of its own") }
  @all[number].last = address - 1
  @all[upper] = Plot { first: address, last: whole.last }
}

// Adds an empty plot to the one just below it. Its number is then not in use.
pub fn Plots.join(edit self, lower: u32, upper: u32) {
  claim @played == old @played

  (below, above) = (@all[lower], @all[upper])
  if not (below.first <= below.last < above.first <= above.last)
      or below.last + 1 != above.first
      or above.used > 0 {
    panic("only an empty plot can be joined, and only to its neighbor")
  }

  @all[upper] = no_plot
  @all[lower].last = above.last
}
