// A map from extents of memory to values, in which no two extents overlap.
//
// Each span stays in one cell. A program mostly comes back to addresses that it has just used, so a
// table of hints finds nearly every cell in one step. A B-tree of three levels lists the cells in
// order, for overlaps and for the addresses that have no hint.
import ./event { Extent }

const max_leaf_size = 32
const packed_leaf_size = 24
const max_shelf_size = 256

const least_hint_bits = 8
const hints_per_span = 3
const no_cell = u32.max_value()

pub data Span<V> { extent: Extent, value: V }

pub type Cell<V: Plain> { pub readonly extent: Extent, pub value: V }

data Listing { first: u64, cell: u32 }

// At both levels, part `i` holds the spans that lie from `fences[i]` up to the next fence, in
// order. The first shelf's fence is 0, and a shelf's first leaf has the same fence as the shelf. No
// leaf is empty unless it's the only one of all.
pub type Spans<V: Plain> {
  fences: List<u64>,
  shelves: List<Shelf>,
  cells: List<Cell<V>> = [],
  vacant: List<u32> = [],

  // By the hash of a span's first address. Where two collide, the later one has it.
  hints: List<u32>,
  hash_shift: HashShift,
  pub readonly size: Int = 0,
}

type Shelf { fences: List<u64>, leaves: List<List<Listing>> }
type HashShift = Int where 8 <= it < 64

pub fn Spans.new<V: Plain>() -> Spans<V> {
  Spans {
    fences: [0],
    shelves: [Shelf { fences: [0], leaves: [[]] }],
    hints: List.filled(1 << least_hint_bits, no_cell),
    hash_shift: 64 - least_hint_bits,
  }
}

inline fn Spans.hash<V: Plain>(self, address: u64) -> Int {
  Int((address *% 0x9e37_79b9_7f4a_7c15) >> @hash_shift)
}

// Returns the span that starts at exactly `address`, if it has a hint. So none says nothing.
pub inline fn Spans.hinted<V: Plain>(self, address: u64) -> edit Cell<V>? {
  cell = @hints[@hash(address)]
  if cell >= @cells.size or @cells[cell].extent.first != address { return none }
  @cells[cell]
}

// Fetches what will be needed for the items a little after `index`. A hint comes first, and its
// cell some items later.
pub inline fn Spans.warm<V: Plain, T: Any>(self, items: [T], index: Int, address_of: fn(T) -> u64) {
  if items.get(index + 32) is some(item) { @hints.prefetch(@hash(address_of(item))) }
  if items.get(index + 16) is some(item) { @cells.prefetch(@hints[@hash(address_of(item))]) }
}

// Returns the span that starts at exactly `address`, and gives it a hint.
pub fn Spans.find<V: Plain>(edit self, address: u64) -> edit Cell<V>? {
  if @hinted(address) is none {
    place = @place_after(address)
    listing = try @leaf(place).get(place.index - 1)
    if listing.first != address { return none }
    @hints[@hash(address)] = listing.cell
  }

  @hinted(address)
}

fn Spans.span<V: Plain>(self, listing: Listing) -> Span<V> {
  Span { extent: @cells[listing.cell].extent, value: @cells[listing.cell].value }
}

// Puts a span in a cell, which the caller then lists.
fn Spans.store<V: Plain>(edit self, span: Span<V>) -> Listing {
  filled = Cell { extent: span.extent, value: span.value }
  cell = @vacant.pop() else u32(@cells.size)
  if cell == @cells.size { @cells.push(filled) } else { @cells[cell] = filled }
  @hints[@hash(span.extent.first)] = cell
  @size += 1
  Listing { first: span.extent.first, cell }
}

fn Spans.vacate<V: Plain>(edit self, listing: Listing) {
  edit hint = @hints[@hash(listing.first)]
  if hint == listing.cell { hint = no_cell }
  @vacant.push(listing.cell)
  @size -= 1
}

fn Spans.double_hints<V: Plain>(edit self) {
  @hash_shift -= 1
  var hints = List.filled(2 * @hints.size, no_cell)
  for shelf in @shelves {
    for leaf in shelf.leaves {
      for listing in leaf { hints[@hash(listing.first)] = listing.cell }
    }
  }

  @hints = hints
}

// A place between two spans: after the first `index` spans of a leaf.
data Place { shelf: Int, leaf: Int, index: Int }

// Finds the last fence at or before `address`. The comparisons are too random to predict, so they
// only feed arithmetic.
inline fn part_of(fences: [u64], address: u64) -> Int {
  var low = 0, left = fences.size
  while left > 1 {
    half = left >> 1
    low += half & -Int(fences[low + half] <= address)
    left -= half
  }

  low
}

// Returns the place after every span that starts at or before `address`.
fn Spans.place_after<V: Plain>(self, address: u64) -> Place {
  shelf = part_of(@fences, address)
  leaf = part_of(@shelves[shelf].fences, address)

  // A leaf is seldom in the cache. A binary search would wait for its lines one after another.
  index = @shelves[shelf].leaves[leaf].sum(listing => Int(listing.first <= address))
  Place { shelf, leaf, index }
}

fn Spans.leaf<V: Plain>(self, place: Place) -> edit List<Listing> {
  @shelves[place.shelf].leaves[place.leaf]
}

fn Spans.fence<V: Plain>(self, place: Place) -> u64 { @shelves[place.shelf].fences[place.leaf] }

// Returns the span just before a place, if it reaches `address`.
fn Spans.reaching<V: Plain>(self, place: Place, address: u64) -> Span<V>? {
  if place.index == 0 and address >= @fence(place) { return none }
  at = if place.index > 0 { place } else { @place_after(@fence(place) - 1) }
  before = @span(@leaf(at)[at.index - 1])
  if before.extent.last >= address { before } else { none }
}

// Returns the highest span that overlaps `extent`.
pub fn Spans.overlapping<V: Plain>(self, extent: Extent) -> Span<V>? {
  if @hinted(extent.first) is some(cell) and cell.extent.last >= extent.last {
    return Span { extent: cell.extent, value: cell.value }
  }

  @reaching(@place_after(extent.last), extent.first)
}

// Calls `visit` on each span that overlaps `extent`, from the highest down, while it returns true.
pub fn Spans.each_overlapping<V: Plain>(self, extent: Extent, visit: fn(Span<V>) -> Bool) {
  var rest = extent
  while @overlapping(rest) is some(span) {
    if not visit(span) or span.extent.first <= extent.first { return }
    rest = Extent { first: extent.first, last: span.extent.first - 1 }
  }
}

// Adds a span. If another is in its way, returns the highest such span and changes nothing.
pub fn Spans.add<V: Plain>(edit self, extent: Extent, value: V) -> Span<V>? {
  place = @place_after(extent.last)
  if @reaching(place, extent.first) is some(obstacle) { return obstacle }
  if extent.first < @fence(place) { @lower_fence(place, extent.first) }
  listing = @store(Span { extent, value })
  @leaf(place).insert(place.index, listing)
  @make_room(place)
  none
}

fn Spans.lower_fence<V: Plain>(edit self, place: Place, address: u64) {
  @shelves[place.shelf].fences[place.leaf] = address
  if place.leaf == 0 { @fences[place.shelf] = address }
}

// Call this after adding to a leaf.
fn Spans.make_room<V: Plain>(edit self, place: Place) {
  if @size * hints_per_span > @hints.size { @double_hints() }
  if @leaf(place).size < max_leaf_size { return }
  is_top = place.shelf == @shelves.size - 1 and place.leaf == @shelves[place.shelf].leaves.size - 1
  edit shelf = @shelves[place.shelf]

  // A heap that grows upward would otherwise leave every leaf half empty.
  kept = if is_top { max(place.index - 2, max_leaf_size / 2) } else { max_leaf_size / 2 }
  upper = shelf.leaves[place.leaf].split_off(kept)
  shelf.fences.insert(place.leaf + 1, upper[0].first)
  shelf.leaves.insert(place.leaf + 1, upper)
  if shelf.leaves.size < max_shelf_size { return }
  half = max_shelf_size / 2
  upper_shelf = Shelf { fences: shelf.fences.split_off(half), leaves: shelf.leaves.split_off(half) }
  @fences.insert(place.shelf + 1, upper_shelf.fences[0])
  @shelves.insert(place.shelf + 1, upper_shelf)
}

// Removes the span that starts at exactly `address`.
pub fn Spans.remove<V: Plain>(edit self, address: u64) -> Span<V>? {
  place = @place_after(address)
  if place.index == 0 or @leaf(place)[place.index - 1].first != address { return none }
  listing = @leaf(place).remove(place.index - 1)
  @vacate(listing)
  if @leaf(place).size < max_leaf_size / 8 { @merge_with_neighbor(place) }
  @span(listing)
}

// Without this, a few long-lived blocks could each keep a whole leaf's memory.
fn Spans.merge_with_neighbor<V: Plain>(edit self, place: Place) {
  edit shelf = @shelves[place.shelf]
  if shelf.leaves.size == 1 {
    if shelf.leaves[0].is_empty() and @shelves.size > 1 { @remove_shelf(place.shelf) }
    return
  }

  upper = max(place.leaf, 1)
  if shelf.leaves[upper - 1].size + shelf.leaves[upper].size >= max_leaf_size { return }
  _ = shelf.fences.remove(upper)
  moved = shelf.leaves.remove(upper)
  shelf.leaves[upper - 1].append(moved)
}

fn Spans.remove_shelf<V: Plain>(edit self, shelf: Int) {
  _ = @fences.remove(shelf)
  _ = @shelves.remove(shelf)
  @lower_fence(Place { shelf: 0, leaf: 0, index: 0 }, 0)
}

// Adds a span, and cuts what it overlaps out of the others. Returns false, and changes nothing, if
// one of those doesn't yield.
pub fn Spans.overwrite<V: Plain>(
  edit self,
  extent: Extent,
  value: V,
  yields: fn(V) -> Bool,
) -> Bool {
  place = @place_after(extent.last)
  if extent.first < @fence(place) { return @overwrite_across_leaves(extent, value, yields) }
  var from = place.index
  while from > 0 and @span(@leaf(place)[from - 1]).extent.last >= extent.first {
    from -= 1
    if not yields(@span(@leaf(place)[from]).value) { return false }
  }

  // The new span and what's left on each side take the places from `from` to `place.index`.
  var pieces = [Span { extent, value }; 3], start = 1, end = 2
  if from < place.index {
    (lowest, highest) = (@span(@leaf(place)[from]), @span(@leaf(place)[place.index - 1]))
    if part_below(lowest, extent) is some(piece) { (pieces[0], start) = (piece, 0) }
    if part_above(highest, extent) is some(piece) { (pieces[2], end) = (piece, 3) }
  }

  for index in from..place.index { @vacate(@leaf(place)[index]) }
  growth = (end - start) - (place.index - from)
  if growth < 0 { @leaf(place).remove_range(from, from - growth) }
  for index in start..end {
    listing = @store(pieces[index])
    at = from + index - start
    if index - start < growth {
      @leaf(place).insert(at, listing)
    } else {
      @leaf(place)[at] = listing
    }
  }

  @make_room(place)
  true
}

fn Spans.overwrite_across_leaves<V: Plain>(
  edit self,
  extent: Extent,
  value: V,
  yields: fn(V) -> Bool,
) -> Bool {
  var all_yield = true
  @each_overlapping(extent, span => {
    all_yield = yields(span.value)
    all_yield
  })

  if all_yield {
    @cut(extent)
    _ = @add(extent, value)
  }

  all_yield
}

// Cuts an extent out of the spans that overlap it.
pub fn Spans.cut<V: Plain>(edit self, extent: Extent) {
  while @size > 0 and @overlapping(extent) is some(covered) {
    _ = @remove(covered.extent.first)
    if part_below(covered, extent) is some(piece) { _ = @add(piece.extent, piece.value) }
    if part_above(covered, extent) is some(piece) { _ = @add(piece.extent, piece.value) }
  }
}

fn part_below<V: Plain>(span: Span<V>, cut: Extent) -> Span<V>? {
  if span.extent.first >= cut.first { return none }
  Span { ..span, extent: Extent { first: span.extent.first, last: cut.first - 1 } }
}

fn part_above<V: Plain>(span: Span<V>, cut: Extent) -> Span<V>? {
  if span.extent.last <= cut.last { return none }
  Span { ..span, extent: Extent { first: cut.last + 1, last: span.extent.last } }
}

// Removes the spans whose values aren't to be kept.
pub fn Spans.retain<V: Plain>(edit self, keeps: fn(V) -> Bool) {
  var kept = List<Listing>()
  for shelf in replace(edit @shelves, []) {
    for leaf in shelf.leaves {
      for listing in leaf {
        if keeps(@cells[listing.cell].value) { kept.push(listing) } else { @vacate(listing) }
      }
    }
  }

  @shelves = kept.chunks(max_shelf_size / 2 * packed_leaf_size).map(shelf_of)
  if kept.is_empty() { @shelves.push(Shelf { fences: [0], leaves: [[]] }) }
  @fences = @shelves.map(shelf => shelf.fences[0])
  @lower_fence(Place { shelf: 0, leaf: 0, index: 0 }, 0)
}

fn shelf_of(listings: [Listing]) -> Shelf {
  leaves = listings.chunks(packed_leaf_size).map(leaf => leaf.list())
  Shelf { fences: leaves.map(leaf => leaf[0].first), leaves }
}
