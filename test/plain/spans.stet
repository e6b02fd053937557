// A map from extents of memory to values, in which no two extents overlap.
//
// Every event is looked up here several times, so this is a B-tree of three levels, which each call
// goes down once. That's several times faster than asking a SortedMap for a neighbor and then
// inserting into it.
import /src/event { Extent }

const max_leaf_size = 32
const max_shelf_size = 256

pub data Span<V> { extent: Extent, value: V }

// At both levels, part `i` holds the spans that lie from `fences[i]` up to the next fence, in
// order. The first shelf's fence is 0, and a shelf's first leaf has the same fence as the shelf. No
// leaf is empty unless it's the only one of all.
pub type Spans<V: Plain> { fences: List<u64>, shelves: List<Shelf<V>>, pub readonly size: Int }

type Shelf<V: Plain> { fences: List<u64>, leaves: List<List<Span<V>>> }

pub fn Spans.new<V: Plain>() -> Spans<V> {
  Spans { fences: [0], shelves: [Shelf { fences: [0], leaves: [[]] }], size: 0 }
}

// A place between two spans: after the first `index` spans of a leaf.
data Place { shelf: Int, leaf: Int, index: Int }

// Finds the last fence at or before `address`. The comparisons are too random to predict, so they
// only feed arithmetic.
inline fn part_of(fences: [u64], address: u64) -> Int {
  var low = 0, left = fences.size
  while left > 1 {
    half = left >> 1
    low += half & -Int(fences[low + half] <= address)
    left -= half
  }

  low
}

// Returns the place after every span that starts at or before `address`.
fn Spans.place_after<V: Plain>(self, address: u64) -> Place {
  shelf = part_of(@fences, address)
  leaf = part_of(@shelves[shelf].fences, address)

  // A leaf is seldom in the cache. A binary search would wait for its lines one after another.
  index = @shelves[shelf].leaves[leaf].sum(span => Int(span.extent.first <= address))
  Place { shelf, leaf, index }
}

fn Spans.leaf<V: Plain>(self, place: Place) -> edit List<Span<V>> {
  @shelves[place.shelf].leaves[place.leaf]
}

fn Spans.fence<V: Plain>(self, place: Place) -> u64 { @shelves[place.shelf].fences[place.leaf] }

// Returns the span just before a place, if it reaches `address`.
fn Spans.reaching<V: Plain>(self, place: Place, address: u64) -> Span<V>? {
  if place.index == 0 and address >= @fence(place) { return none }
  at = if place.index > 0 { place } else { @place_after(@fence(place) - 1) }
  before = @leaf(at)[at.index - 1]
  if before.extent.last >= address { before } else { none }
}

// Returns the highest span that overlaps `extent`.
pub fn Spans.overlapping<V: Plain>(self, extent: Extent) -> Span<V>? {
  @reaching(@place_after(extent.last), extent.first)
}

// Calls `visit` on each span that overlaps `extent`, from the highest down, while it returns true.
pub fn Spans.each_overlapping<V: Plain>(self, extent: Extent, visit: fn(Span<V>) -> Bool) {
  var rest = extent
  while @overlapping(rest) is some(span) {
    if not visit(span) or span.extent.first <= extent.first { return }
    rest = Extent { first: extent.first, last: span.extent.first - 1 }
  }
}

// Returns the value of the span that starts at exactly `address`.
pub fn Spans.value_at<V: Plain>(self, address: u64) -> edit V? {
  place = @place_after(address)
  if place.index == 0 or @leaf(place)[place.index - 1].extent.first != address { return none }
  @leaf(place)[place.index - 1].value
}

// Adds a span. If another is in its way, returns the highest such span and changes nothing.
pub fn Spans.add<V: Plain>(edit self, extent: Extent, value: V) -> Span<V>? {
  place = @place_after(extent.last)
  if @reaching(place, extent.first) is some(obstacle) { return obstacle }
  if extent.first < @fence(place) { @lower_fence(place, extent.first) }
  @leaf(place).insert(place.index, Span { extent, value })
  @size += 1
  @split_if_full(place)
  none
}

fn Spans.lower_fence<V: Plain>(edit self, place: Place, address: u64) {
  @shelves[place.shelf].fences[place.leaf] = address
  if place.leaf == 0 { @fences[place.shelf] = address }
}

fn Spans.split_if_full<V: Plain>(edit self, place: Place) {
  if @leaf(place).size < max_leaf_size { return }
  edit shelf = @shelves[place.shelf]
  upper = shelf.leaves[place.leaf].split_off(max_leaf_size / 2)
  shelf.fences.insert(place.leaf + 1, upper[0].extent.first)
  shelf.leaves.insert(place.leaf + 1, upper)
  if shelf.leaves.size < max_shelf_size { return }
  half = max_shelf_size / 2
  upper_shelf = Shelf { fences: shelf.fences.split_off(half), leaves: shelf.leaves.split_off(half) }
  @fences.insert(place.shelf + 1, upper_shelf.fences[0])
  @shelves.insert(place.shelf + 1, upper_shelf)
}

// Removes the span that starts at exactly `address`.
pub fn Spans.remove<V: Plain>(edit self, address: u64) -> Span<V>? {
  place = @place_after(address)
  edit leaf = @leaf(place)
  if place.index == 0 or leaf[place.index - 1].extent.first != address { return none }
  removed = leaf.remove(place.index - 1)
  if leaf.size < max_leaf_size / 8 { @merge_with_neighbor(place) }
  @size -= 1
  removed
}

// Without this, a few long-lived blocks could each keep a whole leaf's memory.
fn Spans.merge_with_neighbor<V: Plain>(edit self, place: Place) {
  edit shelf = @shelves[place.shelf]
  if shelf.leaves.size == 1 {
    if shelf.leaves[0].is_empty() and @shelves.size > 1 { @remove_shelf(place.shelf) }
    return
  }

  upper = max(place.leaf, 1)
  if shelf.leaves[upper - 1].size + shelf.leaves[upper].size >= max_leaf_size { return }
  _ = shelf.fences.remove(upper)
  moved = shelf.leaves.remove(upper)
  shelf.leaves[upper - 1].append(moved)
}

fn Spans.remove_shelf<V: Plain>(edit self, shelf: Int) {
  _ = @fences.remove(shelf)
  _ = @shelves.remove(shelf)
  @lower_fence(Place { shelf: 0, leaf: 0, index: 0 }, 0)
}

// Adds a span, and cuts what it overlaps out of the others. Returns false, and changes nothing, if
// one of those doesn't yield.
pub fn Spans.overwrite<V: Plain>(
  edit self,
  extent: Extent,
  value: V,
  yields: fn(V) -> Bool,
) -> Bool {
  place = @place_after(extent.last)
  if extent.first < @fence(place) { return @overwrite_across_leaves(extent, value, yields) }
  edit leaf = @leaf(place)
  var from = place.index
  while from > 0 and leaf[from - 1].extent.last >= extent.first {
    from -= 1
    if not yields(leaf[from].value) { return false }
  }

  // The new span and what's left on each side take the places from `from` to `place.index`.
  var pieces = [Span { extent, value }; 3], start = 1, end = 2
  if from < place.index {
    if part_below(leaf[from], extent) is some(piece) { (pieces[0], start) = (piece, 0) }
    if part_above(leaf[place.index - 1], extent) is some(piece) { (pieces[2], end) = (piece, 3) }
  }

  growth = (end - start) - (place.index - from)
  if growth < 0 { leaf.remove_range(from, from - growth) }
  for _ in 0..growth { leaf.insert(from, pieces[1]) }
  for index in start..end { leaf[from + index - start] = pieces[index] }
  @size += growth
  @split_if_full(place)
  true
}

fn Spans.overwrite_across_leaves<V: Plain>(
  edit self,
  extent: Extent,
  value: V,
  yields: fn(V) -> Bool,
) -> Bool {
  var all_yield = true
  @each_overlapping(extent, span => {
    all_yield = yields(span.value)
    all_yield
  })

  while all_yield and @add(extent, value) is some(covered) {
    _ = @remove(covered.extent.first)
    if part_below(covered, extent) is some(piece) { _ = @add(piece.extent, piece.value) }
    if part_above(covered, extent) is some(piece) { _ = @add(piece.extent, piece.value) }
  }

  all_yield
}

fn part_below<V: Plain>(span: Span<V>, cut: Extent) -> Span<V>? {
  if span.extent.first >= cut.first { return none }
  Span { ..span, extent: Extent { first: span.extent.first, last: cut.first - 1 } }
}

fn part_above<V: Plain>(span: Span<V>, cut: Extent) -> Span<V>? {
  if span.extent.last <= cut.last { return none }
  Span { ..span, extent: Extent { first: cut.last + 1, last: span.extent.last } }
}

pub fn Spans.filter<V: Plain>(self, keeps: fn(V) -> Bool) -> Spans<V> {
  var kept = Spans<V>.new()
  for shelf in @shelves {
    for leaf in shelf.leaves {
      for span in leaf {
        if keeps(span.value) { _ = kept.add(span.extent, span.value) }
      }
    }
  }

  kept
}
