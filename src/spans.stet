// A map from extents of memory to values, in which no two extents overlap.
//
// Every event is looked up here several times, so this is a sorted list cut into short leaves, and
// each call searches it once. That's several times faster than asking a SortedMap for a neighbor
// and then inserting into it.
import ./event { Extent }

const max_leaf_size = 64

pub data Span<V> { extent: Extent, value: V }

// Leaf `i` holds the spans that start from `fences[i]` up to the next fence, in order. The first
// fence is 0, and no leaf is empty unless it's the only one.
pub type Spans<V: Plain> { fences: List<u64>, leaves: List<List<Span<V>>>, pub readonly size: Int }

pub fn Spans.new<V: Plain>() -> Spans<V> { Spans { fences: [0], leaves: [[]], size: 0 } }

// A place between two spans: after the first `index` spans of a leaf.
data Place { leaf: Int, index: Int }

// Counts the items whose key is at most `address`. The comparisons are too random to predict, so
// they only feed arithmetic.
inline fn count_up_to<T: Any>(items: [T], address: u64, key: fn(T) -> u64) -> Int {
  if items.is_empty() { return 0 }
  var low = 0, left = items.size
  while left > 1 {
    half = left >> 1
    low += half & -Int(key(items[low + half]) <= address)
    left -= half
  }

  low + Int(key(items[low]) <= address)
}

// Returns the place after every span that starts at or before `address`.
fn Spans.place_after<V: Plain>(self, address: u64) -> Place {
  leaf = count_up_to(@fences, address, fence => fence) - 1
  Place { leaf, index: count_up_to(@leaves[leaf], address, span => span.extent.first) }
}

// Returns the span just before a place, if it reaches `address`.
fn Spans.reaching<V: Plain>(self, place: Place, address: u64) -> Span<V>? {
  if place.index == 0 and place.leaf == 0 { return none }
  before = if place.index > 0 {
    @leaves[place.leaf][place.index - 1]
  } else {
    @leaves[place.leaf - 1].last() else panic("only a lone leaf is empty")
  }

  if before.extent.last >= address { before } else { none }
}

// Returns the highest span that overlaps `extent`.
pub fn Spans.overlapping<V: Plain>(self, extent: Extent) -> Span<V>? {
  @reaching(@place_after(extent.last), extent.first)
}

// Calls `visit` on each span that overlaps `extent`, from the highest down, while it returns true.
pub fn Spans.each_overlapping<V: Plain>(self, extent: Extent, visit: fn(Span<V>) -> Bool) {
  var rest = extent
  while @overlapping(rest) is some(span) {
    if not visit(span) or span.extent.first <= extent.first { return }
    rest = Extent { first: extent.first, last: span.extent.first - 1 }
  }
}

// Adds a span. If another is in its way, returns the highest such span and changes nothing.
pub fn Spans.add<V: Plain>(edit self, extent: Extent, value: V) -> Span<V>? {
  place = @place_after(extent.last)
  if @reaching(place, extent.first) is some(obstacle) { return obstacle }
  @insert(place, Span { extent, value })
  none
}

// `place` has to be the place after the span's last byte, and nothing may be in the way.
fn Spans.insert<V: Plain>(edit self, place: Place, span: Span<V>) {
  @fences[place.leaf] = min(@fences[place.leaf], span.extent.first)
  @leaves[place.leaf].insert(place.index, span)
  @size += 1
  if @leaves[place.leaf].size < max_leaf_size { return }
  upper = @leaves[place.leaf].split_off(max_leaf_size / 2)
  @fences.insert(place.leaf + 1, upper[0].extent.first)
  @leaves.insert(place.leaf + 1, upper)
}

// Removes the span that starts at exactly `address`.
pub fn Spans.remove<V: Plain>(edit self, address: u64) -> Span<V>? {
  Place { leaf, index } = @place_after(address)
  if index == 0 or @leaves[leaf][index - 1].extent.first != address { return none }
  removed = @leaves[leaf].remove(index - 1)
  @size -= 1
  if @leaves[leaf].size < max_leaf_size / 8 and @leaves.size > 1 { @merge_with_neighbor(leaf) }
  removed
}

// Without this, a few long-lived blocks could each keep a whole leaf's memory.
fn Spans.merge_with_neighbor<V: Plain>(edit self, leaf: Int) {
  upper = max(leaf, 1)
  if @leaves[upper - 1].size + @leaves[upper].size >= max_leaf_size { return }
  _ = @fences.remove(upper)
  moved = @leaves.remove(upper)
  @leaves[upper - 1].append(moved)
}

// Returns the value of the span that starts at exactly `address`.
pub fn Spans.value_at<V: Plain>(self, address: u64) -> edit V? {
  Place { leaf, index } = @place_after(address)
  if index == 0 or @leaves[leaf][index - 1].extent.first != address { return none }
  @leaves[leaf][index - 1].value
}

// Adds a span, and cuts whatever it overlaps out of the others.
pub fn Spans.overwrite<V: Plain>(edit self, extent: Extent, value: V) {
  while @add(extent, value) is some(covered) {
    Extent { first, last } = covered.extent
    if covered.extent == extent {
      edit old_value = @value_at(first) else panic("the span was just found")
      old_value = value
      return
    }

    _ = @remove(first)
    if first < extent.first {
      _ = @add(Extent { first, last: extent.first - 1 }, covered.value)
    }

    if last > extent.last {
      _ = @add(Extent { first: extent.last + 1, last }, covered.value)
    }
  }
}

pub fn Spans.filter<V: Plain>(self, keeps: fn(V) -> Bool) -> Spans<V> {
  var kept = Spans<V>.new()
  for leaf in @leaves {
    for span in leaf {
      if not keeps(span.value) { continue }
      end = kept.leaves.size - 1
      kept.insert(Place { leaf: end, index: kept.leaves[end].size }, span)
    }
  }

  kept
}
