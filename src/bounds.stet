// Clock offsets that rise just far enough to keep some guessed bounds. A bound that can't be kept
// names the guesses that are in its way, so that one of them can be taken back.

// One thread's offset has to be at least `lead` more than another's.
pub data Bound { later: Size, earlier: Size, lead: i128 }

// The least offset that the later thread may have.
pub fn Bound.least(self, offsets: [i128]) -> i128 { offsets[@earlier] + @lead }

pub fn Bound.shortfall(self, offsets: [i128]) -> i128 { @least(offsets) - offsets[@later] }

fn Bound.opposite(self) -> Bound { Bound { later: @earlier, earlier: @later, lead: 1 - @lead } }

// A bound's id is its place in the list of those that are kept.
pub type Id = Int

type Kept {
  bound: Bound,
  guesses: List<Id>,  // It follows from these. A guess has only itself.
  raises_before: Int,
  replaced: Id?,  // The bound on the same two threads that was the tightest until this one.
}

// An offset, and the bound that raised it last.
data Level { thread: Size, offset: i128, cause: Id? }

pub type Bounds {
  pub readonly offsets: List<i128>,
  pub readonly ceilings: List<i128>,
  causes: List<Id?>,
  kept: List<Kept> = [],
  tightest: List<Map<Size, Id>>,  // By the earlier thread, and then the later.
  raises: List<Level> = [],       // What each raise replaced.
}

// No offset may rise by more than `room`.
pub fn Bounds.new(offsets: [i128], room: i128) -> Bounds {
  Bounds {
    offsets: offsets.list(),
    ceilings: offsets.map(offset => offset + room),
    causes: List<Id?>.filled(offsets.size, none),
    tightest: List.filled(offsets.size, Map<Size, Id>()),
  }
}

fn is_larger(a: (i128, Id), b: (i128, Id)) -> Bool { a.0 > b.0 }

// Keeps a bound that the offsets now break. If it can't, nothing changes, and the guesses that rule
// it out are added to `blamed`.
pub fn Bounds.guess(edit self, bound: Bound, edit blamed: Set<Id>) -> Bool {
  require bound.shortfall(@offsets) > 0

  newest = @kept.size
  @keep(bound, [newest])

  // With the largest shortfall first, no offset is raised twice.
  var broken = Heap<(i128, Id)>()
  broken.push((bound.shortfall(@offsets), newest), is_larger)
  while broken.pop(is_larger) is some((_, id)) {
    thread = @kept[id].bound.later
    least = @kept[id].bound.least(@offsets)
    if least <= @offsets[thread] { continue }
    is_circular = thread == bound.earlier
    if is_circular or least > @ceilings[thread] {
      @blame(id, newest, edit blamed)
      @truncate(newest)
      if not is_circular { @blame(@causes[bound.earlier], newest, edit blamed) }
      return false
    }

    @raises.push(Level { thread, offset: @offsets[thread], cause: @causes[thread] })
    (@offsets[thread], @causes[thread]) = (least, id)
    for _, next in @tightest[thread] {
      shortfall = @kept[next].bound.shortfall(@offsets)
      if shortfall > 0 { broken.push((shortfall, next), is_larger) }
    }
  }

  true
}

// Follows a chain of raises back to its start, or to the bound `until`.
fn Bounds.blame(self, last: Id?, until: Id, edit blamed: Set<Id>) {
  var link = last
  while link is some(id) and id != until {
    blamed.extend(@kept[id].guesses)
    link = @causes[@kept[id].bound.earlier]
  }
}

// The blamed guesses can't all be right. This goes back to before the last of them, and keeps its
// opposite for as long as the others stand. Returns false if there's no guess to take back.
pub fn Bounds.retract(edit self, blamed: Set<Id>) -> Bool {
  guesses = blamed.keys()
  last = guesses.max() else return false
  opposite = @kept[last].bound.opposite()

  // That guess was broken when it was made, so its opposite raises nothing.
  @truncate(last)
  @keep(opposite, guesses.filter(id => id != last))
  true
}

fn Bounds.keep(edit self, bound: Bound, take guesses: List<Id>) {
  replaced = @tightest[bound.earlier].get(bound.later).map(id => id)
  if replaced is not some(id) or @kept[id].bound.lead < bound.lead {
    @tightest[bound.earlier][bound.later] = @kept.size
  }

  @kept.push(Kept { bound, guesses, raises_before: @raises.size, replaced })
}

fn Bounds.truncate(edit self, count: Int) {
  while @kept.size > count and @kept.pop() is some(Kept { bound, raises_before, replaced, .. }) {
    if replaced is some(id) {
      @tightest[bound.earlier][bound.later] = id
    } else {
      @tightest[bound.earlier].swap_remove(bound.later)
    }

    while @raises.size > raises_before and @raises.pop() is some(Level { thread, offset, cause }) {
      (@offsets[thread], @causes[thread]) = (offset, cause)
    }
  }
}
