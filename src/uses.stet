// Links each of a view's rows to the one before it and the one after it at the same address. A
// row's id is its index.
import hint
import ./batch { Call }
import ./view { Pick, View }

// Ids are stored one higher, so that 0 can stand for none, and `links[0]` is only scratch space.
data Link { before: u32, after: u32 }

pub type Uses {
  // Each address has a place, which is its position here, and each call has its address's place.
  pub readonly addresses: Map<u64, ()> = Map(),
  pub readonly places: List<u32> = [],
  links: List<Link> = [],
  fingers: List<u32> = [],  // A row at each place, which stays near the last that was asked about.
}

pub fn Uses.new() -> Uses { Uses {} }

fn id_of(stored: u32) -> Int? {
  if stored == 0 { none } else { Int(stored) - 1 }
}

pub fn Uses.link(edit self, view: View) {
  @number(view.calls)
  @links.grow_to(view.size() + 1, Link { before: 0, after: 0 })
  @fingers.clear()
  @fingers.grow_to(@addresses.size + 1, 0)
  link_rows(view.picks, @places, edit @links[..=view.size()], edit @fingers)
}

// A gap's place is one past the last address's.
fn Uses.number(edit self, calls: [Call]) {
  var gaps = List<Int>()
  @addresses.clear()
  @places.clear()
  for number, call in calls {
    if call.is_gap() { gaps.push(number) }
    @places.push(
      if call.is_gap() { 0 } else { u32(@addresses.position_or_insert(call.address, ())) }
    )
  }

  for number in gaps { @places[number] = u32(@addresses.size) }
}

fn link_rows(picks: [Pick], places: [u32], edit links: [Link], edit firsts: [u32]) {
  require links.size == picks.size + 1, picks.size < u32.max_value()

  hint.no_inline()
  for id, pick in reverse picks {
    after = replace(edit firsts[places[pick.call]], u32(id + 1))
    links[id + 1] = Link { before: 0, after }
    links[after].before = u32(id + 1)
  }
}

pub fn Uses.before(self, id: Int) -> Int? { id_of(@links[id + 1].before) }

pub fn Uses.after(self, id: Int) -> Int? { id_of(@links[id + 1].after) }

// The first row at `id`'s address that isn't before `floor`.
pub fn Uses.first_from(self, id: Int, floor: Int) -> Int? {
  var found = id
  while @before(found) is some(earlier) and earlier >= floor { found = earlier }
  while found < floor { found = try @after(found) }
  found
}

// A row at a place that's next to `id`, on one side or the other.
pub fn Uses.near(edit self, place: Int, id: Int) -> Int? {
  var found = try id_of(@fingers[place])
  while found > id and @before(found) is some(earlier) { found = earlier }
  while found < id and @after(found) is some(later) { found = later }
  @fingers[place] = u32(found + 1)
  found
}

// Whether just one other row has this one's address.
pub fn Uses.is_one_of_two(self, id: Int) -> Bool {
  match (@before(id), @after(id)) {
    (some(other), none) => @before(other) is none
    (none, some(other)) => @after(other) is none
    else => false
  }
}
