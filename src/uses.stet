// Links each of a view's rows to the one before it and the one after it at the same address. A
// row's id is its index.
import ./view { Pick }

// Ids are stored one higher, so that 0 can stand for none, and `links[0]` is only scratch space.
data Link { before: u32, after: u32 }

pub type Uses {
  links: List<Link> = [],
  fingers: List<u32> = [],  // A row at each place, which stays near the last that was asked about.
}

pub fn Uses.new() -> Uses { Uses {} }

fn id_of(stored: u32) -> Int? {
  if stored == 0 { none } else { Int(stored) - 1 }
}

// `places` has a number below `place_count` for each call's address.
pub fn Uses.link(edit self, picks: [Pick], places: [u32], place_count: Size) {
  @links.grow_to(picks.size + 1, Link { before: 0, after: 0 })
  @fingers.clear()
  @fingers.grow_to(place_count, 0)
  link_rows(picks, places, edit @links[..=picks.size], edit @fingers)
}

fn link_rows(picks: [Pick], places: [u32], edit links: [Link], edit firsts: [u32]) {
  require links.size == picks.size + 1, picks.size < u32.max_value()

  for id, pick in reverse picks {
    after = replace(edit firsts[places[pick.call]], u32(id + 1))
    links[id + 1] = Link { before: 0, after }
    links[after].before = u32(id + 1)
  }
}

pub fn Uses.before(self, id: Int) -> Int? { id_of(@links[id + 1].before) }

pub fn Uses.after(self, id: Int) -> Int? { id_of(@links[id + 1].after) }

// The first row at `id`'s address that isn't before `floor`.
pub fn Uses.first_from(self, id: Int, floor: Int) -> Int? {
  var found = id
  while @before(found) is some(earlier) and earlier >= floor { found = earlier }
  while found < floor { found = try @after(found) }
  found
}

// A row at a place that's next to `id`, on one side or the other.
pub fn Uses.near(edit self, place: Int, id: Int) -> Int? {
  var found = try id_of(@fingers[place])
  while found > id and @before(found) is some(earlier) { found = earlier }
  while found < id and @after(found) is some(later) { found = later }
  @fingers[place] = u32(found + 1)
  found
}

// Whether just one other row has this one's address.
pub fn Uses.is_one_of_two(self, id: Int) -> Bool {
  match (@before(id), @after(id)) {
    (some(other), none) => @before(other) is none
    (none, some(other)) => @after(other) is none
    else => false
  }
}
