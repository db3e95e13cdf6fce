// Ranges of addresses, and an index that finds those over a field without visiting the rest.
import ./place { Place }

pub data Span { from: Size, to: Size }

pub fn Span.touches(self, place: Place) -> Bool {
  claim result == any at in @from..@to { place.has(at) }

  first = max(@from, place.at)
  prove if first < min(@to, place.at + place.size) { place.has(first) }
  first < min(@to, place.end())
}

// `owner` is a number that the caller chooses.
pub data Entry { span: Span, owner: Size }

// A balanced tree in a sorted list. The root of a range of entries is its middle one, whose `reach`
// is the furthest end in that range.
pub type SpanIndex { entries: List<Entry> = [], reach: List<Size> = [] }
  where reach.size == entries.size

pub fn SpanIndex.new(take entries: List<Entry> = []) -> SpanIndex {
  entries.sort_by(entry => entry.span.from)
  var reach = entries.map(entry => entry.span.to)
  _ = spread_reach(edit reach)
  SpanIndex { entries, reach }
}

fn spread_reach(edit reach: [Size]) -> Size {
  if reach.is_empty() { return 0 }
  middle = reach.size / 2
  before = spread_reach(edit reach[..middle])
  after = spread_reach(edit reach[middle + 1..])
  reach[middle] = max(reach[middle], max(before, after))
  reach[middle]
}

// Visits the owner of each span that touches the place.
pub fn SpanIndex.find(self, place: Place, visit: fn(Size)) {
  @search(0, @entries.size, place, visit)
}

// The least owner of a span that touches any of the places.
pub fn SpanIndex.first_owner(self, places: [Place]) -> Size? {
  var first: Size? = none
  for place in places {
    @find(place, owner => { first = min(owner, first else owner) })
  }

  first
}

fn SpanIndex.search(self, start: Size, end: Size, place: Place, visit: fn(Size)) {
  var low = start, high = end
  while low < high {
    middle = low + (high - low) / 2
    if @reach[middle] <= place.at { return }
    entry = @entries[middle]
    if entry.span.from >= place.end() {
      high = middle
      continue
    }

    @search(low, middle, place, visit)
    if entry.span.touches(place) { visit(entry.owner) }
    low = middle + 1
  }
}

test "the index finds just what a look at every span does" (
  ends: List<(u8, u8)>,
  at: u8,
  size: u8,
) {
  entries = List.filled_by(ends.size, owner => {
    Entry { span: Span { from: ends[owner].0, to: ends[owner].1 }, owner }
  })

  field = place.Shape.bytes(size).place(at)
  var found = List<Size>()
  index = SpanIndex.new(entries)
  index.find(field, owner => found.push(owner))
  expect index.first_owner([field]) == found.min()
  expect found.sorted() == entries.filter(each => each.span.touches(field)).map(each => each.owner)
}
