// Draws tiny volumes whose checksums can move, and says what a trial has to do with them. It shares
// no code with the walk of a layout. bench.tests compares the two.
import crc
import sim

const volume_size = 32

// `count_of` is the first byte of the structure at that position.
type Input = nothing | byte_at(Size) | count_of(Size)

// A number in a layout: `base`, plus perhaps `here`, plus an input.
type Term { base: Int, adds_here: Bool, input: Input }

// How a structure is found. If there's a `count`, it's the second of that many.
type Link { parent: Size, at: Term, count: Term?, condition: Term }

// Every structure starts with a count, and its checksum follows, which may be left out.
type Structure { link: Link?, condition: Term, sum_size: Size, from: Term, to: Term }

// `addresses` are the structures', in the clean volume.
pub type World {
  pub readonly clean: List<u8>,
  blank: u8,
  addresses: List<Int>,
  structures: List<Structure>,
}

type Range = (Int, Int)

fn meet(a: Range, b: Range) -> Bool { max(a.0, b.0) < min(a.1, b.1) }

fn is_in(at: Int, range: Range) -> Bool { range.0 <= at < range.1 }

fn sum_of(bytes: [u8], range: Range, place: Range) -> List<u8> {
  covered = List.filled_by(range.1 - range.0, i => {
    if is_in(range.0 + i, place) { u8(0) } else { bytes[range.0 + i] }
  })

  number: u32 = if place.1 - place.0 == 1 {
    u8.wrap(covered.sum(byte => Int(byte)))
  } else {
    crc.HighCrc.of(0x1021, 16).update_raw(0, covered)
  }

  copy number.le_bytes()[..place.1 - place.0]
}

// Unless some cover each other, each round puts at least one more right.
fn seal(edit bytes: List<u8>, sums: [(Range, Range)]) {
  for _ in sums {
    for (range, place) in sums {
      sum = sum_of(bytes, range, place)
      bytes[place.0..place.1].copy_from(sum)
    }
  }
}

// Its checksums may cover each other in a circle, and then it can't be mapped.
pub fn any_world() -> World {
  blank: u8 = sim.one_of([0, 0xff])
  var clean = List.filled_by(volume_size, _ => sim.one_of([blank, blank, blank, blank, 1, 2]))
  var addresses = List<Int>(), sums = List<(Range, Range)>(), next = 0
  for _ in 0..2 + Sim.below(3) {
    place = (next + 1, next + 1 + sim.one_of([1, 2, 0]))
    from = sim.one_of([0, 0, next, Sim.below(24)])
    to = sim.one_of([max(from, next), max(from, place.1), from + Sim.below(8)])
    clean[next] = u8(1 + Sim.below(3))
    addresses.push(next)
    sums.push(((from, to), place))
    next = place.1 + Sim.below(6)
  }

  seal(edit clean, sums)
  var world = World { clean, blank, addresses, structures: [] }
  for own, ((from, to), place) in sums {
    var link: Link? = none
    if own > 0 {
      parent = Sim.below(own)
      link = Link {
        parent,
        at: world.any_term(addresses[own], parent, 2),
        count: if Sim.below(4) == 3 { world.any_term(2, parent, 2) } else { none },
        condition: world.any_term(1, parent, 8),
      }
    }

    always = Term { base: 1, adds_here: false, input: :nothing }
    world.structures.push(Structure {
      link,
      condition: always,
      sum_size: place.1 - place.0,
      from: always,
      to: always,
    })

    world.structures[own].condition = world.any_term(1, own, 8)
    world.structures[own].from = world.any_term(from, own, 8)
    world.structures[own].to = world.any_term(to, own, 3)
  }

  world
}

// A term that has this value in the clean volume. One in `rarity` has an input.
fn World.any_term(self, value: Int, owner: Size, rarity: Size) -> Term {
  input: Input = match (Sim.below(rarity), Sim.below(6)) {
    (0, 5) => :byte_at(Sim.below(volume_size))
    (0, _) => :count_of(sim.one_of(@route_to(owner)))
    else => :nothing
  }

  term = Term { base: 0, adds_here: Sim.below(2) == 1, input }
  rest = @view(@clean).value(term, owner) else panic("it reads the clean volume")
  Term { ..term, base: value - rest }
}

fn World.route_to(self, last: Size) -> List<Size> {
  if @structures[last].link is some(link) { @route_to(link.parent) + [last] } else { [last] }
}

fn Term.text(self) -> Text {
  input = match @input {
    :nothing => "0"
    :byte_at(at) => "u8[{at}]"
    :count_of(structure) => "{name_of(structure)}.n"
  }

  "({if @adds_here { "here + " } else { "" }}{input} + {max(@base, 0)} - {max(-@base, 0)})"
}

fn name_of(structure: Size) -> Text {
  if structure == 0 { "root" } else { "s{structure}" }
}

pub fn World.layout(self) -> Text {
  var text = "blank {@blank}\n"
  for own, structure in @structures {
    text.add("structure {name_of(own)} if {structure.condition.text()}\n0 u8 n count\n")
    if structure.sum_size > 0 {
      kind = if structure.sum_size == 1 {
        "u8 sum checksum sum8"
      } else {
        "u16 sum checksum crc16_xmodem"
      }

      text.add("1 {kind} from {structure.from.text()} to {structure.to.text()}\n")
    }

    for child, other in @structures {
      link = other.link else continue
      if link.parent != own { continue }
      counting = if link.count is some(count) {
        "+ i - 1 for {count.text()} if i == 1 and"
      } else {
        "if"
      }

      text.add("has {name_of(child)} at {link.at.text()} {counting} {link.condition.text()}\n")
    }
  }

  text
}

// Some bytes, and where the structures are taken to be in them.
type View { bytes: List<u8>, addresses: List<Int?> }

fn World.view(self, bytes: [u8]) -> View {
  View { bytes, addresses: @addresses.map(at => some(at)) }
}

// Each structure is where its link now says, whatever the conditions do.
fn World.followed(self, bytes: [u8]) -> View {
  var view = @view(bytes)
  for own, structure in @structures {
    link = structure.link else continue
    at = view.value(link.at, link.parent)
    view.addresses[own] = if at is some(number) and number >= 0 { at } else { none }
  }

  view
}

fn View.input_at(self, term: Term) -> Int? {
  match term.input {
    :nothing => none
    :byte_at(at) => at
    :count_of(structure) => @addresses[structure]
  }
}

fn View.value(self, term: Term, owner: Size) -> Int? {
  here = try @addresses[owner]
  input = if term.input is :nothing { 0 } else { Int(try @bytes.get(try @input_at(term))) }
  term.base + input + if term.adds_here { here } else { 0 }
}

// A checksum's range and its place.
fn World.sum_in(self, view: View, own: Size) -> (Range, Range)? {
  structure = @structures[own]
  (from, to) = (try view.value(structure.from, own), try view.value(structure.to, own))
  at = 1 + try view.addresses[own]
  if not (0 <= from <= to <= volume_size) or at + structure.sum_size > volume_size { return none }
  ((from, to), (at, at + structure.sum_size))
}

fn World.clean_sum(self, own: Size) -> (Range, Range) {
  @sum_in(@view(@clean), own) else panic("the clean volume is in order")
}

fn World.leads_to(self, view: View, last: Size) -> Bool {
  @route_to(last).all(own => {
    structure = @structures[own]
    view.addresses[own] is some(at)
      and at < volume_size
      and view.value(structure.condition, own) is some(met)
      and met != 0
      and (structure.link is not some(link) or view.follows(link))
  })
}

fn View.follows(self, link: Link) -> Bool {
  if link.count is some(count) and (@value(count, link.parent) else 0) < 2 { return false }
  (@value(link.condition, link.parent) else 0) != 0
}

// The structures that have a checksum, other than the field.
fn World.others(self, field: Range) -> List<Size> {
  List
    .filled_by(@structures.size, own => Size(own))
    .filter(own => @structures[own].sum_size > 0 and @clean_sum(own).1 != field)
}

// Only a checksum over the field moves.
fn World.view_for(self, own: Size, field: Range, bytes: [u8]) -> View {
  if meet(@clean_sum(own).0, field) { @followed(bytes) } else { @view(bytes) }
}

// Whether every checksum but the field is right, at the address that these bytes give it.
pub fn World.accepts(self, bytes: [u8], field: (Int, Int)) -> Bool {
  @others(field).all(own => {
    view = @view_for(own, field, bytes)
    (range, place) = @sum_in(view, own) else return false
    bytes[place.0..place.1] == sum_of(bytes, range, place)
      and (place == @clean_sum(own).1 or @leads_to(view, own))
  })
}

fn World.is_in_a_field(self, at: Int) -> Bool {
  any own, start in @addresses { start <= at <= start + @structures[own].sum_size }
}

fn World.may_take(self, own: Size, at: Int) -> Bool {
  (range, place) = @clean_sum(own)
  is_in(at, place) or (not @is_in_a_field(at) and (is_in(at, range) or @clean[at] == @blank))
}

// Whether a corrected trial may change this byte. `planted` has just the field's error.
pub fn World.may_change(self, at: Int, planted: [u8], field: (Int, Int)) -> Bool {
  @others(field).any(own => {
    start = @view_for(own, field, planted).addresses[own] else return false
    start < at <= start + @structures[own].sum_size and @may_take(own, at)
  })
}

// A trial is `tangled` if checksums cover each other, or a term reads one. Then the order of the
// corrections decides whether they come out right.
pub type Fate = corrected(List<u8>) | unfixable | tangled

pub fn World.fate(self, planted: [u8], field: (Int, Int)) -> Fate {
  var sums = List<(Range, Range)>(), inputs = List<Int>(), places = List<Range>(), is_lost = false
  for own in @others(field) {
    view = @view_for(own, field, planted)
    for structure in @structures {
      terms = [structure.from, structure.to, structure.link?.at else structure.to]
      inputs.append(terms.filter_map(term => view.input_at(term)))
    }

    at = 1 + (view.addresses[own] else return :unfixable)
    place = (at, at + @structures[own].sum_size)
    if place.1 > volume_size or any byte in place.0..place.1 { not @may_take(own, byte) } {
      return :unfixable
    }

    places.push(place)
    if @sum_in(view, own) is some(sum) { sums.push(sum) } else { is_lost = true }
  }

  if places.any(place => inputs.any(at => is_in(at, place))) or has_circle(sums) { return :tangled }
  var bytes = copy planted
  seal(edit bytes, sums)
  if not is_lost and @accepts(bytes, field) { :corrected(bytes) } else { :unfixable }
}

// Two that share a byte count as a circle too.
fn has_circle(take sums: List<(Range, Range)>) -> Bool {
  loop {
    left = sums.filter(outer => sums.any(inner => {
      inner != outer and (meet(outer.0, inner.1) or meet(outer.1, inner.1))
    }))

    if left.size == sums.size { return not left.is_empty() }
    sums = left
  }
}
