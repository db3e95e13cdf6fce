// Where a volume comes from: the samples, or the user's recipes.
import ./contents
import ./recipes { Outline, Recipe }
import ./samples { Sample }

pub type Source = sample(Sample) | own(Outline)

pub fn Source.name(self) -> Str {
  match self {
    :sample(sample) => sample.name
    :own(outline) => outline.name
  }
}

// Samples come first, and then the user's volumes in their file's order.
pub fn Source.rank(self) -> Size {
  match self {
    :sample(sample) => Int(sample)
    :own(outline) => Sample.all.size + outline.line
  }
}

pub fn Source.recipe(self, block_size: Size) -> Recipe {
  match self {
    :sample(sample) => sample.recipe(block_size)
    :own(outline) => contents.recipe_for(outline)
  }
}

// Every volume that can be named, in order.
pub fn all(outlines: [Outline]) -> List<Source> {
  Sample.all.map(sample => Source.sample(sample)) + outlines.map(outline => Source.own(outline))
}

// The volumes with these names. With no names, it's the user's own, or else all the samples that
// the file system can hold.
pub fn chosen(names: [Text], outlines: [Outline], is_flat: Bool) -> List<Source> {
  all(outlines).filter(source => {
    if not names.is_empty() { return names.any(name => name == source.name()) }
    match source {
      :sample(sample) => outlines.is_empty() and not (is_flat and sample is :nested)
      :own(_) => true
    }
  })
}

test "the user's volumes replace the samples, but either sort may be named" {
  outlines = recipes.parse("volume zeta\nvolume v2\nvolume alpha", is_flat: false)
  (names, expected): (List<Text>, Str) =
    each(([], "zeta v2 alpha"), (["alpha", "zeta", "nested", "zeta"], "nested zeta alpha"))

  sources = chosen(names, outlines, is_flat: false)
  expect sources.map(source => "{source.name()}").join(" ") == expected
  expect every i in 1..sources.size { sources[i - 1].rank() < sources[i].rank() }
}
