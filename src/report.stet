// What the commands print.
import unicode
import ./bench { Bench }
import ./wording

pub fn field_map(bench: Bench) -> Text {
  block_size = bench.clean.geometry.block_size
  var rows: List<List<Text>> = [["block", "byte", "field", "kind", "value"]]
  for field in bench.map.fields {
    rows.push([
      "{field.place.at / block_size}",
      "{field.place.at % block_size}",
      wording.field_label(field),
      wording.kind_name(field.kind),
      wording.value_text(field, field.place.read(bench.clean)),
    ])
  }

  "{volume_line(bench)}\n{unicode.format_table(rows, [:right, :right])}"
}

fn volume_line(bench: Bench) -> Text {
  structures = bench.map.instances.size.with_noun("structure", "structures")
  fields = bench.map.fields.size.with_noun("field", "fields")
  "{bench.sample.name}: {structures}, {fields}, {bench.allowance} steps allowed per trial"
}
