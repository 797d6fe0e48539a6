// The table of where each color has got to.
import fields
import extra/data_table
import ../rules/card { Tally }
import ../rules/paint { Pigment }
import ./parts { Dot }

data Count { pigment: Pigment, wet: Int, dried: Int, on_guard: Int, poured: Int }
Count is fields.Fields

// There's a row for each color that has been poured.
fn counts_in(tally: Tally) -> List<Count> {
  Pigment.all.filter(pigment => tally.poured.of(pigment) > 0).map(pigment => Count {
    pigment,
    wet: tally.wet.of(pigment),
    dried: tally.dried.of(pigment),
    on_guard: tally.on_guard.of(pigment),
    poured: tally.poured.of(pigment),
  })
}

fn number_column(field: Str, label: Str) -> data_table.Column {
  data_table.column(field, label, sortable: false, numeric: true)
}

pub view Counts(tally: Tally, title: Str = "Every speck, counted") {
  live columns = [
    data_table.column("pigment", "Color", sortable: false),
    number_column("wet", "Wet"),
    number_column("dried", "+ Dry"),
    number_column("on_guard", "+ Guard"),
    number_column("poured", "= Poured"),
  ]
  live table = data_table.table(counts_in(tally), count => Text(count.pigment.name), @columns)

  <section class="counts">
    <h2>{title}</h2>
    <data_table.Table
      table={@table}
      label="Specks of paint"
      empty="Nothing has been poured on this card."
      cards={false}
    >
      view cell(count, field) {
        match field {
          "wet" => "{count.wet.with_commas()}"
          "dried" => "{count.dried.with_commas()}"
          "on_guard" => "{count.on_guard.with_commas()}"
          "poured" => "{count.poured.with_commas()}"
          else => {
            <Dot pigment={count.pigment}/>
            <span class="sr-only">{count.pigment.label}</span>
          }
        }
      }
    </data_table.Table>
  </section>
}
