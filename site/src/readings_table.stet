// The target and the lots of a set, with the numbers that it was judged on.
import fields
import extra/data_table
import ../../share/color { Light, Readings }
import ../../src/sets { ShownSet }
import ./renamed { Renamed }
import ./swatches { Swatch }

data ReadingsRow { part: Text, code: Text, house: Text, house_today: Text, readings: Readings }

ReadingsRow is fields.Fields

fn rows_of(lot_set: ShownSet) -> List<ReadingsRow> {
  var rows: List<ReadingsRow> = [
    ReadingsRow {
      part: "Target",
      code: "",
      house: "",
      house_today: "",
      readings: lot_set.standard.target,
    },
  ]

  for i, pick in lot_set.picks {
    rows.push(ReadingsRow {
      part: pick.part.label,
      code: pick.code,
      house: lot_set.names.houses.get(i) else "",
      house_today: lot_set.todays_names.houses.get(i) else "",
      readings: pick.readings,
    })
  }

  rows
}

pub view ReadingsTable(lot_set: ShownSet) {
  live rows = rows_of(lot_set)
  live columns = [
    data_table.column("part", "Part", sortable: false),
    data_table.column("code", "Lot", sortable: false, cell_class: "wrap"),
    data_table.column("daylight", "Daylight", has_data: false),
    data_table.column("shop", "Shop light", has_data: false),
    data_table.column("home", "Home light", has_data: false),
  ]
  live table = data_table.table(@rows, row => row.part, @columns)

  <data_table.Table table={@table} label="Readings" class="readings-table">
    view cell(row, field) {
      if Light.from_name(field) is some(light) {
        lab = row.readings.under(light)
        <span class="with-swatches number"><Swatch lab={lab}/>"{lab.l}, {lab.a}, {lab.b}"</span>
      } else if field == "code" {
        if not row.code.is_empty() {
          <span class="two-lines">
            <strong>{row.code}</strong>
            <small>{row.house}</small>
            <Renamed kept={row.house} today={row.house_today}/>
          </span>
        }
      } else {
        "{row.part}"
      }
    }
  </data_table.Table>
}
