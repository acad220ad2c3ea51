// Every distance in a set, under every light.
import fields
import extra/data_table
import ../../share/color { Hundredths }
import ../../share/comparisons { Comparison, compare_all }
import ../../share/drift { worst_drift }
import ../../share/matching { Pick }
import ../../share/standard { Standard }
import ./gauge { Distance }

data DistanceRow {
  name: Text,
  daylight: Hundredths,
  shop: Hundredths,
  home: Hundredths,
  drift: Text,
}

DistanceRow is fields.Fields

fn DistanceRow.new(comparison: Comparison) -> DistanceRow {
  DistanceRow {
    name: comparison.name(),
    daylight: comparison.under(:daylight),
    shop: comparison.under(:shop),
    home: comparison.under(:home),
    drift: if comparison.worst() == 0 {
      "none"
    } else {
      worst_drift(comparison.reference, comparison.readings)
    },
  }
}

pub view DistanceTable(wanted: Standard, picks: [Pick]) {
  live rows = compare_all(wanted.target, picks).map(comparison => DistanceRow(comparison))
  live columns = [
    data_table.column("name", "Distance (ΔE)"),
    data_table.column("daylight", "Daylight"),
    data_table.column("shop", "Shop light"),
    data_table.column("home", "Home light"),
    data_table.column("drift", "Largest difference", sortable: false, cell_class: "wrap wide-only"),
  ]
  var query = data_table.Query { page_size: 50 }  // Seven parts make 28 rows, and all have to show.
  live table = data_table.table(@rows, row => row.name, @columns, @query, on.query: @query = value)

  <data_table.Table
    table={@table}
    label="Distances"
    class="distances"
    empty="Pick a lot to see its distances."
  >
    view cell(row, field) {
      match field {
        "daylight" => <Distance amount={row.daylight} tolerance={wanted.tolerance}/>
        "shop" => <Distance amount={row.shop} tolerance={wanted.tolerance}/>
        "home" => <Distance amount={row.home} tolerance={wanted.tolerance}/>
        "drift" => <span class="muted">{row.drift}</span>
        else => "{row.name}"
      }
    }
  </data_table.Table>
}
