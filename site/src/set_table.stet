// A list of sets, and what has become of each.
import fields
import extra/data_table
import widgets/relative_time { RelativeTime }
import ../../share/color { Hundredths }
import ../../share/comparisons { widest }
import ../../src/sets { ShownSet }
import ./gauge { Distance }
import ./set_status { SetBadge, status_of }

data SetRow { id: Text, number: Int, lots: Text, widest: Hundredths, sent_at: Moment, status: Text }

SetRow is fields.Fields

fn SetRow.new(lot_set: ShownSet) -> SetRow {
  SetRow {
    id: lot_set.id,
    number: lot_set.number,
    lots: lot_set.picks.map(pick => copy pick.code).join(", "),
    widest: widest(lot_set.standard.target, lot_set.picks).map(gap => gap.worst()) else 0,
    sent_at: lot_set.sent.at,
    status: status_of(lot_set).label,
  }
}

pub view SetTable(all_sets: List<ShownSet>) {
  live by_id = Map.of(all_sets, it => (copy it.id, copy it))
  live rows = all_sets.map(it => SetRow(it))
  live columns = [
    data_table.column("id", "Set", sortable: false),
    data_table.column("lots", "Lots", sortable: false, cell_class: "wrap"),
    data_table.column("widest", "Widest gap"),
    data_table.column("sent_at", "Sent"),
    data_table.column("status", "Status"),
  ]
  live table = data_table.table(@rows, row => row.id, @columns)

  <data_table.Table table={@table} label="Sets" class="sets">
    view cell(row, field) {
      lot_set = @by_id.get(row.id) else return
      match field {
        "id" => <a class="row-link" href="/styles/{lot_set.style_id}/sets/{row.number}">
          "Set {row.number}"
        </a>
        "widest" => <Distance amount={row.widest} tolerance={lot_set.standard.tolerance}/>
        "sent_at" => <RelativeTime at={row.sent_at} is_past={true}/>
        "status" => <SetBadge lot_set={lot_set}/>
        else => "{row.lots}"
      }
    }
  </data_table.Table>
  if @table.page_count > 1 { <data_table.Footer table={@table} label="Pages of sets"/> }
}
