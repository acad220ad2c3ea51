// A style's lots, each with its distance from the target under each light.
import calls
import fields
import icons { Icon }
import locale
import extra/data_table { DataTable }
import widgets/menus
import ../../share/color { Hundredths, Light, distance }
import ../../share/drift { worst_drift }
import ../../share/matching { matches }
import ../../share/standard { Standard }
import ../../src/lots { Lot }
import ../../src/redyes { ShownRedye }
import ./gauge { Distance }
import ./lot_dialog { CorrectLotDialog }
import ./swatches { LabNumbers, Swatches }

table LotStatus | label: Str     | tone: Literal {
  locked        | "Approved"     | "primary"
  on_target     | "On target"    | "success"
  off_target    | "Off target"   | "danger"
  not_needed    | "Part dropped" | "muted"
  withdrawn     | "Withdrawn"    | "muted"
}

fn status_of(lot: Lot, wanted: Standard) -> LotStatus {
  if lot.is_locked { return :locked }
  if lot.is_withdrawn { return :withdrawn }
  if not wanted.parts.has(lot.entry.part) { return :not_needed }
  if matches(lot.entry.readings, wanted.target, wanted.tolerance) {
    :on_target
  } else {
    :off_target
  }
}

// What the table sorts, searches and filters by.
data LotRow {
  id: Text,
  code: Text,
  note: Text,
  part: Text,
  house: Text,
  daylight: Hundredths,
  shop: Hundredths,
  home: Hundredths,
  status: Text,
}

LotRow is fields.Fields

fn LotRow.new(lot: Lot, wanted: Standard) -> LotRow {
  readings = lot.entry.readings
  LotRow {
    id: lot.id,
    code: lot.entry.code,
    note: lot.entry.note,
    part: lot.entry.part.label,
    house: lot.house,
    daylight: distance(wanted.target.daylight, readings.daylight),
    shop: distance(wanted.target.shop, readings.shop),
    home: distance(wanted.target.home, readings.home),
    status: status_of(lot, wanted).label,
  }
}

fn columns_for(is_dyer: Bool) -> List<data_table.Column> {
  var columns: List<data_table.Column> = [
    data_table.column("code", "Lot", cell_class: "wrap", also_shows: ["note"]),
    data_table.column("part", "Part", filter: true),
  ]

  if not is_dyer {
    columns.push(data_table.column("house", "Dye house", filter: true, cell_class: "wrap"))
  }

  for light in Light.all {
    columns.push(data_table.column(light.name, "{light.label} ΔE"))
  }

  columns.push(data_table.column("status", "Status", filter: true))
  columns.push(data_table.actions_column("Details", width: 88))
  columns
}

pub view LotTable(
  style_lots: List<Lot>,
  wanted: Standard,
  all_redyes: [ShownRedye],
  is_dyer: Bool,
) {
  live by_id = Map.of(style_lots, lot => (copy lot.id, copy lot))
  live rows = style_lots.reversed().map(lot => LotRow(lot, wanted))
  live columns = columns_for(is_dyer)
  live table = data_table.table(@rows, row => row.id, @columns, default_sort: "part")
  var correcting_id = ""

  <DataTable table={@table} label="Lots" class="lots">
    view cell(row, field) {
      lot = @by_id.get(row.id) else return
      match field {
        "code" => <LotName lot={lot}/>
        "daylight" => <Distance amount={row.daylight} tolerance={wanted.tolerance}/>
        "shop" => <Distance amount={row.shop} tolerance={wanted.tolerance}/>
        "home" => <Distance amount={row.home} tolerance={wanted.tolerance}/>
        "status" => <Status lot={lot} wanted={wanted}/>
        "actions" => <LotButtons lot={lot} is_dyer={is_dyer} on.correct={@correcting_id = row.id}/>
        else => "{@table.cell_text(row, field)}"
      }
    }
  </DataTable>
  if @by_id.get(@correcting_id) is some(lot) {
    <CorrectLotDialog
      lot={lot}
      wanted={wanted}
      all_redyes={all_redyes}
      on.close={@correcting_id = ""}
    />
  }
}

view LotName(lot: Lot) {
  <span class="with-swatches">
    <Swatches readings={lot.entry.readings}/>
    <span class="two-lines"><strong>{lot.entry.code}</strong><small>{lot.entry.note}</small></span>
  </span>
}

view Status(lot: Lot, wanted: Standard) {
  live status = status_of(lot, wanted)

  <span class="two-lines">
    <span class="status {@status.tone}">{@status.label}</span>
    if @status is :locked {
      <small><Icon name={icons.lock}/>" Readings are locked"</small>
    }
    if @status is :off_target {
      <small>{worst_drift(wanted.target, lot.entry.readings)}</small>
    }
  </span>
}

view LotButtons(lot: Lot, is_dyer: Bool, on.correct) {
  live name = "{lot.entry.part.label} lot {lot.entry.code}"
  live decision = calls.deciding_on(lot)

  <span class="buttons">
    <menus.Popover class="ghost icon small" aria-label="Readings of {@name}" popup_label="Readings">
      view label() { <Icon name={icons.info}/> }
      <dl class="lot-readings">
        for light in Light.all {
          <dt>{light.label}</dt>
          <dd><LabNumbers lab={lot.entry.readings.under(light)}/></dd>
        }
        <dt>"Entered"</dt>
        <dd>{locale.date_time(lot.entered_at)}</dd>
      </dl>
    </menus.Popover>
    if is_dyer and not lot.is_locked {
      <menus.Menu class="ghost icon small" aria-label="Change {@name}">
        view label() { <Icon name={icons.ellipsis}/> }
        <menus.MenuItem on.click={on.correct()}>"Correct"</menus.MenuItem>
        <menus.MenuItem
          on.click={await Server.lots.set_withdrawn(@decision.seen, not lot.is_withdrawn)}
        >
          if lot.is_withdrawn { "Restore" } else { "Withdraw" }
        </menus.MenuItem>
      </menus.Menu>
    }
  </span>
}
