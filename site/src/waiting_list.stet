// The sets that somebody has to do something about, at the top of the first screen.
import widgets/relative_time { RelativeTime }
import ../../src/overview { Progress }
import ../../src/sets { ShownSet }
import ../../src/styles { Style }
import ./set_table { StatusBadge }
import ./swatches { Swatches }

data Waiting { style: Style, lot_set: ShownSet }

// A buyer is shown only their own styles' sets. The one that has waited longest comes first.
pub view WaitingList(overview: [Progress], is_buyer: Bool) {
  live all = overview
    .filter(it => it.style.is_mine or not is_buyer)
    .flat_map(it => it.waiting.map(lot_set => Waiting { style: it.style, lot_set }))
    .sorted_by(it => it.lot_set.sent.at)

  if not @all.is_empty() {
    <div class="card waiting">
      <h2>
        if is_buyer { "Waiting for your decision" } else { "Waiting for a buyer" }
      </h2>
      <ul class="list">
        for waiting in @all key waiting.lot_set.id {
          <WaitingRow style={waiting.style} lot_set={waiting.lot_set}/>
        }
      </ul>
    </div>
  }
}

view WaitingRow(style: Style, lot_set: ShownSet) {
  <li>
    <Swatches readings={lot_set.standard.target}/>
    <div>
      <a href="/styles/{style.id}/sets/{lot_set.number}">
        "{style.details.name}, {style.details.color_name}: set {lot_set.number}"
      </a>
      <small>
        "Sent by {lot_set.sent.name} "
        <RelativeTime at={lot_set.sent.at} is_past={true}/>
        if lot_set.change is some(change) { ". {change}" }
      </small>
    </div>
    <StatusBadge lot_set={lot_set}/>
  </li>
}
