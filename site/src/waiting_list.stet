// The sets that somebody has to do something about, at the top of the first screen.
import widgets/relative_time { RelativeTime }
import ../../src/overview { Progress }
import ../../src/sets { ShownSet }
import ../../src/styles { Style }
import ./hand_over { HandOverButton }
import ./set_status { SetBadge, no_buyer_notice }
import ./style_title { style_title }
import ./swatches { Swatches }

data Waiting { style: Style, lot_set: ShownSet, has_buyer: Bool }

// A buyer is shown only their own styles' sets. The one that has waited longest comes first, except
// that an admin is first shown those that only they can get moving.
pub view WaitingList(overview: [Progress], without_buyer: [Int], is_buyer: Bool, is_admin: Bool) {
  live all = overview
    .filter(it => it.style.is_mine or not is_buyer)
    .flat_map(it => {
      has_buyer = not without_buyer.has(it.style.id)
      it.waiting.map(lot_set => Waiting { style: it.style, lot_set, has_buyer })
    })
    .sorted_by(it => (is_admin and it.has_buyer, it.lot_set.sent.at))

  if not @all.is_empty() {
    <div class="card waiting">
      <h2>
        if is_buyer { "Waiting for your decision" } else { "Waiting for a buyer" }
      </h2>
      <ul class="list">
        for waiting in @all key waiting.lot_set.id {
          <WaitingRow
            style={waiting.style}
            lot_set={waiting.lot_set}
            has_buyer={waiting.has_buyer}
            is_admin={is_admin}
          />
        }
      </ul>
    </div>
  }
}

view WaitingRow(style: Style, lot_set: ShownSet, has_buyer: Bool, is_admin: Bool) {
  <li>
    <Swatches readings={lot_set.standard.target}/>
    <div>
      <a href="/styles/{style.id}/sets/{lot_set.number}">
        "{style_title(style)}: set {lot_set.number}"
      </a>
      <small>
        "Sent by {lot_set.sent.name} "
        <RelativeTime at={lot_set.sent.at} is_past={true}/>
        if lot_set.change is some(change) { ". {change}" }
      </small>
      if not has_buyer {
        <div class="row no-buyer">
          <p class="warning">{no_buyer_notice}</p>
          if is_admin { <HandOverButton style={style}/> }
        </div>
      }
    </div>
    <SetBadge lot_set={lot_set}/>
  </li>
}
