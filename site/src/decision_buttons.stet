// What the buyer and the colorist can do to a set that's waiting.
import icons { Icon }
import widgets/dialog { AlertDialog }
import ../../share/messages
import ../../src/decisions
import ../../src/sets { ShownSet }

type Question = approve | decline

pub view BuyerButtons(lot_set: ShownSet) {
  var question: Question? = none

  <button on.click={@question = :decline}>"Decline…"</button>
  if lot_set.change is none and lot_set.is_sent_by_me {
    <p class="muted">{messages.sent_by_you}</p>
  } else if lot_set.change is none {
    <button class="primary" on.click={@question = :approve}>
      <Icon name={icons.check}/>"Approve…"
    </button>
  }
  match @question {
    some(:approve) => <ApproveDialog lot_set={lot_set} on.close={@question = none}/>
    some(:decline) => <DeclineDialog lot_set={lot_set} on.close={@question = none}/>
    none => {}
  }
}

view ApproveDialog(lot_set: ShownSet, on.close) {
  <AlertDialog aria-label="Approve this set?" on.close={on.close()}>
    <h2>"Approve set {lot_set.number}?"</h2>
    <p>"This locks its {lot_set.picks.size} lots and the style's standard. It can't be undone."</p>
    <form on.submit={await Server.decisions.approve(lot_set.style_id, lot_set.number, form)}>
      <label>"Note" <textarea name="note" placeholder="Optional"></textarea></label>
      <footer>
        <button type="button" on.click={on.close()}>"Cancel"</button>
        <button class="primary">"Approve and lock"</button>
      </footer>
    </form>
  </AlertDialog>
}

view DeclineDialog(lot_set: ShownSet, on.close) {
  <AlertDialog aria-label="Decline this set?" on.close={on.close()}>
    <h2>"Decline set {lot_set.number}?"</h2>
    <form on.submit={await Server.decisions.decline(lot_set.style_id, lot_set.number, form)}>
      <div><label>"Tell the colorist why" <textarea name="note" required></textarea></label></div>
      <footer>
        <button type="button" on.click={on.close()}>"Cancel"</button>
        <button class="danger">"Decline set"</button>
      </footer>
    </form>
  </AlertDialog>
}

pub view TakeBackButton(lot_set: ShownSet) {
  <button
    on.click={
      detail = "The buyer will no longer be able to approve it."
      if await dialog.confirm(
        "Take back set {lot_set.number}?",
        detail: detail,
        accept: "Take it back",
      ) {
        await Server.decisions.take_back(lot_set.style_id, lot_set.number)
      }
    }
  >
    "Take back…"
  </button>
}
