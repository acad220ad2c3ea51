// What the buyer and the colorist can do to a set that's waiting.
import icons { Icon }
import widgets/dialog
import ../../share/messages
import ../../src/decisions
import ../../src/sets { ShownSet }
import ./form_dialog { DialogFooter, FormDialog }

type Question = approve | decline

pub view BuyerButtons(lot_set: ShownSet) {
  var question: Question? = none

  <button on.click={@question = :decline}>"Decline…"</button>
  if lot_set.change is none and lot_set.is_sent_by_me {
    <p class="muted">{messages.sent_by_you}</p>
  } else if lot_set.change is none {
    <button class="primary" on.click={@question = :approve}>
      <Icon name={icons.check}/>"Approve…"
    </button>
  }
  match @question {
    some(:approve) => <ApproveDialog lot_set={lot_set} on.close={@question = none}/>
    some(:decline) => <DeclineDialog lot_set={lot_set} on.close={@question = none}/>
    none => {}
  }
}

view ApproveDialog(lot_set: ShownSet, on.close) {
  <FormDialog title="Approve set {lot_set.number}?" label="Approve this set?" on.close={on.close()}>
    <p>"This locks its {lot_set.picks.size} lots and the style's standard. It can't be undone."</p>
    <form on.submit={await Server.decisions.approve(lot_set.style_id, lot_set.number, form)}>
      <label>"Note" <textarea name="note" placeholder="Optional"></textarea></label>
      <DialogFooter submit="Approve and lock" on.cancel={on.close()}/>
    </form>
  </FormDialog>
}

view DeclineDialog(lot_set: ShownSet, on.close) {
  <FormDialog title="Decline set {lot_set.number}?" label="Decline this set?" on.close={on.close()}>
    <form on.submit={await Server.decisions.decline(lot_set.style_id, lot_set.number, form)}>
      <div><label>"Tell the colorist why" <textarea name="note" required></textarea></label></div>
      <DialogFooter submit="Decline set" is_destructive={true} on.cancel={on.close()}/>
    </form>
  </FormDialog>
}

pub view TakeBackButton(lot_set: ShownSet) {
  <button
    on.click={
      detail = "The buyer will no longer be able to approve it."
      if await dialog.confirm(
        "Take back set {lot_set.number}?",
        detail: detail,
        accept: "Take it back",
      ) {
        await Server.decisions.take_back(lot_set.style_id, lot_set.number)
      }
    }
  >
    "Take back…"
  </button>
}
