// How an admin gives a style to another buyer, as when its own has left.
import ../../src/people
import ../../src/styles { Style }
import ./form_dialog { DialogFooter, FormDialog }
import ./style_title { style_title }

pub view HandOverButton(style: Style) {
  var is_open = false

  <button on.click={@is_open = true}>"Change buyer…"</button>
  if @is_open {
    <HandOverDialog style={style} on.close={@is_open = false}/>
  }
}

view HandOverDialog(style: Style, on.close) {
  live everyone = Server.people.list()
  live buyers = (@everyone else []).filter(it => it.job.role is :buyer and not it.is_disabled)

  // A buyer whose invitation was withdrawn no longer has a name.
  live old_buyer = if style.buyer.is_empty() { "the last buyer" } else { style.buyer }

  <FormDialog title="Change buyer" subtitle={style_title(style)} on.close={on.close()}>
    <form
      on.submit={
        await Server.styles.hand_over(style.id, form)
        on.close()
      }
    >
      <p>"They'll take {@old_buyer}'s place in editing this style and deciding on its sets."</p>
      <label>
        "New buyer"
        <select name="buyer_id" required>
          <option value="">"Choose one"</option>
          for buyer in @buyers {
            <option value={buyer.id}>"{buyer.name} ({buyer.email})"</option>
          }
        </select>
      </label>
      <DialogFooter submit="Hand over" on.cancel={on.close()}/>
    </form>
  </FormDialog>
}
