// The form where a colorist asks a dye house for a re-dye.
import widgets/toasts
import ../../share/aiming { advise }
import ../../src/redyes { Question }
import ./aim_card { AimCard }
import ./form_dialog { DialogFooter, FormDialog }
import ./redye_parts { kept_lots }

// `question` doesn't follow the book. If it did, a lot that was withdrawn while the colorist typed
// would drop out of the request unnoticed.
pub view RedyeDialog(style_id: Int, question: Question, on.close) {
  live advice = advise(question.standard, question.kept)
  live all_houses = Server.redyes.houses_to_ask()

  <FormDialog
    title="Ask for a re-dye of the {question.part.label.lower_ascii()}"
    label="Ask for a re-dye"
    subtitle={kept_lots(question.kept)}
    is_roomy={true}
    on.close={on.close()}
  >
    match @advice {
      // allow(unchecked-edit): the form only adds a request, and its fields start blank.
      :aim(aim) => <form
        on.submit={
          _ = await Server.redyes.ask(style_id, question, form)
          toasts.show("The dye house has been asked.", kind: :success)
          on.close()
        }
      >
        <AimCard aim={aim} target={question.standard.target}/>
        <label>
          "Dye house"
          <select name="house_id" required>
            <option value="">"Choose one"</option>
            for house in @all_houses else [] { <option value={house.id}>{house.name}</option> }
          </select>
        </label>
        <label>"Note" <textarea name="note" placeholder="Optional"></textarea></label>
        <p class="muted">
          "The dye house will see the aim, the leeway and your note, but not the kept lots."
        </p>
        <DialogFooter submit="Ask for the re-dye" on.cancel={on.close()}/>
      </form>
      :refused(why) => {
        <p class="alert warning">{why.message}</p>
        <DialogFooter submit={none} on.cancel={on.close()}/>
      }
    }
  </FormDialog>
}
