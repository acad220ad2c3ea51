// Inviting someone, and changing what they do.
import editing { Draft }
import widgets/toasts
import ../../src/houses { House }
import ../../src/people { Job, Person }
import ../../src/roles { Role }
import ./form_dialog { DialogFooter, FormDialog }
import ./layout { Field }

pub view InviteDialog(all_houses: [House], on.close) {
  var draft = Draft<Job>.blank()

  <FormDialog title="Invite someone" on.close={on.close()}>
    <form
      edits={edit @draft}
      key={1}
      on.submit={
        await Server.people.invite(form)
        toasts.show("They've been mailed a link.", kind: :success)
        on.close()
      }
    >
      <Field label="Their name" name="name" required autocomplete="off"/>
      <Field label="Their email" name="email" type="email" required autocomplete="off"/>
      <JobFields job={edit @draft} all_houses={all_houses}/>
      <DialogFooter submit="Invite" on.cancel={on.close()}/>
    </form>
  </FormDialog>
}

pub view JobDialog(person: Person, all_houses: [House], on.close) {
  var draft = Draft.of(person.job)

  <FormDialog title="{person.name}'s role" label="Change role" on.close={on.close()}>
    <form
      edits={edit @draft}
      key={person.id}
      on.submit={
        await Server.people.set_job(person.id, form)
        on.close()
      }
    >
      <JobFields job={edit @draft} all_houses={all_houses}/>
      <DialogFooter submit="Save" on.cancel={on.close()}/>
    </form>
  </FormDialog>
}

view JobFields(edit job: Draft<Job>, all_houses: [House]) {
  live role = @job.role.value()

  <label>
    "Role"
    <select value={edit @job.role} required>
      if @role is none { <option value="">"Choose one"</option> }
      for choice in Role.all { <option value={choice.name}>{choice.label}</option> }
    </select>
  </label>
  if @role is some(role) { <p class="muted">{what_they_do(role)}</p> }
  if @role is some(:dyer) {
    <label>
      "Dye house"
      <select value={edit @job.house_id} required>
        <option value="">
          if all_houses.is_empty() { "Add a dye house first" } else { "Choose one" }
        </option>
        for house in all_houses { <option value={house.id}>{house.name}</option> }
      </select>
    </label>
  }
}

table what_they_do(role: Role) -> Str {
  :waiting  => "Can sign in, but sees nothing."
  :dyer     => "Enters readings, and sees only their own dye house's lots."
  :colorist => "Sees every lot, and sends matching sets to the buyer."
  :buyer    => "Sets each style's target and tolerance, and approves its sets."
  :admin    => "Sees everything, and can demote or disable anyone else, including you."
}
