// The screens where a buyer adds a style or changes one.
import editing { Draft }
import router
import ../../share/messages
import ../../share/standard { Part, Standard }
import ../../src/styles { Details }
import ./layout { Field, Shell }
import ./readings_fields { ReadingsFields }

view NewStyleScreen() at "/new-style" in Shell {
  var draft = Draft<Details>.blank().preset((edit new) => {
    new.standard.tolerance.set(1)
    new.standard.parts.set([:body, :cuffs, :zipper_tape])
  })

  <title>"New style"</title>
  <form
    class="sheet"
    edits={edit @draft}
    key={1}
    on.submit={
      id = await Server.styles.add(form)
      router.push("/styles/{id}")
    }
  >
    <h1>"New style"</h1>
    <NameFields details={edit @draft}/>
    <StandardFields wanted={edit @draft.standard}/>
    <footer>
      <button type="button" on.click={router.push("/")}>"Cancel"</button>
      <button class="primary">"Add style"</button>
    </footer>
  </form>
}

view EditStyleScreen(id: Int) at "/styles/{id}/edit" in Shell {
  live style = await Server.styles.one(id)
  var draft = Draft.of(@style.details)

  // A set may be approved while this is open. What was typed in the standard then has to go, or the
  // rest of the form couldn't be saved.
  task drop_typing {
    restart on @style.is_locked

    if @style.is_locked { @draft.standard.set(@style.details.standard) }
  }

  <title>"Edit {@style.details.name}"</title>
  <form
    class="sheet"
    edits={edit @draft}
    key={id}
    on.submit={
      await Server.styles.update(id, form)
      router.push("/styles/{id}")
    }
  >
    <h1>"Edit style"</h1>
    <NameFields details={edit @draft}/>
    if @style.is_locked {
      <p class="alert">{messages.standard_is_locked}</p>
    } else {
      <StandardFields wanted={edit @draft.standard}/>
      <p class="muted">
        "If you change the standard, any set that's waiting has to be sent again."
      </p>
    }
    <footer>
      <button type="button" on.click={router.push("/styles/{id}")}>"Cancel"</button>
      <button class="primary">"Save"</button>
    </footer>
  </form>
}

view NameFields(edit details: Draft<Details>) {
  <div class="columns">
    <Field label="Style" placeholder="Harbor zip cardigan" value={edit @details.name} required/>
    <Field label="Color" placeholder="Deep teal" value={edit @details.color_name} required/>
  </div>
}

view StandardFields(edit wanted: Draft<Standard>) {
  live daylight = @wanted.target.daylight.value()

  fn copy_daylight() {
    lab = copy (@daylight else return)
    @wanted.target.shop.set(lab)
    @wanted.target.home.set(lab)
  }

  <fieldset class="stack">
    <legend>"Target"</legend>
    <ReadingsFields readings={edit @wanted.target}/>
    <div>
      <button type="button" class="small" disabled={@daylight is none} on.click={copy_daylight()}>
        "Use daylight for all three"
      </button>
    </div>
  </fieldset>
  <div>
    <label>
      "Tolerance (ΔE)"
      <input
        class="short"
        aria-label="Tolerance"
        inputmode="decimal"
        value={edit @wanted.tolerance}
        required
      />
      <small>
        "The furthest that a lot may be from the target or from another lot, under any light."
      </small>
    </label>
  </div>
  <fieldset>
    <legend>"Parts that have to match"</legend>
    <div class="row" style.gap="0.5rem 1.25rem">
      for part in Part.all {
        <label>
          <input type="checkbox" value={part.name} checked={edit @wanted.parts}/>{part.label}
        </label>
      }
    </div>
  </fieldset>
}
