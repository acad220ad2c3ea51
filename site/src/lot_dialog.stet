// The form where a dyer enters a lot or corrects one.
import editing { Draft }
import widgets/dialog { AlertDialog }
import widgets/toasts
import ../../share/color { Light, Readings, distance }
import ../../share/drift { drift }
import ../../share/standard { Part, Standard }
import ../../src/lots { Entry, Lot }
import ./gauge { Distance }
import ./layout { Field }
import ./readings_fields { ReadingsFields }

pub view NewLotDialog(style_id: Int, wanted: Standard, on.close) {
  var draft =
    Draft<Entry>.blank().preset((edit new) => new.part.set(wanted.parts.first() else Part.body))

  <AlertDialog class="roomy" aria-label="Enter a lot" on.close={on.close()}>
    <h2>"Enter a lot"</h2>
    <form
      edits={edit @draft}
      key={style_id}
      on.submit={
        _ = await Server.lots.add(style_id, form)
        toasts.show("The lot is in the book.", kind: :success)
        on.close()
      }
    >
      <LotFields entry={edit @draft} wanted={wanted}/>
      <footer>
        <button type="button" on.click={on.close()}>"Cancel"</button>
        <button class="primary">"Save lot"</button>
      </footer>
    </form>
  </AlertDialog>
}

pub view CorrectLotDialog(lot: Lot, wanted: Standard, on.close) {
  var draft = Draft.of(lot.entry)

  <AlertDialog class="roomy" aria-label="Correct a lot" on.close={on.close()}>
    <h2>"Correct lot {lot.entry.code}"</h2>
    <form
      edits={edit @draft}
      key={lot.id}
      on.submit={
        await Server.lots.correct(lot.id, form)
        on.close()
      }
    >
      <LotFields entry={edit @draft} wanted={wanted}/>
      <footer>
        <button type="button" on.click={on.close()}>"Cancel"</button>
        <button class="primary">"Save lot"</button>
      </footer>
    </form>
  </AlertDialog>
}

view LotFields(edit entry: Draft<Entry>, wanted: Standard) {
  <div class="pair">
    <Field label="Lot number" value={edit @entry.code} required autofocus autocomplete="off"/>
    <label>
      "For part"
      <select value={edit @entry.part}>
        // The buyer may have dropped the part that this lot was entered for.
        for part in Part.all if wanted.parts.has(part) or @entry.part.value() == part {
          <option value={part.name}>{part.label}</option>
        }
      </select>
    </label>
  </div>
  <ReadingsFields readings={edit @entry.readings}/>
  if @entry.readings.value() is some(readings) {
    <AgainstTarget readings={readings} wanted={wanted}/>
  }
  <Field
    label="Note"
    placeholder="Optional, such as the fiber or the weight"
    value={edit @entry.note}
  />
}

// Lets a dyer catch a typing mistake, or a lot that needs shading, before they save it.
view AgainstTarget(readings: Readings, wanted: Standard) {
  <dl class="against" aria-label="Distance from the target">
    for light in Light.all {
      (target, lab) = (wanted.target.under(light), readings.under(light))
      <div>
        <dt>"{light.label}, from target"</dt>
        <dd><Distance amount={distance(target, lab)} tolerance={wanted.tolerance}/></dd>
        <dd class="muted">{drift(target, lab)}</dd>
      </div>
    }
  </dl>
}
