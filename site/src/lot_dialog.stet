// The form where a dyer enters a lot or corrects one. Each has a view for its own draft and call,
// and `LotForm` has the rest. One draft of an optional could serve both, but it would refuse an
// empty lot number in other words.
import editing { Draft }
import widgets/toasts
import ../../share/color { Light, Readings, distance }
import ../../share/drift { drift }
import ../../share/standard { Part, Standard, Tolerance }
import ../../src/lots { Entry, Lot }
import ../../src/redyes { ShownRedye }
import ./form_dialog { DialogFooter, FormDialog }
import ./gauge { Distance }
import ./layout { Field }
import ./readings_fields { ReadingsFields }

// `house_id` is the dyer's house when this opened, and doesn't follow a move.
pub view NewLotDialog(
  style_id: Int,
  house_id: Text,
  wanted: Standard,
  all_redyes: [ShownRedye],
  on.close,
) {
  var draft =
    Draft<Entry>.blank().preset((edit new) => new.part.set(wanted.parts.first() else Part.body))

  <FormDialog title="Enter a lot" is_roomy={true} on.close={on.close()}>
    <form
      edits={edit @draft}
      key={style_id}
      on.submit={
        _ = await Server.lots.add(style_id, house_id, form)
        toasts.show("The lot is in the book.", kind: :success)
        on.close()
      }
    >
      <LotForm entry={edit @draft} wanted={wanted} requests={all_redyes} on.cancel={on.close()}/>
    </form>
  </FormDialog>
}

pub view CorrectLotDialog(lot: Lot, wanted: Standard, all_redyes: [ShownRedye], on.close) {
  var draft = Draft.of(lot.entry)
  live answered = all_redyes.filter(it => it.answers.any(answer => answer.lot_id == lot.id))

  <FormDialog
    title="Correct lot {lot.entry.code}"
    label="Correct a lot"
    is_roomy={true}
    on.close={on.close()}
  >
    <form
      edits={edit @draft}
      key={lot.id}
      on.submit={
        await Server.lots.correct(lot.id, form)
        on.close()
      }
    >
      <LotForm entry={edit @draft} wanted={wanted} requests={@answered} on.cancel={on.close()}/>
    </form>
  </FormDialog>
}

// This also measures the lot against each of `requests` that's for its part and isn't closed.
view LotForm(edit entry: Draft<Entry>, wanted: Standard, requests: [ShownRedye], on.cancel) {
  <div class="pair">
    <Field label="Lot number" value={edit @entry.code} required autofocus autocomplete="off"/>
    <label>
      "For part"
      <select value={edit @entry.part}>
        // The buyer may have dropped the part that this lot was entered for.
        for part in Part.all if wanted.parts.has(part) or @entry.part.value() == part {
          <option value={part.name}>{part.label}</option>
        }
      </select>
    </label>
  </div>
  <ReadingsFields readings={edit @entry.readings}/>
  if @entry.readings.value() is some(readings) {
    <Against name="target" reference={wanted.target} limit={wanted.tolerance} readings={readings}/>
    for redye in requests if redye.status is not :closed and @entry.part.value() == redye.part {
      <Against
        name="aim"
        reference={redye.aim.readings}
        limit={redye.aim.leeway}
        readings={readings}
      />
      <p class="muted leeway">
        "The re-dye request allows ΔE {redye.aim.leeway} from its aim."
        if redye.change is some(change) { " It's out of date. {change}" }
      </p>
    }
  }
  <Field
    label="Note"
    placeholder="Optional, such as the fiber or the weight"
    value={edit @entry.note}
  />
  <DialogFooter submit="Save lot" on.cancel={on.cancel()}/>
}

// Lets a dyer catch a typing mistake, or a lot that needs shading, before they save it.
view Against(name: Str, reference: Readings, limit: Tolerance, readings: Readings) {
  <dl class="against" aria-label="Distance from the {name}">
    for light in Light.all {
      (from, lab) = (reference.under(light), readings.under(light))
      <div>
        <dt>"{light.label}, from {name}"</dt>
        <dd><Distance amount={distance(from, lab)} tolerance={limit}/></dd>
        <dd class="muted">{drift(from, lab)}</dd>
      </div>
    }
  </dl>
}
