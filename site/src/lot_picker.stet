// The lots that could be picked for one part, closest to the target first.
import page
import ../../share/color { worst_distance }
import ../../share/matching { Pick, matches }
import ../../share/standard { Part, Standard }
import ../../src/lots { Lot }
import ./bench_address { as_pick }
import ./gauge { Distance }
import ./swatches { Swatch }

pub view LotPicker(
  part: Part,
  available: [Lot],
  picks: [Pick],
  wanted: Standard,
  may_ask: Bool,
  on.pick: Pick,
  on.ask,
) {
  live candidates = available
    .filter(lot => lot.entry.part == part)
    .sorted_by(lot => worst_distance(wanted.target, lot.entry.readings))

  // After Back or a reload, the page repeats a click on a row that it knows, even one that only
  // appears later. That would pick a lot when it's corrected, so each visit has rows of its own.
  var visit = page.uuid()

  <fieldset class="picker">
    <legend><strong>{part.label}</strong><small>"ΔE to target, in the worst light"</small></legend>
    if @candidates.is_empty() {
      <p class="muted">"No dye house has a lot for this part yet."</p>
    }
    <div class="candidates">
      for lot in @candidates key "{@visit} {lot.id}" {
        <Candidate lot={lot} picks={picks} wanted={wanted} on.pick={on.pick(as_pick(lot))}/>
      }
    </div>
    if may_ask {
      <button
        class="small"
        aria-label="Ask for a re-dye of the {part.label.lower_ascii()}"
        on.click={on.ask()}
      >
        "Ask for a re-dye…"
      </button>
    }
  </fieldset>
}

view Candidate(lot: Lot, picks: [Pick], wanted: Standard, on.pick) {
  live entry = lot.entry
  live clashes = picks
    .filter(
      pick => pick.part != @entry.part
        and not matches(pick.readings, @entry.readings, wanted.tolerance)
    )
    .map(pick => pick.part.label.lower_ascii())

  <label class="candidate">
    <input
      type="radio"
      name="part-{@entry.part.name}"
      aria-label="{@entry.part.label} lot {@entry.code} from {lot.house}"
      checked={picks.any(pick => pick.lot_id == lot.id)}
      on.change={on.pick()}
    />
    <Swatch lab={@entry.readings.daylight} class="sample"/>
    <strong>{@entry.code}</strong>
    <Distance amount={worst_distance(wanted.target, @entry.readings)} tolerance={wanted.tolerance}/>
    <span class="about">
      <small>{lot.house}</small>
      match @clashes {
        [] => {}
        [only] => <small class="clash">"Clashes with {only}"</small>
        else => <small class="clash">"Clashes with {@clashes.size} parts"</small>
      }
    </span>
  </label>
}
