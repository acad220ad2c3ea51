// The nine numbers of a target or a lot, as a row for each light.
import editing { Draft }
import ../../share/color { Lab, Light, Readings }
import ../../share/pasting { cells, parse_readings }
import ./swatches { Swatch }

pub view ReadingsFields(edit readings: Draft<Readings>) {
  var is_paste_refused = false

  // One number is left to the field that it's pasted in.
  fn paste(event: TextEvent) {
    @is_paste_refused = false
    if cells(event.text).size < 2 { return }
    event.prevent_default()
    if parse_readings(event.text) is some(pasted) {
      @readings.set(pasted)
    } else {
      @is_paste_refused = true
    }
  }

  <div class="readings" on.paste={paste(event)}>
    <div class="reading headings" aria-hidden="true">
      <span></span>
      <span>"L* " <small>"lightness"</small></span>
      <span>"a* " <small>"green–red"</small></span>
      <span>"b* " <small>"blue–yellow"</small></span>
    </div>
    <LabFields light={:daylight} lab={edit @readings.daylight}/>
    <LabFields light={:shop} lab={edit @readings.shop}/>
    <LabFields light={:home} lab={edit @readings.home}/>
    <small class="hint" class.danger={@is_paste_refused} role="status">
      if @is_paste_refused {
        "That wasn't nine readings. Copy just the numbers, in the order above."
      } else {
        "You can paste all nine numbers into any box, in the order above."
      }
    </small>
  </div>
}

// A phone's decimal keypad may have no minus sign, so only L* asks for it.
view LabFields(light: Light, edit lab: Draft<Lab>) {
  <div class="reading">
    <span class="light">
      <span class="preview">
        if @lab.value() is some(entered) { <Swatch lab={entered}/> }
      </span>
      {light.label}
    </span>
    <div>
      <input aria-label="{light.label} L*" inputmode="decimal" value={edit @lab.l} required/>
    </div>
    <div><input aria-label="{light.label} a*" value={edit @lab.a} required/></div>
    <div><input aria-label="{light.label} b*" value={edit @lab.b} required/></div>
  </div>
}
