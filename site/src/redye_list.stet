// The requests for re-dyes that aren't closed, on a dyer's or a colorist's first screen. Those that
// are filled are folded away, so that they don't bury the ones that still need dyeing.
import widgets/relative_time { RelativeTime }
import ../../src/overview { Progress }
import ../../src/redyes { ShownRedye }
import ../../src/styles { Style }
import ./aim_card { direction }
import ./redye_parts { CloseButton, FilledBy, RedyeBadge }
import ./style_title { style_title }
import ./swatches { Swatches }

data Listed { style: Style, redye: ShownRedye }

pub view RedyeList(overview: [Progress], may_close: Bool) {
  live all = overview
    .flat_map(it => it.redyes.map(redye => Listed { style: it.style, redye }))
    .sorted_by(it => it.redye.asked.at)
  live unfilled = @all.filter(it => it.redye.filled is none)
  live filled = @all.filter(it => it.redye.filled is not none)

  if not @all.is_empty() {
    <div class="card redyes">
      <h2>"Re-dye requests"</h2>
      if not @unfilled.is_empty() {
        <ul class="list">
          for it in @unfilled key it.redye.id { <RedyeRow style={it.style} redye={it.redye}/> }
        </ul>
      }
      if not @filled.is_empty() {
        <details>
          <summary>"Filled ({@filled.size})"</summary>
          <ul class="list">
            for it in @filled key it.redye.id {
              <RedyeRow style={it.style} redye={it.redye} may_close={may_close}/>
            }
          </ul>
        </details>
      }
    </div>
  }
}

view RedyeRow(style: Style, redye: ShownRedye, may_close: Bool = false) {
  <li>
    <Swatches readings={redye.aim.readings}/>
    <div>
      <a href="/styles/{style.id}">
        "{style_title(style)}: {redye.part.label.lower_ascii()} from {redye.house}"
      </a>
      <small>
        "Aim: {direction(redye.aim, redye.target)} · Leeway: ΔE {redye.aim.leeway} · Asked by {redye.asked.name} "
        <RelativeTime at={redye.asked.at} is_past={true}/>
        if redye.change is some(change) { ". {change}" }
      </small>
      if not redye.asked.note.is_blank() { <small class="note">"“{redye.asked.note}”"</small> }
      if redye.filled is some(filled) {
        <div class="row">
          <FilledBy style_id={style.id} filled={filled}/>
          if may_close { <CloseButton redye={redye}/> }
        </div>
      }
    </div>
    <RedyeBadge status={redye.status}/>
  </li>
}
