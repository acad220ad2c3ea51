// The requests for re-dyes that aren't closed, on a dyer's or a colorist's first screen.
import widgets/relative_time { RelativeTime }
import ../../src/overview { Progress }
import ../../src/redyes { ShownRedye }
import ../../src/styles { Style }
import ./aim_card { direction }
import ./redye_section { RedyeBadge }
import ./swatches { Swatches }

data Listed { style: Style, redye: ShownRedye }

pub view RedyeList(overview: [Progress]) {
  live all = overview
    .flat_map(it => it.redyes.map(redye => Listed { style: it.style, redye }))
    .sorted_by(it => it.redye.asked.at)

  if not @all.is_empty() {
    <div class="card redyes">
      <h2>"Re-dye requests"</h2>
      <ul class="list">
        for it in @all key it.redye.id { <RedyeRow style={it.style} redye={it.redye}/> }
      </ul>
    </div>
  }
}

view RedyeRow(style: Style, redye: ShownRedye) {
  <li>
    <Swatches readings={redye.aim.readings}/>
    <div>
      <a href="/styles/{style.id}">
        "{style.details.name}, {style.details.color_name}: {redye.part.label.lower_ascii()} from {redye.house}"
      </a>
      <small>
        "Aim: {direction(redye.aim, redye.target)} · Leeway: ΔE {redye.aim.leeway} · Asked by {redye.asked.name} "
        <RelativeTime at={redye.asked.at} is_past={true}/>
        if redye.change is some(change) { ". {change}" }
      </small>
      if not redye.asked.note.is_blank() { <small class="note">"“{redye.asked.note}”"</small> }
    </div>
    <RedyeBadge status={redye.status}/>
  </li>
}
