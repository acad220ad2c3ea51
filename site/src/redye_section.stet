// A style's requests for re-dyes, each with its aim and its answers.
import locale
import ../../src/account { Me }
import ../../src/redyes { ShownRedye }
import ./aim_card { AimCard }
import ./bench_address { link_to_answer }
import ./gauge { Distance }
import ./redye_parts { CloseButton, FilledBy, RedyeBadge, kept_lots }
import ./viewer

pub view RedyeSection(all: [ShownRedye], me: Me) {
  <section>
    <h2>"Re-dye requests"</h2>
    for redye in all {
      <RedyeCard redye={redye} me={me}/>
    }
  </section>
}

view RedyeCard(redye: ShownRedye, me: Me) {
  live is_dyer = viewer.is_dyer(me)

  <article class="card redye">
    <div class="row">
      <h3>"{redye.part.label} from {redye.house}"</h3>
      <RedyeBadge status={redye.status}/>
      if me.allowed.has(:ask_for_redyes) and redye.status is not :closed {
        <CloseButton redye={redye}/>
      }
    </div>
    <p class="muted asked">"Asked by {redye.asked.name}, {locale.date_time(redye.asked.at)}"</p>
    if redye.filled is some(filled) { <FilledBy style_id={redye.style_id} filled={filled}/> }
    if not redye.asked.note.is_blank() { <p class="note">"“{redye.asked.note}”"</p> }
    if redye.change is some(change) {
      <p class="alert warning">"{change} A lot that meets this aim may no longer match."</p>
    }
    <AimCard aim={redye.aim} target={redye.target}/>
    if not @is_dyer { <p class="kept">{kept_lots(redye.kept)}</p> }
    if redye.answers.is_empty() { <p class="muted">"No answers"</p> }
    for answer in redye.answers {
      <p class="row answer">
        if @is_dyer {
          <strong>{answer.code}</strong>
        } else {
          <a href={link_to_answer(redye, answer)} aria-label="Open {answer.code} on the bench">
            {answer.code}
          </a>
        }
        if answer.meets {
          <Distance amount={answer.distance} tolerance={redye.aim.leeway}/>
          <span class="muted">"Meets the aim"</span>
        } else {
          // `Distance` would mark this in red, which reads as a rejection.
          <span class="amount number">"{answer.distance}"</span>
          <span class="muted">"Misses the aim, but may still match"</span>
        }
      </p>
    }
  </article>
}
