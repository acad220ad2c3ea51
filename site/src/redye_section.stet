// A style's requests for re-dyes, each with its aim and its answers.
import locale
import widgets/dialog
import ../../src/account { Me }
import ../../src/filling { Filled }
import ../../src/redyes { ShownRedye, Status }
import ./aim_card { AimCard }
import ./bench_address { link_to_answer }
import ./gauge { Distance }
import ./redye_dialog { kept_lots }

table tone(status: Status) -> Literal {
  :closed      => "muted"
  :out_of_date => "warning"
  :met         => "success"
  :open        => "primary"
}

pub view RedyeBadge(status: Status) { <span class="badge {tone(status)}">{status.label}</span> }

pub view FilledBy(style_id: Int, filled: Filled) {
  <p class="filled-by">
    match filled {
      :by_set(number) => <a href="/styles/{style_id}/sets/{number}">"Filled by set {number}"</a>
      :by_own_lot => "Filled by an approved lot of yours"
    }
  </p>
}

pub view RedyeSection(all: [ShownRedye], me: Me) {
  <section>
    <h2>"Re-dye requests"</h2>
    for redye in all {
      <RedyeCard redye={redye} me={me}/>
    }
  </section>
}

view RedyeCard(redye: ShownRedye, me: Me) {
  live sees_all = me.allowed.has(:see_whole_book)

  <article class="card redye">
    <div class="row">
      <h3>"{redye.part.label} from {redye.house}"</h3>
      <RedyeBadge status={redye.status}/>
      if me.allowed.has(:ask_for_redyes) and redye.status is not :closed {
        <CloseButton redye={redye}/>
      }
    </div>
    <p class="muted asked">"Asked by {redye.asked.name}, {locale.date_time(redye.asked.at)}"</p>
    if redye.filled is some(filled) { <FilledBy style_id={redye.style_id} filled={filled}/> }
    if not redye.asked.note.is_blank() { <p class="note">"“{redye.asked.note}”"</p> }
    if redye.change is some(change) {
      <p class="alert warning">"{change} A lot that meets this aim may no longer match."</p>
    }
    <AimCard aim={redye.aim} target={redye.target}/>
    if @sees_all { <p class="kept">{kept_lots(redye.kept)}</p> }
    if redye.answers.is_empty() { <p class="muted">"No answers"</p> }
    for answer in redye.answers {
      <p class="row answer">
        if @sees_all {
          <a href={link_to_answer(redye, answer)} aria-label="Open {answer.code} on the bench">
            {answer.code}
          </a>
        } else {
          <strong>{answer.code}</strong>
        }
        if answer.meets {
          <Distance amount={answer.distance} tolerance={redye.aim.leeway}/>
          <span class="muted">"Meets the aim"</span>
        } else {
          // `Distance` would mark this in red, which reads as a rejection.
          <span class="amount number">"{answer.distance}"</span>
          <span class="muted">"Misses the aim, but may still match"</span>
        }
      </p>
    }
  </article>
}

pub view CloseButton(redye: ShownRedye) {
  live name = "the request for {redye.part.label.lower_ascii()} from {redye.house}"

  <button
    class="small end"
    aria-label="Close {@name}"
    on.click={
      detail = "Later lots won't answer it, and it can't be reopened."
      if await dialog.confirm("Close {@name}?", detail: detail, accept: "Close request") {
        await Server.redyes.close(redye.style_id, redye.house_id, redye.number)
      }
    }
  >
    "Close…"
  </button>
}
