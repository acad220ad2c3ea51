// The pieces of a request for a re-dye that several screens show. Its aim is in aim_card.stet.
import widgets/dialog
import ../../share/matching { Pick }
import ../../src/filling { Filled }
import ../../src/redyes { ShownRedye, Status }

table tone(status: Status) -> Literal {
  :closed      => "muted"
  :out_of_date => "warning"
  :met         => "success"
  :open        => "primary"
}

pub view RedyeBadge(status: Status) { <span class="badge {tone(status)}">{status.label}</span> }

pub view FilledBy(style_id: Int, filled: Filled) {
  <p class="filled-by">
    match filled {
      :by_set(number) => <a href="/styles/{style_id}/sets/{number}">"Filled by set {number}"</a>
      :by_own_lot => "Filled by an approved lot of yours"
    }
  </p>
}

pub view CloseButton(redye: ShownRedye) {
  live name = "the request for {redye.part.label.lower_ascii()} from {redye.house}"

  <button
    class="small end"
    aria-label="Close {@name}"
    on.click={
      detail = "Later lots won't answer it, and it can't be reopened."
      if await dialog.confirm("Close {@name}?", detail: detail, accept: "Close request") {
        await Server.redyes.close(redye.style_id, redye.house_id, redye.number)
      }
    }
  >
    "Close…"
  </button>
}

pub fn kept_lots(kept: [Pick]) -> Text {
  names = kept.map(pick => "{pick.part.label.lower_ascii()} {pick.code}")
  "Kept lots: {if names.is_empty() { "none" } else { names.join(", ") }}"
}
