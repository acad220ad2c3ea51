// What has become of a set, as its own screen and the lists of sets show it.
import ../../src/sets { ShownSet }

pub table SetStatus | label: Str    | tone: Literal {
  waiting           | "Waiting"     | "primary"
  out_of_date       | "Out of date" | "warning"
  approved          | "Approved"    | "success"
  declined          | "Declined"    | "danger"
  taken_back        | "Taken back"  | "muted"
}

pub fn status_of(lot_set: ShownSet) -> SetStatus {
  match lot_set.decision?.outcome {
    none => if lot_set.change is none { :waiting } else { :out_of_date }
    some(:approved) => :approved
    some(:declined) => :declined
    some(:taken_back) => :taken_back
  }
}

pub view SetBadge(lot_set: ShownSet) {
  live status = status_of(lot_set)

  <span class="badge {@status.tone}">{@status.label}</span>
}

pub const no_buyer_notice = "No buyer can decide this set. An admin has to hand the style over."
