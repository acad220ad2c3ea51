// Runs a series of changes against the server, and against a plain model that's written from
// NOTES.md. The search in access.tests can't make up some of these requests, such as a withdrawal.
import calls { Edit, Seen }
import server/scenarios { TestClient, kill, start }
import ../share/color { Hundredths }
import ../share/samples { red_at_home }
import ../share/standard { Tolerance }
import ./decisions
import ./helpers/accounts { change_job, signed_in }
import ./helpers/actions {
  add_lot, correct_readings, hand_style_to, lot_as_seen, rename_house, rename_style, send_set,
  set_tolerance,
}
import ./helpers/books { Team, cardigan, set_up }
import ./houses
import ./lots
import ./main { play }
import ./people { Job }
import ./sets
import ./state { Label, Names, Outcome }

// Lots differ only in how red they are at home, so a distance is a subtraction.
table Shade | redness: Hundredths {
  green     | -0.6
  exact     | 0
  red       | 0.6
}

type Which = Int where 0 <= it <= 3

// Lots 0 and 1 are bodies, 2 is the cuffs and 3 the tape. The even ones are Indigo Works'.
const lot_ids: List<Text> = ["H1-1", "H2-1", "H1-2", "H2-2"]

type Word = harbor | moor

fn Word.label(self) -> Label {
  if self is :harbor { "Harbor" } else { "Moor" }
}

type Step =
  | correct(lot: Which, shade: Shade)
  | set_withdrawn(lot: Which, is_withdrawn: Bool)
  | set_tolerance(is_loose: Bool)
  | send(has_second_body: Bool)
  | decide(age: Which, outcome: Outcome)
  | swap_dyers
  | swap_buyer_and_colorist
  | rename_house
  | rename_style(name: Word, color: Word)
  | restart

data ModelLot { shade: Shade = :exact, is_withdrawn: Bool = false }
data ModelSet { lots: List<Int>, shades: List<Shade>, is_loose: Bool, outcome: Outcome? = none }

type Model {
  lots: List<ModelLot> = List.filled(4, ModelLot {}),
  sets: List<ModelSet> = [],
  is_loose: Bool = false,
  are_dyers_swapped: Bool = false,
  buyer: Text = "Bea",
  colorist: Text = "Cole",
  senders: List<Text> = [],  // one for each set
  names: Names = Names {
    style: "Harbor cardigan",
    color: "Teal",
    houses: ["Indigo Works", "Madder Mill"],
  },
  kept_names: Map<Int, Names> = Map(),  // by the set's place in `sets`
}

fn tolerance_of(is_loose: Bool) -> Tolerance {
  if is_loose { 1.2 } else { 1 }
}

fn lots_with(has_second_body: Bool) -> List<Int> {
  [if has_second_body { 1 } else { 0 }, 2, 3]
}

fn Model.is_locked(self, lot: Int) -> Bool {
  @sets.any(it => it.outcome == :approved and it.lots.has(lot))
}

// The set that these lots would make now, unless one is withdrawn.
fn Model.set_of(self, lots: List<Int>) -> ModelSet? {
  if lots.any(lot => @lots[lot].is_withdrawn) { return none }
  ModelSet { lots, shades: lots.map(lot => @lots[lot].shade), is_loose: @is_loose }
}

fn Model.names_of(self, lot_set: ModelSet) -> Names {
  Names { ..@names, houses: lot_set.lots.map(lot => copy @names.houses[lot % 2]) }
}

// Returns whether the step is allowed, and makes it if it is.
fn Model.apply(edit self, step: Step) -> Bool {
  match step {
    :correct(lot, _) | :set_withdrawn(lot, _) if @is_locked(lot) => return false
    :correct(lot, shade) => @lots[lot].shade = shade
    :set_withdrawn(lot, is_withdrawn) => @lots[lot].is_withdrawn = is_withdrawn
    :set_tolerance(is_loose) => {
      if is_loose != @is_loose and @sets.any(it => it.outcome == :approved) { return false }
      @is_loose = is_loose
    }
    :send(has_second_body) => {
      sent = @set_of(lots_with(has_second_body)) else return false
      if sent.shades.has(:green) and sent.shades.has(:red) and not @is_loose { return false }
      if @sets.has(sent) or @sets.has(ModelSet { ..sent, outcome: :approved }) { return false }
      @sets.push(sent)
      @senders.push(@colorist)
    }
    :decide(age, outcome) => {
      at = @sets.size - 1 - age
      if at < 0 or @sets[at].outcome is not none { return false }
      if outcome is :approved and @set_of(@sets[at].lots) != @sets[at] { return false }
      if outcome is :approved and @senders[at] == @buyer { return false }
      @sets[at].outcome = outcome
      @kept_names[at] = @names_of(@sets[at])
    }
    :swap_buyer_and_colorist => swap(edit @buyer, edit @colorist)
    :swap_dyers => @are_dyers_swapped = not @are_dyers_swapped
    :rename_house => @names.houses[0] = if @names.houses[0] == "Alder" { "Birch" } else { "Alder" }
    :rename_style(name, color) => @names = Names {
      ..@names,
      style: name.label(),
      color: color.label(),
    }
    :restart => {}
  }

  true
}

fn Model.dyer_of(self, team: Team, lot: Int) -> TestClient {
  if (lot % 2 == 0) != @are_dyers_swapped { team.indigo } else { team.madder }
}

// The team, with Bea and Cole in the roles that they now have.
fn Model.recast(self, team: Team) -> Team {
  if @buyer == "Bea" { team } else { Team { ..team, buyer: team.colorist, colorist: team.buyer } }
}

// `model` is the book before the step.
fn send_step(team: Team, model: Model, step: Step) {
  match step {
    :correct(lot, shade) =>
      correct_readings(model.dyer_of(team, lot), lot_ids[lot], red_at_home(shade.redness))
    :set_withdrawn(lot, is_withdrawn) => {
      dyer = model.dyer_of(team, lot)
      dyer.send(Server.lots.set_withdrawn(Seen.of(lot_as_seen(dyer, lot_ids[lot])), is_withdrawn))
    }
    :set_tolerance(is_loose) => set_tolerance(team, tolerance_of(is_loose))
    :send(has_second_body) => {
      _ = send_set(team, lots_with(has_second_body).map(lot => copy lot_ids[lot]))
    }
    :decide(age, outcome) => {
      number = model.sets.size - age
      match outcome {
        :approved => team.buyer.send(Server.decisions.approve(1, number))
        :declined => team.buyer.send(Server.decisions.decline(1, number, "No."))
        :taken_back => team.colorist.send(Server.decisions.take_back(1, number))
      }
    }
    :swap_dyers => for person in signed_in("admin").send(Server.people.list()) {
      if person.job.role is not :dyer { continue }
      house_id = if person.job.house_id == "H1" { "H2" } else { "H1" }
      change_job(person.name, Job { role: :dyer, house_id })
    }
    :swap_buyer_and_colorist => {
      change_job(model.buyer, Job { role: :colorist })
      change_job(model.colorist, Job { role: :buyer })
      hand_style_to(model.colorist)
    }
    :rename_house => {
      admin = signed_in("admin")
      house = copy admin.send(Server.houses.list())[0]
      name: houses.HouseName = if house.name == "Alder" { "Birch" } else { "Alder" }
      _ = admin.send(Server.houses.rename(house.id, Edit.of(house.name, name)))
    }
    :rename_style(name, color) => rename_style(team, name.label(), color.label())
    :restart => {
      kill()
      start([])
    }
  }
}

fn is_accepted(team: Team, model: Model, step: Step) -> Bool {
  send_step(model.recast(team), model, step) catch calls.CallError(refusal) {
    expect refusal.kind is :invalid | :not_found or refusal.message.starts_with("You sent this set")
    return false
  }

  true
}

fn expect_same_book(team: Team, model: Model) {
  for lot, expected in model.lots {
    own_lots = model.dyer_of(team, lot).send(Server.lots.of_style(1))
    expect own_lots.map(it => copy it.id) == [copy lot_ids[lot % 2], copy lot_ids[lot % 2 + 2]]
    seen = own_lots[lot / 2]
    expect seen.entry.readings == red_at_home(expected.shade.redness)
    expect (seen.is_withdrawn, seen.is_locked) == (expected.is_withdrawn, model.is_locked(lot))
  }

  shown = team.buyer.send(Server.sets.of_style(1)).reversed()
  expect shown.map(it => it.decision?.outcome) == model.sets.map(it => it.outcome)
  for at, lot_set in model.sets {
    today = model.names_of(lot_set)
    expect (shown[at].names, shown[at].todays_names) == (model.kept_names.get(at) else today, today)
  }
}

fn expect_same_as_model(steps: [Step]) {
  play(() => {
    team = set_up()
    _ = (add_lot(team.indigo, "B-1", :body), add_lot(team.madder, "B-2", :body))
    _ = (add_lot(team.indigo, "C-1", :cuffs), add_lot(team.madder, "Z-1", :zipper_tape))
    var model = Model {}

    // Without a set to begin with, few series would get as far as an approval.
    for step in List<Step>() + [Step.send(false), Step.send(true)] + steps {
      was_accepted = is_accepted(team, model, step)
      expect was_accepted == model.apply(step)
      expect_same_book(team, model)
    }
  })
}

test "a series of changes is accepted and saved just as the model says" (steps: [Step; 24])
    with scenarios {
  set_time_limit(5m)
  expect_same_as_model(steps)
}

// Each swap signs the admin in three times, and an account keeps only its last 20 sessions.
test "a series can outlast the admin's first session" with scenarios {
  expect_same_as_model(
    List.filled(7, Step.swap_buyer_and_colorist) + [Step.swap_dyers, Step.rename_house]
  )
}
