// Runs a series of changes against the server, and against a plain model of re-dyes that's written
// from NOTES.md. Lots differ only in L*, in hundredths from the target, so a distance is a
// subtraction.
import calls { Edit, Seen }
import server/scenarios { TestClient, kill, start, wait }
import ../share/color { Hundredths, Lightness, Readings }
import ../share/samples { flat_standard, in_every_light }
import ../share/standard { Part, Standard }
import ./decisions
import ./helpers/actions {
  add_lot, ask_for_redye, label, lot_as_seen, redyes_seen_by, send_set, set_tolerance,
}
import ./helpers/books { Team, cardigan, set_up_clash }
import ./lots { Entry }
import ./main { play }
import ./overview
import ./redyes { ShownRedye }
import ./state { Outcome }
import ./styles { Details }

table House | id: Str {
  indigo    | "H1"
  madder    | "H2"
}

table Shade | offset: Int {
  dark      | -60
  dusky     | -15
  light     | 30
  pale      | 80
}

table Piece | part: Part {
  body      | :body
  cuffs     | :cuffs
}

// Lots, sets and requests are named by their place in the model's lists, wrapping round.
type Which = Int where 0 <= it <= 7

type Step =
  | enter(house: House, piece: Piece, shade: Shade)
  | correct(lot: Which, piece: Piece, shade: Shade)
  | withdraw_or_restore(lot: Which)
  | set_tolerance(is_tight: Bool)
  | ask(house: House, piece: Piece, keeping: Which?)
  | close(request: Which)
  | send(body: Which, cuffs: Which, is_approved_at_once: Bool)
  | decide(lot_set: Which, outcome: Outcome)
  | restart

data ModelLot { id: Text, house: House, part: Part, offset: Int, is_withdrawn: Bool = false }

data ModelRequest {
  house: House,
  number: Int,
  part: Part,
  tolerance: Int,
  kept: List<ModelLot>,
  aim: Int,
  leeway: Int,
  later_lots: List<Text> = [],
  later_approvals: List<Int> = [],
  is_closed: Bool = false,
}

data ModelSet { number: Int, tolerance: Int, lots: List<ModelLot>, outcome: Outcome? = none }

fn ModelSet.has(self, lot: ModelLot) -> Bool { @lots.any(it => it.id == lot.id) }

type Model {
  lots: List<ModelLot>,
  sets: List<ModelSet> = [],
  requests: List<ModelRequest> = [],
  tolerance: Int = 100,
}

fn Model.approved(self) -> List<ModelSet> { @sets.filter(it => it.outcome == :approved) }

fn Model.is_locked(self, which: Which) -> Bool {
  @approved().any(it => it.has(@lots[which % @lots.size]))
}

// Each is counted back from its part's newest lot, which is the likeliest to be an answer.
fn Model.picked(self, body: Which, cuffs: Which) -> List<ModelLot> {
  [(Part.body, body), (Part.cuffs, cuffs)].filter_map(((part, which)) => {
    choices = @lots.filter(it => it.part == part).reversed()
    if choices.is_empty() { none } else { some(copy choices[which % choices.size]) }
  })
}

fn Model.kept_for(self, keeping: Which?) -> List<ModelLot> {
  if keeping is some(lot) { [copy @lots[lot % @lots.size]] } else { [] }
}

// Returns whether the step is allowed, and makes it if it is.
fn Model.apply(edit self, step: Step) -> Bool {
  match step {
    :enter(house, piece, shade) => {
      id = "{house.id}-{@lots.count(it => it.house == house) + 1}"
      for edit request in @requests {
        if request.house == house and not request.is_closed { request.later_lots.push(id) }
      }

      @lots.push(ModelLot { id, house, part: piece.part, offset: shade.offset })
    }
    :correct(which, piece, shade) => {
      if @is_locked(which) { return false }
      edit lot = @lots[which % @lots.size]
      (lot.part, lot.offset) = (piece.part, shade.offset)
    }
    :withdraw_or_restore(which) => {
      if @is_locked(which) { return false }
      edit lot = @lots[which % @lots.size]
      lot.is_withdrawn = not lot.is_withdrawn
    }
    :set_tolerance(is_tight) => {
      tolerance = if is_tight { 62 } else { 100 }
      if tolerance != @tolerance and not @approved().is_empty() { return false }
      @tolerance = tolerance
    }
    :ask(house, piece, keeping) => return @ask(house, piece.part, @kept_for(keeping))
    :close(which) => {
      if @requests.is_empty() or @requests[which % @requests.size].is_closed { return false }
      @requests[which % @requests.size].is_closed = true
    }
    :send(body, cuffs, is_approved_at_once) => {
      if not @send(@picked(body, cuffs)) { return false }
      if is_approved_at_once { return @decide(@sets.size, :approved) }
    }
    :decide(which, outcome) => return @decide(which % max(@sets.size, 1) + 1, outcome)
    :restart => {}
  }

  true
}

fn Model.send(edit self, take picked: List<ModelLot>) -> Bool {
  tolerance = @tolerance
  passes = picked.size == 2
    and picked.all(it => not it.is_withdrawn and it.offset.abs() <= tolerance)
    and (picked[0].offset - picked[1].offset).abs() <= tolerance
  standing = @sets.filter(it => it.outcome is none or it.outcome == :approved)
  if not passes or standing.any(it => it.lots == picked and it.tolerance == tolerance) {
    return false
  }

  @sets.push(ModelSet { number: @sets.size + 1, tolerance, lots: picked })
  true
}

fn Model.decide(edit self, number: Int, outcome: Outcome) -> Bool {
  sent = @sets.get(number - 1) else return false
  is_current = sent.tolerance == @tolerance and sent.lots.all(it => @lots.has(it))
  if sent.outcome is not none or (outcome is :approved and not is_current) { return false }
  @sets[number - 1].outcome = outcome
  if outcome is :approved {
    for edit request in @requests { request.later_approvals.push(number) }
  }

  true
}

fn Model.ask(edit self, house: House, part: Part, take kept: List<ModelLot>) -> Bool {
  tolerance = @tolerance
  if kept.any(it => it.is_withdrawn or it.part == part or it.offset.abs() > tolerance) {
    return false
  }

  if @requests.any(it => it.house == house and it.part == part and not it.is_closed) {
    return false
  }

  (gap, _, aim) = [0, -tolerance / 4, tolerance / 4]
    .map(it => (max(it.abs(), kept.sum(lot => (lot.offset - it).abs())), it.abs(), it))
    .sorted()[0]
  leeway = tolerance * min(5, (tolerance - gap) * 10 / tolerance) / 10
  number = @requests.count(it => it.house == house) + 1
  @requests.push(ModelRequest { house, number, part, tolerance, kept, aim, leeway })
  true
}

// A line for each request that's seen by this house, or else by the colorist, newest first.
fn Model.lines(self, viewer: House?) -> List<Text> {
  @requests.reversed().filter(it => viewer is none or viewer == it.house).map(request => {
    answers = @lots.filter(
      it => request.later_lots.has(it.id) and it.part == request.part and not it.is_withdrawn
    )
    kept: List<ModelLot> = if viewer is none { request.kept } else { [] }
    status = if request.is_closed {
      "closed"
    } else if request.tolerance != @tolerance or not kept.all(it => @lots.has(it)) {
      "out_of_date"
    } else if answers.any(it => (it.offset - request.aim).abs() <= request.leeway) {
      "met"
    } else {
      "open"
    }

    lowest = @approved()
      .first_where(lot_set => {
        has_kept = not kept.is_empty() and kept.all(it => lot_set.has(it))
        answers.any(it => lot_set.has(it))
          or (has_kept and request.later_approvals.has(lot_set.number))
      })?.number

    filled = if lowest is some(number) and not request.is_closed {
      if viewer is none { " by set {number}" } else { Text(" by their own lot") }
    } else {
      ""
    }

    lot_ids = kept.map(it => copy it.id) + ["|"] + answers.map(it => copy it.id)
    "{request.house.id} {request.number} {request.aim} {request.leeway} {lot_ids.join(" ")} {status}{filled}"
  })
}

fn line_of(redye: ShownRedye) -> Text {
  aim = "{redye.aim.readings.shop.l.units - 4500} {redye.aim.leeway.units}"
  lot_ids = redye.kept.map(it => copy it.lot_id) + ["|"] + redye.answers.map(it => copy it.lot_id)
  filled: Text = match redye.filled {
    some(:by_set(number)) => " by set {number}"
    some(:by_own_lot) => " by their own lot"
    none => ""
  }

  "{redye.house_id} {redye.number} {aim} {lot_ids.join(" ")} {redye.status.name}{filled}"
}

fn readings_of(shade: Shade) -> Readings {
  in_every_light(Lightness.of(Hundredths.units(4500 + shade.offset)) else panic("it's near 45"))
}

fn dyer_at(team: Team, house: House) -> TestClient {
  if house is :indigo { team.indigo } else { team.madder }
}

// `model` is the book before the step.
fn send_step(team: Team, model: Model, step: Step) {
  match step {
    :enter(house, piece, shade) => {
      code = label("L-{model.lots.size}")
      _ = add_lot(dyer_at(team, house), code, piece.part, readings_of(shade))
    }
    :correct(which, piece, shade) => {
      lot = model.lots[which % model.lots.size]
      was = lot_as_seen(team.colorist, lot.id).entry
      now = Entry { ..was, part: piece.part, readings: readings_of(shade) }
      _ = dyer_at(team, lot.house).send(Server.lots.correct(lot.id, Edit.of(was, now)))
    }
    :withdraw_or_restore(which) => {
      lot = model.lots[which % model.lots.size]
      seen = Seen.of(lot_as_seen(team.colorist, lot.id))
      dyer_at(team, lot.house).send(Server.lots.set_withdrawn(seen, not lot.is_withdrawn))
    }
    :set_tolerance(is_tight) => set_tolerance(team, if is_tight { 0.62 } else { 1 })
    :ask(house, piece, keeping) => {
      _ = ask_for_redye(team, house.id, piece.part, model.kept_for(keeping).map(it => copy it.id))
    }
    :close(which) => {
      request = model.requests.get(which % max(model.requests.size, 1))
      team.colorist.send(
        Server.redyes.close(1, request?.house.id else "H1", request?.number else 1)
      )
    }
    :send(body, cuffs, is_approved_at_once) => {
      number = send_set(team, model.picked(body, cuffs).map(it => copy it.id))
      if is_approved_at_once { decide(team, number, :approved) }
    }
    :decide(which, outcome) => decide(team, which % max(model.sets.size, 1) + 1, outcome)
    :restart => {
      kill()
      start([])
    }
  }
}

fn decide(team: Team, number: Int, outcome: Outcome) {
  match outcome {
    :approved => team.buyer.send(Server.decisions.approve(1, number))
    :declined => team.buyer.send(Server.decisions.decline(1, number, "Too flat."))
    :taken_back => team.colorist.send(Server.decisions.take_back(1, number))
  }
}

fn is_accepted(team: Team, model: Model, step: Step) -> Bool {
  send_step(team, model, step) catch calls.CallError(refusal) {
    expect refusal.kind is :invalid | :not_found
    return false
  }

  true
}

fn expect_same_requests(person: TestClient, expected: [Text]) {
  expect redyes_seen_by(person).map(line_of) == expected
  first_screen = person.send(Server.overview.list())[0].redyes.map(line_of)
  expect first_screen.sorted() == expected.filter(it => not it.ends_with("closed")).sorted()
}

test "requests are accepted, answered, filled and shown just as the model says" (steps: [Step; 36])
    with scenarios {
  set_time_limit(5m)
  play(() => {
    team = set_up_clash(has_collar: false)
    details = Details { ..cardigan, standard: flat_standard }
    standard = Standard { ..flat_standard, parts: [:body, :cuffs] }
    _ = team.buyer.send(Server.styles.update(1, Edit.of(details, Details { ..details, standard })))
    var model = Model {
      lots: [
        ModelLot { id: "H1-1", house: :indigo, part: :body, offset: 80 },
        ModelLot { id: "H2-1", house: :madder, part: :cuffs, offset: -60 },
      ],
    }

    // Without requests to begin with, few series would get as far as an answer.
    first: List<Step> = [:ask(:madder, :cuffs, 0), :ask(:indigo, :body, 1)]
    for step in first + steps {
      wait(1s)
      was_accepted = is_accepted(team, model, step)
      expect was_accepted == model.apply(step)
      expect_same_requests(team.colorist, model.lines(none))
      for house in House.all {
        expect_same_requests(dyer_at(team, house), model.lines(house))
      }
    }
  })
}
