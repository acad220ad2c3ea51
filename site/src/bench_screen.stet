// The matching bench, where a colorist picks a lot for each part and sends the set to the buyer,
// or asks for a re-dye. Buyers and admins can try lots here too, but can't do either.
import icons { Icon }
import router
import widgets/toasts
import ../../share/comparisons { compare_all, widest }
import ../../share/drift { worst_drift }
import ../../share/matching { Pick, passes }
import ../../share/search { suggest }
import ../../share/standard { Part, Standard }
import ../../src/account
import ../../src/lots
import ../../src/redyes { Question }
import ../../src/sets { ShownSet }
import ../../src/styles
import ./bench_address { as_pick, brought_up_to_date, names_of, picks_in }
import ./distance_table { DistanceTable }
import ./layout { Field, Shell }
import ./light_booth { LightBooth }
import ./lot_picker { LotPicker }
import ./redye_dialog { RedyeDialog }
import ./style_title { style_title }

// `picked` is in the address, so a set can be shared by a link before it's sent. bench_address.stet
// says how it's written, and what a change to the book does to it.
view BenchScreen(id: Int, edit picked: Text = "") at "/styles/{id}/bench" in Shell {
  live me = await Server.account.me()
  live style = await Server.styles.one(id)
  live style_lots = await Server.lots.of_style(id)
  live all_sets = await Server.sets.of_style(id)
  live wanted = @style.details.standard
  live available = @style_lots.filter(lot => not lot.is_withdrawn)
  live picks = picks_in(@picked, @style_lots, @wanted)
  live is_partly_picked = 0 < @picks.size < @wanted.parts.size
  live earlier = earlier_set(@all_sets, @wanted, @picks)
  var question: Question? = none

  task follow_corrections {
    restart on @picked, @style_lots

    @picked = brought_up_to_date(@picked, @style_lots)
  }

  fn choose(pick: Pick) {
    @picked = names_of(@picks.filter(other => other.part != pick.part) + [copy pick])
  }

  fn ask_about(part: Part) {
    @question = Question { part, standard: @wanted, kept: @picks.filter(it => it.part != part) }
  }

  // For a second run, a colorist picks the new body lot and lets the search find the rest.
  fn pick_best() {
    kept: List<Pick> = if @is_partly_picked { @picks } else { [] }
    others =
      @available.map(lot => as_pick(lot)).filter(lot => not kept.any(it => it.part == lot.part))
    found = suggest(@wanted, kept + others)
    if found.best is some(best) { @picked = names_of(best) }
    if found.was_cut_short {
      toasts.show(
        "There were too many sets to try them all, so a better one may have been missed.",
        kind: :warning,
      )
    } else if found.best is none {
      message = if kept.is_empty() {
        "No set of these lots passes. You need more lots."
      } else {
        "No set with your picks passes."
      }

      toasts.show(message, kind: :warning)
    }
  }

  <title>"Match lots, {@style.details.name}"</title>
  <header>
    <hgroup>
      <h1>"Match lots"</h1>
      <p>
        <a href="/styles/{id}">{style_title(@style)}</a>
        " · Tolerance ΔE {@wanted.tolerance}"
      </p>
    </hgroup>
    if not @picks.is_empty() {
      <button class="ghost" on.click={@picked = ""}>"Clear"</button>
    }
    <button on.click={pick_best()}>
      <Icon name={icons.wand_sparkles}/>
      if @is_partly_picked { "Complete the set" } else { "Find the closest set" }
    </button>
  </header>
  <div class="bench">
    <div class="pickers">
      for part in @wanted.parts {
        <LotPicker
          part={part}
          available={@available}
          picks={@picks}
          wanted={@wanted}
          may_ask={@me.allowed.has(:ask_for_redyes)}
          on.pick={choose(value)}
          on.ask={ask_about(part)}
        />
      }
    </div>
    <div class="results">
      <Verdict wanted={@wanted} picks={@picks}/>
      if @earlier is some(earlier) { <AlreadySent lot_set={earlier}/> }
      if @me.allowed.has(:send_sets) and @earlier?.is_standing != true {
        <SendForm style_id={id} wanted={@wanted} picks={@picks}/>
      }
      <LightBooth wanted={@wanted} picks={@picks}/>
      <DistanceTable wanted={@wanted} picks={@picks}/>
    </div>
  </div>
  if @question is some(question) {
    <RedyeDialog style_id={id} question={question} on.close={@question = none}/>
  }
}

fn earlier_set(all_sets: [ShownSet], wanted: Standard, picks: List<Pick>) -> ShownSet? {
  all_sets.first_where(it => it.standard == wanted and it.picks == picks)
}

view Verdict(wanted: Standard, picks: [Pick]) {
  live gap = widest(wanted.target, picks)
  live failures = compare_all(wanted.target, picks).count(it => it.worst() > wanted.tolerance)
  live missing = wanted.parts.filter(part => not picks.any(pick => pick.part == part))
  live is_passing = passes(wanted, picks)

  <div class="verdict" class.passes={@is_passing} class.fails={@failures > 0} role="status">
    if @gap is some(gap) and @is_passing {
      <Icon name={icons.circle_check}/>
      <strong>"This set passes"</strong>
      <p>"The widest gap is {gap.name().lower_ascii()}, at ΔE {gap.worst()}."</p>
    } else if @gap is some(gap) and @failures > 0 {
      <Icon name={icons.circle_x}/>
      <strong>"{@failures.with_noun("comparison is", "comparisons are")} out of tolerance"</strong>
      <p>
        "The widest gap is {gap.name().lower_ascii()}, at ΔE {gap.worst()}: {worst_drift(gap.reference, gap.readings)}."
      </p>
    } else {
      <Icon name={icons.circle_dashed}/>
      <strong>"Pick a lot for each part"</strong>
      <p>"Still to pick: {@missing.map(part => part.label.lower_ascii()).join(", ")}."</p>
    }
  </div>
}

view AlreadySent(lot_set: ShownSet) {
  <div class="alert">
    <span>
      "These lots were sent as "
      <a href="/styles/{lot_set.style_id}/sets/{lot_set.number}">"set {lot_set.number}"</a>
      if lot_set.decision is some(decision) {
        ", which was {decision.outcome.label.lower_ascii()}."
      } else {
        ", which is waiting."
      }
    </span>
  </div>
}

view SendForm(style_id: Int, wanted: Standard, picks: List<Pick>) {
  <form
    class="send"
    on.submit={
      number = await Server.sets.send(style_id, wanted, picks, form)
      router.push("/styles/{style_id}/sets/{number}")
    }
  >
    <Field label="Note for the buyer" name="note" placeholder="Optional" autocomplete="off"/>
    <button class="primary" disabled={not passes(wanted, picks)}>
      <Icon name={icons.send}/>"Send to buyer"
    </button>
  </form>
}
