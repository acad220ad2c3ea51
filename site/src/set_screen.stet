// One set, as it was sent. The buyer decides here, and it prints as the record of an approval.
import icons { Icon }
import locale
import ../../share/comparisons { widest }
import ../../src/account
import ../../src/sets { ShownSet }
import ../../src/signatures { Signature }
import ../../src/styles
import ./bench_address { link_to_set }
import ./decision_buttons { BuyerButtons, TakeBackButton }
import ./distance_table { DistanceTable }
import ./layout { Shell }
import ./light_booth { LightBooth }
import ./readings_table { ReadingsTable }
import ./renamed { Renamed }
import ./set_status { SetBadge, no_buyer_notice }
import ./style_title { title_from }

view SetScreen(style_id: Int, number: Int) at "/styles/{style_id}/sets/{number}" in Shell {
  live me = await Server.account.me()
  live style = await Server.styles.one(style_id)
  live lot_set = await Server.sets.one(style_id, number)
  live without_buyer = await Server.styles.without_buyer()
  live is_waiting = @lot_set.decision is none
  live has_buyer = not @without_buyer.has(style_id)

  <title>"Set {number}, {@lot_set.names.style}"</title>
  <header>
    <hgroup>
      <h1>"Set {number} " <SetBadge lot_set={@lot_set}/></h1>
      <p>
        <a href="/styles/{style_id}">{title_from(@lot_set.names)}</a>
        <Renamed kept={title_from(@lot_set.names)} today={title_from(@lot_set.todays_names)}/>
      </p>
    </hgroup>
    <div class="row screen-only">
      <button class="ghost wide-only" on.click={Window.print()}>
        <Icon name={icons.printer}/>"Print"
      </button>
      <a class="button ghost" href={link_to_set(@lot_set)}>
        <Icon name={icons.pipette}/>
        "Open on the bench"
      </a>
      if @is_waiting and @me.allowed.has(:send_sets) { <TakeBackButton lot_set={@lot_set}/> }
      if @is_waiting and @style.is_mine { <BuyerButtons lot_set={@lot_set}/> }
    </div>
  </header>
  if @is_waiting and not @has_buyer { <p class="alert warning">{no_buyer_notice}</p> }
  if @lot_set.change is some(change) {
    <p class="alert warning">
      "{change} This set can't be approved, so the colorist has to send another."
    </p>
  }
  <Summary lot_set={@lot_set} buyer={if @has_buyer { some(@style.buyer) } else { none }}/>
  <section><LightBooth wanted={@lot_set.standard} picks={@lot_set.picks}/></section>
  <section>
    <h2>"Distances"</h2>
    <DistanceTable wanted={@lot_set.standard} picks={@lot_set.picks}/>
  </section>
  <section>
    <h2>"Readings " <small>"L*, a*, b*"</small></h2>
    <ReadingsTable lot_set={@lot_set}/>
  </section>
}

view Summary(lot_set: ShownSet, buyer: Text?) {
  <dl class="summary">
    if widest(lot_set.standard.target, lot_set.picks) is some(gap) {
      <div>
        <dt>"Widest gap"</dt>
        <dd class="figure">
          "ΔE {gap.worst()} " <small>"of {lot_set.standard.tolerance} allowed"</small>
        </dd>
        <dd class="muted">{gap.name()}</dd>
      </div>
    }
    <Signed verb="Sent" signature={lot_set.sent}/>
    if lot_set.decision is some(decision) {
      <Signed verb={decision.outcome.label} signature={decision.signature}/>
    } else if buyer is some(name) {
      <div><dt>"To be decided by"</dt><dd class="figure">{name}</dd></div>
    }
  </dl>
}

view Signed(verb: Str, signature: Signature) {
  <div>
    <dt>"{verb} by"</dt>
    <dd class="figure">{signature.name}</dd>
    <dd class="muted">{locale.date_time(signature.at)}</dd>
    if not signature.note.is_blank() { <dd class="note">"“{signature.note}”"</dd> }
  </div>
}
