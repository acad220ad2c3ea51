// One style, with its standard, its sets, its requests for re-dyes and its lots.
import icons { Icon }
import ../../share/color { Light }
import ../../share/standard { Standard }
import ../../src/account { Me }
import ../../src/lots { Lot }
import ../../src/redyes { ShownRedye }
import ../../src/sets
import ../../src/styles { Style }
import ./hand_over { HandOverButton }
import ./layout { Shell }
import ./lot_dialog { NewLotDialog }
import ./lot_table { LotTable }
import ./redye_section { RedyeSection }
import ./set_table { SetTable }
import ./style_title { style_title }
import ./swatches { LabNumbers, Swatch }
import ./viewer

view StyleScreen(id: Int) at "/styles/{id}" in Shell {
  live me = await Server.account.me()
  live style = await Server.styles.one(id)
  live style_lots = await Server.lots.of_style(id)
  live all_redyes = await Server.redyes.of_style(id)
  live details = @style.details

  <title>{style_title(@style)}</title>
  <header>
    <hgroup>
      <h1>{@details.name}</h1>
      <p>"{@details.color_name} · Buyer: {@style.buyer}"</p>
    </hgroup>
    if @me.allowed.has(:manage_people) { <HandOverButton style={@style}/> }
    if @style.is_mine {
      <a class="button" href="/styles/{id}/edit"><Icon name={icons.pencil}/>"Edit"</a>
    }
  </header>
  <StandardCard wanted={@details.standard} is_locked={@style.is_locked}/>
  if @me.allowed.has(:see_whole_book) {
    <SetsSection style_id={id} may_send={@me.allowed.has(:send_sets)}/>
  }
  if not @all_redyes.is_empty() {
    <RedyeSection all={@all_redyes} me={@me}/>
  }
  <LotsSection style={@style} style_lots={@style_lots} all_redyes={@all_redyes} me={@me}/>
}

// The screen can't await this query, since it would be refused for a dyer.
view SetsSection(style_id: Int, may_send: Bool) {
  live found = Server.sets.of_style(style_id)

  <section>
    <header>
      <h2>"Sets"</h2>
      <a class="button" class.primary={may_send} href="/styles/{style_id}/bench">
        <Icon name={icons.pipette}/>"Match lots"
      </a>
    </header>
    if @found is some(all_sets) {
      if all_sets.is_empty() {
        <p class="muted">"The colorist hasn't sent a set yet."</p>
      } else {
        <SetTable all_sets={all_sets}/>
      }
    }
  </section>
}

view LotsSection(style: Style, style_lots: List<Lot>, all_redyes: [ShownRedye], me: Me) {
  live wanted = style.details.standard
  live is_dyer = viewer.is_dyer(me)
  var adding_for: Text? = none

  <section>
    <header>
      <h2>
        if @is_dyer { "Your lots" } else { "Lots" }
      </h2>
      if @is_dyer {
        <button class="primary" on.click={@adding_for = me.house_id}>
          <Icon name={icons.plus}/>"Enter a lot"
        </button>
      }
    </header>
    if not style_lots.is_empty() {
      <LotTable
        style_lots={style_lots}
        wanted={@wanted}
        all_redyes={all_redyes}
        is_dyer={@is_dyer}
      />
    } else if @is_dyer {
      <p class="empty">
        "Enter a lot's readings to see how close it is. Other dye houses can't see it."
      </p>
    } else {
      <p class="empty">"No dye house has entered a lot yet."</p>
    }
    if @adding_for is some(house_id) {
      <NewLotDialog
        style_id={style.id}
        house_id={house_id}
        wanted={@wanted}
        all_redyes={all_redyes}
        on.close={@adding_for = none}
      />
    }
  </section>
}

view StandardCard(wanted: Standard, is_locked: Bool) {
  <div class="standard">
    for light in Light.all {
      <div class="target">
        <Swatch lab={wanted.target.under(light)} class="chip-large"/>
        <strong>{light.label}</strong>
        <LabNumbers lab={wanted.target.under(light)}/>
      </div>
    }
    <dl>
      <dt>"Tolerance"</dt>
      <dd class="tolerance">"ΔE {wanted.tolerance}"</dd>
      <dt>"Parts"</dt>
      <dd>{wanted.parts.map(part => part.label).join(", ")}</dd>
      if is_locked {
        <dd class="muted"><Icon name={icons.lock}/>" Locked by an approved set"</dd>
      }
    </dl>
  </div>
}
