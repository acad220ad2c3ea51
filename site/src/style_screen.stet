// One style, with its standard.
import icons { Icon }
import ../../share/color { Light }
import ../../share/standard { Standard }
import ../../src/styles
import ./layout { Shell }
import ./swatches { LabNumbers, Swatch }

view StyleScreen(id: Int) at "/styles/{id}" in Shell {
  live style = await Server.styles.one(id)
  live details = @style.details

  <title>"{@details.name}, {@details.color_name}"</title>
  <header>
    <hgroup>
      <h1>{@details.name}</h1>
      <p>"{@details.color_name} · Buyer: {@style.buyer}"</p>
    </hgroup>
    if @style.is_mine {
      <a class="button" href="/styles/{id}/edit"><Icon name={icons.pencil}/>"Edit"</a>
    }
  </header>
  <StandardCard wanted={@details.standard}/>
}

view StandardCard(wanted: Standard) {
  <div class="standard">
    for light in Light.all {
      <div class="target">
        <Swatch lab={wanted.target.under(light)} class="chip-large"/>
        <strong>{light.label}</strong>
        <LabNumbers lab={wanted.target.under(light)}/>
      </div>
    }
    <dl>
      <dt>"Tolerance"</dt>
      <dd class="tolerance">"ΔE {wanted.tolerance}"</dd>
      <dt>"Parts"</dt>
      <dd>{wanted.parts.map(part => part.label).join(", ")}</dd>
    </dl>
  </div>
}
