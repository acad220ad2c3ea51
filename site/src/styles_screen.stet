// The first screen, which is a wall of color cards.
import icons { Icon }
import text_search
import ../../share/color { Light }
import ../../src/account
import ../../src/styles { Style }
import ./layout { Shell }
import ./swatches { Swatch }

view StylesScreen(edit search: Text = "") at "/" in Shell {
  live me = await Server.account.me()
  live all_styles = await Server.styles.list()
  live found = @all_styles.filter(style => {
    text_search.contains("{style.details.name} {style.details.color_name} {style.buyer}", @search)
  })

  <title>"Styles"</title>
  <header>
    <h1>"Styles"</h1>
    if not @all_styles.is_empty() {
      <input type="search" aria-label="Search" placeholder="Search" value={edit @search}/>
    }
    if @me.allowed.has(:add_styles) {
      <a class="button primary" href="/new-style"><Icon name={icons.plus}/>"New style"</a>
    }
  </header>
  if @all_styles.is_empty() {
    <div class="empty">
      <Icon name={icons.shirt}/>
      <h2>"No styles yet"</h2>
      <p>"A buyer starts one by entering a target color and a tolerance."</p>
    </div>
  } else if @found.is_empty() {
    <p class="empty">"No style matches that."</p>
  }
  <ul class="style-cards">
    for style in @found { <StyleCard style={style}/> }
  </ul>
}

view StyleCard(style: Style) {
  live details = style.details

  <li>
    <a href="/styles/{style.id}" aria-label="{@details.name}, {@details.color_name}">
      <span class="bands">
        for light in Light.all { <Swatch lab={@details.standard.target.under(light)}/> }
      </span>
      <h2>{@details.name}</h2>
      <p class="muted">
        "{@details.color_name} · ΔE {@details.standard.tolerance} · {style.buyer}"
      </p>
    </a>
  </li>
}
