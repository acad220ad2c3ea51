// The first screen, which lists the styles.
import ../../src/styles
import ./layout { Shell }

view StylesScreen() at "/" in Shell {
  live listed = await Server.styles.list()

  <title>"Styles"</title>
  <h1>"Styles"</h1>
  if @listed.is_empty() {
    <div class="empty"><h2>"No styles yet"</h2></div>
  }
  <ul class="list">
    for style in @listed { <li>"{style.name}, {style.color_name}"</li> }
  </ul>
}
