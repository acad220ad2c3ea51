// The first screen, which is a wall of color cards.
import icons { Icon }
import text_search
import ../../share/color { Light }
import ../../src/account
import ../../src/overview { Progress }
import ../../src/styles
import ./layout { Shell }
import ./redye_list { RedyeList }
import ./style_title { style_title }
import ./swatches { Swatch }
import ./viewer
import ./waiting_list { WaitingList }

view StylesScreen(edit search: Text = "") at "/" in Shell {
  live me = await Server.account.me()
  live all_styles = await Server.overview.list()
  live without_buyer = await Server.styles.without_buyer()
  live found = @all_styles.filter(progress => {
    style = progress.style
    text_search.contains("{style.details.name} {style.details.color_name} {style.buyer}", @search)
  })

  <title>"Styles"</title>
  <header>
    <h1>"Styles"</h1>
    if not @all_styles.is_empty() {
      <div class="search">
        <input type="search" aria-label="Search" placeholder="Search" value={edit @search}/>
      </div>
    }
    if @me.allowed.has(:add_styles) {
      <a class="button primary" href="/new-style"><Icon name={icons.plus}/>"New style"</a>
    }
  </header>
  if @search.is_blank() {
    <WaitingList
      overview={@all_styles}
      without_buyer={@without_buyer}
      is_buyer={@me.allowed.has(:add_styles)}
      is_admin={@me.allowed.has(:manage_people)}
    />
    <RedyeList overview={@all_styles} may_close={@me.allowed.has(:ask_for_redyes)}/>
  }
  if @all_styles.is_empty() {
    <div class="empty">
      <Icon name={icons.shirt}/>
      <h2>"No styles yet"</h2>
      <p>"A buyer starts one by entering a target color and a tolerance."</p>
    </div>
  } else if @found.is_empty() {
    <p class="empty">"No style matches that."</p>
  }
  <ul class="style-cards">
    for progress in @found key progress.style.id {
      <StyleCard progress={progress} is_dyer={viewer.is_dyer(@me)}/>
    }
  </ul>
}

view StyleCard(progress: Progress, is_dyer: Bool) {
  live details = progress.style.details

  <li>
    <a href="/styles/{progress.style.id}" aria-label={style_title(progress.style)}>
      <span class="bands">
        for light in Light.all { <Swatch lab={@details.standard.target.under(light)}/> }
      </span>
      <h2>{@details.name}</h2>
      <p class="muted">
        "{@details.color_name} · ΔE {@details.standard.tolerance} · {progress.style.buyer}"
      </p>
      <p class="row badges">
        if is_dyer { <DyerBadges progress={progress}/> } else { <Badges progress={progress}/> }
      </p>
    </a>
  </li>
}

view Badges(progress: Progress) {
  <span class="badge">
    if progress.lots == 0 { "No lots yet" } else { "{progress.lots.with_noun("lot", "lots")}" }
  </span>
  if not progress.waiting.is_empty() {
    <span class="badge primary">"{progress.waiting.size.with_noun("set", "sets")} waiting"</span>
  }
  if progress.approved_sets > 0 {
    <span class="badge success">"{progress.approved_sets.with_noun("set", "sets")} approved"</span>
  }
}

view DyerBadges(progress: Progress) {
  <span class="badge">
    if progress.lots == 0 {
      "No lots of yours"
    } else {
      "{progress.lots.with_noun("lot", "lots")} of yours"
    }
  </span>
  if progress.approved_lots > 0 {
    <span class="badge success">"{progress.approved_lots} approved"</span>
  }
}
