// A set that's been decided shows the names that were signed for, and today's where they differ.
import test_tabs { BrowserTab, css }
import server/scenarios { kill, start }
import ./decisions
import ./helpers/actions { rename_house, rename_style }
import ./helpers/books { cardigan, set_up_two_sets }
import ./main { play }

// The style's name and then each lot's number and dye house, each followed by any "now".
fn names_on(tab: BrowserTab) -> List<Text> {
  tab.texts(css("hgroup p > *, .readings-table .two-lines > *"))
}

test "an approved set keeps its names through renames and a restart" with scenarios, test_tabs {
  play(() => {
    team = set_up_two_sets()
    team.buyer.send(Server.decisions.approve(1, 1))
    rename_style(team, "Moor", "Rust")
    rename_house("H1", "Indigo Works", "Delta Dyers")
    if each(false, true) {
      kill()
      start([])
    }

    tab = team.buyer.open_tab("/styles/1/sets/1")
    expect names_on(tab) == [
      "Harbor cardigan, Teal", "now Moor, Rust",
      "A-1", "Indigo Works", "now Delta Dyers",
      "C-1", "Indigo Works", "now Delta Dyers",
    ]
    expect tab.title() == "Set 1, Harbor cardigan"  // A browser prints this in the margin.

    tab.visit("/styles/1/sets/2")
    expect names_on(tab) == ["Moor, Rust", "A-1", "Delta Dyers", "M-1", "Madder Mill"]
    expect tab.texts(css("h1")) == ["Set 2 Waiting"]
  })
}

test "a set keeps the names from when it was approved, and not from when it was sent"
    with scenarios, test_tabs {
  play(() => {
    team = set_up_two_sets()
    rename_style(team, "Harbor cardigan", "Deep teal")
    team.buyer.send(Server.decisions.approve(1, 1))
    rename_style(team, "Harbor cardigan", "Teal")
    tab = team.buyer.open_tab("/styles/1/sets/1")
    expect names_on(tab)[..2] == ["Harbor cardigan, Deep teal", "now Harbor cardigan, Teal"]

    rename_style(team, "Harbor cardigan", "Deep teal")
    tab.reload()
    expect names_on(tab)
      == ["Harbor cardigan, Deep teal", "A-1", "Indigo Works", "C-1", "Indigo Works"]
  })
}

test "declined and taken back sets keep their names, even once another house has one of them"
    with scenarios, test_tabs {
  play(() => {
    team = set_up_two_sets()
    team.buyer.send(Server.decisions.decline(1, 1, "The cuffs look flat."))
    team.colorist.send(Server.decisions.take_back(1, 2))
    rename_house("H1", "Indigo Works", "Delta Dyers")
    rename_house("H2", "Madder Mill", "Indigo Works")
    tab = team.colorist.open_tab("/styles/1/sets/1")
    expect names_on(tab)[1..]
      == ["A-1", "Indigo Works", "now Delta Dyers", "C-1", "Indigo Works", "now Delta Dyers"]
    tab.visit("/styles/1/sets/2")
    expect names_on(tab)[1..]
      == ["A-1", "Indigo Works", "now Delta Dyers", "M-1", "Madder Mill", "now Indigo Works"]
  })
}

test "the screen and the print both have today's names in smaller type" with scenarios, test_tabs {
  play(() => {
    team = set_up_two_sets()
    team.buyer.send(Server.decisions.approve(1, 1))
    rename_style(team, "Moor", "Rust")
    rename_house("H1", "Indigo Works", "Delta Dyers")
    tab = team.buyer.open_tab("/styles/1/sets/1")
    tab.set_printing(each(false, true))
    expect tab.is_visible("Harbor cardigan, Teal") and tab.is_visible("now Moor, Rust")
    expect tab.count(css(".readings-table small", text: "now Delta Dyers")) == 2
    for (kept, today) in [
      ("hgroup a", "hgroup small"),
      (".two-lines strong + small", ".two-lines small + small"),
    ] {
      expect tab.bounding_boxes(css(today))[0].height < tab.bounding_boxes(css(kept))[0].height
    }
  })
}
