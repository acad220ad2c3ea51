// Adding and changing a style, and finding one.
import test_tabs { css, open_tab }
import server/scenarios { anonymous }
import ./helpers/accounts { invited, signed_in }
import ./helpers/books { cardigan, set_up }
import ./helpers/screens { sign_in_by_form, type_lab }
import ./main { play }
import ./overview

test "a new book has no styles, and a sign-out clears every tab" with scenarios, test_tabs {
  play(() => {
    (_, tab) = (invited("ann", :buyer), open_tab("/"))
    sign_in_by_form(tab, "ann", "a-password")
    expect tab.is_visible("No styles yet")
    open_tab("/").click("Sign out")
    expect tab.is_visible("Sign in") and not tab.is_visible("No styles yet")
    expect anonymous().send(Server.overview.list()) fails e and e.kind is :signed_out
  })
}

test "a buyer adds a style, and a dyer reads back its standard" with scenarios, test_tabs {
  play(() => {
    team = set_up()
    tab = team.buyer.open_tab("/")
    tab.click("New style")
    tab.type("Style", "Moor jumper")
    tab.type("Color", "Rust")
    type_lab(tab, "Daylight", "48.2", "31", "35.55")
    tab.click("Use daylight for all three")
    tab.type("Home light a*", "34")
    tab.type("Tolerance", "0.8")
    tab.click("Collar")
    tab.click("Zipper tape")
    tab.click("Add style")
    expect tab.address() == "/styles/2"

    dyer = team.indigo.open_tab("/")
    expect dyer.texts(css(".style-cards h2")) == ["Moor jumper", "Harbor cardigan"]
    expect not dyer.is_visible("New style")
    dyer.click("Moor jumper, Rust")
    expect dyer.texts(css(".target .lab-numbers"))
      == ["L* 48.20 a* 31.00 b* 35.55", "L* 48.20 a* 31.00 b* 35.55", "L* 48.20 a* 34.00 b* 35.55"]
    expect dyer.texts(css(".standard dd")) == ["ΔE 0.80", "Body, Collar, Cuffs"]
    home_swatch = dyer.attribute(css(".target:nth-child(3) .swatch"), "style")
    expect home_swatch?.contains("lab(48.2 34 35.55)") == true
    expect not dyer.is_visible("Edit")
  })
}

test "each mistake in a standard is explained" with scenarios, test_tabs {
  play(() => {
    tab = set_up().buyer.open_tab("/styles/1/edit")
    type_lab(tab, "Shop light", "101", "-200", "0")
    tab.type("Tolerance", "0")
    tab.click("Body")
    tab.click("Cuffs")
    tab.click("Save")
    expect tab.texts(css(".field-error")) == [
      "L* runs from 0 to 100.",
      "a* and b* run from -128 to 127.",
      "Enter a tolerance from 0.01 to 20.",
      "Choose at least two different parts.",
    ]
  })
}

test "the search finds a style by its color" with scenarios, test_tabs {
  play(() => {
    team = set_up()
    _ = team.buyer.send(Server.styles.add(Details { ..cardigan, name: "Moor", color_name: "Rust" }))
    tab = team.colorist.open_tab("/")
    tab.type("Search", "rust")
    expect tab.texts(css(".style-cards h2")) == ["Moor"]
  })
}

test "only a buyer adds a style, and only its own buyer changes it" with scenarios {
  play(() => {
    (team, (other_buyer, _)) = (set_up(), invited("Bob", :buyer))
    renaming = Server.styles.update(1, Edit.of(cardigan, Details { ..cardigan, name: "Dock" }))
    for person in [copy team.colorist, copy team.indigo, signed_in("admin")] {
      expect person.send(Server.styles.add(cardigan)) fails e
        and e.message == "Only a buyer can add a style."
      expect person.send(renaming) fails e and e.kind is :forbidden
    }

    expect other_buyer.send(renaming) fails e
      and e.message == "Only this style's buyer can do that."
    expect team.buyer.send(renaming).name == "Dock"
  })
}

test "an edit from a screen that's out of date doesn't undo a newer one" with scenarios {
  play(() => {
    buyer = set_up().buyer
    tighter = Details { ..cardigan, standard: Standard { ..cardigan.standard, tolerance: 0.5 } }
    _ = buyer.send(Server.styles.update(1, Edit.of(cardigan, tighter)))
    renaming = Server.styles.update(1, Edit.of(cardigan, Details { ..cardigan, name: "Dock" }))
    expect buyer.send(renaming) fails e and e.code == "changed_elsewhere"
  })
}
