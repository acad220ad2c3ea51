// The example in README.md, press by press. Keep the two alike.
import test_tabs { BrowserTab, css, open_tab }
import server/scenarios { checkpoint }
import ./helpers/accounts { mailed_code, signed_in }
import ./helpers/screens { sign_in_by_form, type_lab, verdict }
import ./main { play }

// Returns their own browser, once they've followed their link and signed in.
fn invite(office: BrowserTab, name: Str, role: Str) -> BrowserTab {
  since = checkpoint()
  office.click("Invite someone")
  office.type("Their name", name)
  office.type("Their email", "{name.lower_ascii()}@example.com")
  office.type("Role", role)
  if role == "dyer" { office.type("Dye house", "H1") }
  office.click("Invite")

  tab = open_tab("/reset#{mailed_code(name, since)}", browser: name)
  tab.type("Password", "a-long-password")
  tab.click("Set password")
  tab.click("Sign in with it")
  sign_in_by_form(tab, name.lower_ascii(), "a-long-password")
  tab
}

test "the README's example goes from an empty book to an approved set" with scenarios, test_tabs {
  play(() => {
    office = signed_in("admin").open_tab("/")
    office.click("People")
    office.type("New dye house", "Indigo Works")
    office.click("Add")
    bea = invite(office, "Bea", "buyer")
    cole = invite(office, "Cole", "colorist")
    ines = invite(office, "Ines", "dyer")

    bea.click("New style")
    bea.type("Style", "Harbor cardigan")
    bea.type("Color", "Teal")
    type_lab(bea, "Daylight", "45", "-25", "-10")
    bea.click("Use daylight for all three")
    expect bea.value("Tolerance") == "1.00"
    bea.click("Zipper tape")
    bea.click("Add style")

    ines.reload()
    ines.click("Harbor cardigan, Teal")
    for (code, part, readings) in [
      ("A-1", "body", "45.8 -25 -10 45.8 -25 -10 45.8 -25 -10"),
      ("C-1", "cuffs", "45.2 -25 -10 45.2 -25 -10 44.4 -25 -10"),
      ("C-2", "cuffs", "45.3 -25 -10 45.3 -25 -10 45.3 -25 -10"),
    ] {
      ines.click("Enter a lot")
      ines.type("Lot number", code)
      ines.type("For part", part)
      ines.paste("Daylight L*", readings)
      ines.click("Save lot")
    }

    expect ines.texts(css(".lots .status")) == ["On target", "On target", "On target"]

    cole.reload()
    cole.click("Harbor cardigan, Teal")
    cole.click("Match lots")
    cole.click("Body lot A-1 from Indigo Works")
    cole.click("Cuffs lot C-1 from Indigo Works")
    expect verdict(cole)[1] == "The widest gap is cuffs to body, at ΔE 1.40: darker in home light."
    expect cole.is_disabled("Send to buyer")
    cole.click("Cuffs lot C-2 from Indigo Works")
    expect verdict(cole) == ["This set passes", "The widest gap is body to target, at ΔE 0.80."]
    cole.click("Send to buyer")

    bea.click("Styles")
    bea.click("Harbor cardigan, Teal: set 1")
    bea.click("Approve…")
    bea.click("Approve and lock")
    expect bea.texts(css("h1")) == ["Set 1 Approved"]
    ines.reload()
    expect ines.texts(css(".lots strong, .lots .status"))
      == ["A-1", "Approved", "C-2", "Approved", "C-1", "On target"]
  })
}
