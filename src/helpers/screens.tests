// Fills in the page's forms, and reads what it shows.
import test_tabs { BrowserTab, css }
import server/scenarios { checkpoint }
import ../../share/joining { anyone_may_join }
import ../../share/standard { Part }
import ./accounts { invited, mailed_code }
import ./actions { picks_of }
import ./books { Team }

pub fn join_by_form(tab: BrowserTab, name: Str) {
  if not anyone_may_join {
    _ = invited(name, :waiting)
    return sign_in_by_form(tab, name, "a-password")
  }

  tab.click("Create an account")
  tab.type("Email", "{name}@example.com")
  tab.type("Name", name)
  tab.type("Password", "a-password")
  since = checkpoint()
  tab.click("Join")
  tab.type("Code", mailed_code(name, since))
  tab.click("Join")
}

pub fn sign_in_by_form(tab: BrowserTab, name: Str, password: Str) {
  tab.type("Email", "{name}@example.com")
  tab.type("Password", password)
  tab.click("Sign in")
}

pub fn type_lab(tab: BrowserTab, light: Str, l: Str, a: Str, b: Str) {
  tab.type("{light} L*", l)
  tab.type("{light} a*", a)
  tab.type("{light} b*", b)
}

// Opens "Enter a lot" and fills it in, without saving it.
pub fn type_lot(tab: BrowserTab, code: Str, part: Part) {
  tab.click("Enter a lot")
  expect tab.value("Lot number") == "" and tab.value("Note") == ""
  tab.type("Lot number", code)
  tab.type("For part", part.name)
  tab.paste("Daylight L*", "45 -25 -10\n".repeat(3))
  tab.type("Note", "Our own recipe")
}

// A link to style 1's bench, as the page would write it for these lots.
pub fn bench_link(team: Team, lot_ids: [Text]) -> Text {
  names = picks_of(team, lot_ids).map(pick => "{pick.part.name}:{pick.lot_id}")
  "/styles/1/bench?picked={names.join(",")}"
}

// The bench's heading about its picks, and the line beneath.
pub fn verdict(tab: BrowserTab) -> List<Text> { tab.texts(css(".verdict strong, .verdict p")) }

// The numbers of the lots that are picked on the bench.
pub fn picked(tab: BrowserTab) -> List<Text> { tab.texts(css(".candidate:has(:checked) strong")) }

// Each request's title and status, on a style's screen.
pub fn request_titles(tab: BrowserTab) -> List<Text> { tab.texts(css(".redye h3, .redye .badge")) }
