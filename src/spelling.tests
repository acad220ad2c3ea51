// Lot numbers and the dye houses' names, which can't be repeated, even in another spelling.
import calls { Edit }
import test_tabs { BrowserTab, css }
import unicode
import server/scenarios
import ../share/samples { in_every_light, red_at_home, teal }
import ./helpers/accounts { signed_in }
import ./helpers/actions { add_lot, approve_set, label, lot_as_seen, withdraw_lot }
import ./helpers/books {
  Team, a_1, a_2, add_matching_lots, k_1, m_2, madder_mill, set_up, set_up_choice,
}
import ./houses
import ./lots { Entry }
import ./main { play }
import ./state { Label }

test "a house can't enter a lot twice for one part, but others can use its number" with scenarios {
  play(() => {
    team = set_up()
    id = add_lot(team.indigo, "A-1", :body)
    _ = (add_lot(team.indigo, "A-1", :cuffs), add_lot(team.madder, "A-1", :body))
    expect add_lot(team.indigo, " a-1 ", :body) fails e
      and e.message.ends_with("Correct it instead.")
    withdraw_lot(team.indigo, id)
    expect add_lot(team.indigo, "A-1", :body) fails e and e.message.ends_with("Restore it instead.")
  })
}

test "a lot can't be corrected to a part that already has its number" with scenarios {
  play(() => {
    dyer = set_up().indigo
    _ = add_lot(dyer, "A-1", :body)
    cuffs = lot_as_seen(dyer, add_lot(dyer, "A-1", :cuffs))
    moving = Edit.of(cuffs.entry, Entry { ..cuffs.entry, part: :body })
    expect dyer.send(Server.lots.correct(cuffs.id, moving)) fails e
      and e.message.ends_with("Correct it instead.")
  })
}

test "an approved lot can't be entered again under a number that only looks the same"
    with scenarios {
  play(() => {
    team = set_up()
    approve_set(team, add_matching_lots(team))
    code: Label = each("B-1\u{200b}", "B\u{2011}1", "Ｂ－１")
    expect add_lot(team.indigo, code, :body, red_at_home(4)) fails e
      and e.message.starts_with("You've already entered that lot")
  })
}

test "a dye house can be renamed, but not to another's name" with scenarios, test_tabs {
  play(() => {
    admin = signed_in("admin")
    _ = (admin.send(Server.houses.add("Indigo")), admin.send(Server.houses.add("Madder")))
    office = admin.open_tab("/people")
    office.click("Rename Madder")
    office.type("New name", "INDIGO")
    office.click("Save")
    expect office.is_visible("There's already a dye house with that name.")
    office.type("New name", "Cochineal")
    office.click("Save")
    expect admin.send(Server.houses.list()).map(house => house.name) == ["Cochineal", "Indigo"]
  })
}

test "a second dye house can't have a name that only looks the same" with scenarios {
  play(() => {
    admin = signed_in("admin")
    _ = admin.send(Server.houses.add("Indigo Works"))
    expect admin.send(Server.houses.add(each("Indigo  Works", "Indigo\u{a0}Works"))) fails e
      and e.message == "There's already a dye house with that name."
  })
}

// ## Every spelling

type Symbol = letter | accented | letter_i | accented_i | digit | dash | space | nothing

// What a keyboard, a spreadsheet or a word processor may give for each.
fn spellings(symbol: Symbol) -> List<Text> {
  match symbol {
    :letter => ["k", "K", "Ｋ"]
    :accented => ["é", "É", "e\u{301}"]
    :letter_i => ["i", "I", "İ", "ı", "I\u{307}", "i\u{307}", "Ｉ"]
    :accented_i => ["î", "Î", "ı\u{302}", "I\u{302}"]
    :digit => ["7", "７"]
    :dash => ["-", "\u{2010}", "\u{2011}", "–", "—", "−", "－", "˗", "⁃", "ー", "ｰ"]
    :space => [" ", "  ", "\t", "\n", "\u{a0}", "\u{3000}", " \u{200b} "]
    :nothing => [
      "",
      "\u{ad}",
      "\u{200b}",
      "\u{200e}",
      "\u{2060}",
      "\u{feff}",
      "\u{1}",
      "\u{2800}",
      "\u{fff9}",
    ]
  }
}

// One symbol, and which of its spellings each of two people uses.
data Typed { symbol: Symbol, first: u8, second: u8 }
type Name = List<Typed> where it.size <= 12

fn spelled(name: Name, choice: fn(Typed) -> u8) -> Label {
  pieces = name.map(typed => {
    all = spellings(typed.symbol)
    copy all[Int(choice(typed)) % all.size]
  })

  label("{pieces.join("")}x")
}

test "however a name is spelled, it can't be entered twice or given to another" (name: Name)
    with scenarios {
  set_time_limit(5m)
  (first, second) = (spelled(name, it => it.first), spelled(name, it => it.second))
  play(() => {
    (dyer, admin) = (set_up().indigo, signed_in("admin"))
    _ = (add_lot(dyer, first, :body), admin.send(Server.houses.add(first)))

    other = Entry { code: "Other", part: :body, readings: teal }
    renumbering = Edit.of(other, Entry { ..other, code: second })
    other_id = dyer.send(Server.lots.add(1, "H1", other))
    expect add_lot(dyer, second, :body) fails e and e.message.contains("already entered")
    expect dyer.send(Server.lots.correct(other_id, renumbering)) fails e
      and e.message.contains("already entered")

    expect admin.send(Server.houses.add(second)) fails e and e.message.contains("already a dye")
    expect admin.send(Server.houses.rename("H1", Edit.of("Indigo Works", second))) fails e
      and e.message.contains("already a dye")
  })
}

test "names that can be told apart are all accepted, and are kept as they were typed"
    with scenarios {
  play(() => {
    (dyer, admin) = (set_up().indigo, signed_in("admin"))
    names: List<Label> = [
      "A-1", "A 1", "A1", "A--1", "A/1", "A-01", "Á-1", "Ａ－２", "靛蓝", "靛青", "か", "が",
      "i", "î", "ï", "l", "z", "ż",
    ]
    for name in names {
      _ = (add_lot(dyer, name, :body), admin.send(Server.houses.add(name)))
    }

    codes = dyer.send(Server.lots.of_style(1)).map(lot => copy lot.entry.code)
    house_names = admin.send(Server.houses.list()).map(house => copy house.name)
    expect names.all(name => codes.has(name) and house_names.has(name))
  })
}

fn every_char() -> List<Char> {
  var all = List<Char>()
  for code in 0..=0x10ffff {
    if Char.of(code) is some(char) { all.push(char) }
  }

  all
}

test "no letter of any alphabet differs from its capital or its small form" {
  set_time_limit(2m)
  for char in every_char().filter(unicode.is_letter) {
    for other in [unicode.upper_char(char), unicode.lower_char(char)] {
      if other != char { expect (char, key("{char}")) == (char, key("{other}")) }
    }
  }
}

test "no format character makes a difference, and nor does the kind of a dash" {
  set_time_limit(2m)
  for char in every_char() {
    match unicode.category(char) {
      :format => expect (char, key("A{char}-1{char}")) == (char, key("A-1"))
      :dash_punctuation => expect (char, key("A{char}1")) == (char, key("A-1"))
      else => {}
    }
  }
}

const house_is_taken = "There's already a dye house with that name."
const lot_is_taken = "You've already entered that lot for this part. Correct it instead."

test "a Turkish name can't be entered again in capitals" with scenarios {
  play(() => {
    (team, admin) = (set_up_choice(), signed_in("admin"))
    yildiz = admin.send(Server.houses.add("Yıldız Boya"))
    _ = admin.send(Server.houses.add("Bursa İplik"))
    name: Label = each("YILDIZ BOYA", "BURSA İPLİK", "bursa iplik")
    expect admin.send(Server.houses.add(name)) fails e and e.message == house_is_taken
    expect admin.send(Server.houses.rename(madder_mill, Edit.of("Madder Mill", name))) fails e
      and e.message == house_is_taken
    _ = admin.send(Server.houses.rename(yildiz, Edit.of("Yıldız Boya", "YILDIZ BOYA")))
    _ = (admin.send(Server.houses.add("Gül")), admin.send(Server.houses.add("Gul")))

    _ = add_lot(team.indigo, "Kırmızı-1", :body)
    expect add_lot(team.indigo, "KIRMIZI-1", :body) fails e and e.message == lot_is_taken
    _ = (add_lot(team.indigo, "KIRMIZI-1", :collar), add_lot(team.madder, "KIRMIZI-1", :body))
  })
}

const is_hidden = "This has a hidden character. Please type it again."
const is_blank = "Fill this in, with up to 60 characters."

test "a locked lot's number can't be entered again, looking the same" with scenarios {
  play(() => {
    team = set_up_choice()
    approve_set(team, [a_1, k_1, m_2])
    entry = lot_as_seen(team.indigo, a_2).entry
    refusals: List<(Label, Str)> = [
      ("A-1\u{2800}", lot_is_taken),
      ("A-1\u{fff9}", lot_is_taken),
      ("A\u{2d7}1", lot_is_taken),
      ("A\u{2043}1", lot_is_taken),
      ("A\u{30fc}1", lot_is_taken),
      ("Ａー１", lot_is_taken),
      ("\u{202e}1-A", is_hidden),
      ("\u{2800}", is_blank),
    ]
    for (code, refusal) in refusals {
      expect add_lot(team.indigo, code, :body, in_every_light(44.6)) fails e
        and e.message == refusal
      renumbering = Server.lots.correct(a_2, Edit.of(entry, Entry { ..entry, code }))
      expect team.indigo.send(renumbering) fails e and e.message == refusal
    }

    _ = add_lot(team.indigo, "A1", :body, in_every_light(44.6))
    expect signed_in("admin").send(Server.houses.add("Indigo Works\u{2800}")) fails e
      and e.message == house_is_taken
  })
}

// Tries each of the four ways to save a name.
fn expect_refused_everywhere(team: Team, name: Label, refusal: Str) {
  (admin, entry) = (signed_in("admin"), lot_as_seen(team.indigo, a_2).entry)
  renumbering = Server.lots.correct(a_2, Edit.of(entry, Entry { ..entry, code: name }))
  expect add_lot(team.indigo, name, :body) fails e and e.message == refusal
  expect team.indigo.send(renumbering) fails e and e.message == refusal
  expect admin.send(Server.houses.add(name)) fails e and e.message == refusal
  expect admin.send(Server.houses.rename(madder_mill, Edit.of("Madder Mill", name))) fails e
    and e.message == refusal
}

const direction_setters = "\u{202a}\u{202b}\u{202c}\u{202d}\u{202e}\u{2066}\u{2067}\u{2068}\u{2069}"

test "no name can set the direction of writing, or show as nothing" (name: Name) with scenarios {
  set_time_limit(5m)
  unseen = name.filter(it => it.symbol is :space | :nothing)
  blank =
    spelled(Name.of(unseen) else panic("it's shorter"), it => it.first).replace("x", "\u{2800}")
  play(() => {
    team = set_up_choice()
    expect_refused_everywhere(team, label(blank), is_blank)
    for setter in direction_setters.chars {
      (start, end) = (spelled(name, it => it.first), if name.size % 2 == 0 { "" } else { "1" })
      expect_refused_everywhere(team, label("{start}{setter}{end}"), is_hidden)
    }
  })
}

fn expect_refusals_at(tab: BrowserTab, field: Str, button: Str) {
  for (typed, refusal) in [("", is_blank), ("\u{2800}", is_blank), ("\u{202e}1-A", is_hidden)] {
    tab.type(field, typed)
    tab.click(button)
    expect tab.texts(css(".field-error, .form-error")) == [refusal]

    // A refusal can't name the field of a form that edits just one text, so it's at the form's end.
    if field != "New name" { expect tab.attribute(field, "aria-invalid") == "true" }
  }
}

test "each form refuses an invisible name as it does an empty one" with scenarios, test_tabs {
  play(() => {
    dyer = set_up_choice().indigo.open_tab("/styles/1")
    dyer.click("Enter a lot")
    dyer.paste("Daylight L*", "44.6 -25 -10\n".repeat(3))
    expect_refusals_at(dyer, "Lot number", "Save lot")
    dyer.click("Cancel")
    dyer.click("Change Body lot A-2")
    dyer.click("Correct")
    expect_refusals_at(dyer, "Lot number", "Save lot")

    expect_refusals_at(signed_in("admin").open_tab("/people"), "New dye house", "Add")
    office = signed_in("admin").open_tab("/people")
    office.click("Rename Madder Mill")
    expect_refusals_at(office, "New name", "Save")
  })
}
