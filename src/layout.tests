// The screens with the longest names and the widest numbers that the book takes.
import calls { Edit }
import test_tabs { css }
import server/scenarios
import ../share/color { Lab, Readings }
import ../share/samples { teal_standard }
import ../share/standard { Standard }
import ./decisions
import ./helpers/accounts { change_job, signed_in }
import ./helpers/actions { add_lot, approve_set, label, picks_of, rename_house, rename_style }
import ./helpers/books { Team, add_matching_lots, cardigan, set_up }
import ./helpers/screens { bench_link }
import ./main { play }
import ./people { Job }
import ./redyes { Question }
import ./sets
import ./state { Note }
import ./styles { Details }

const widest_lab = Lab { l: 100, a: -128, b: -128 }
const widest = Readings { daylight: widest_lab, shop: widest_lab, home: widest_lab }

// Set 1 is approved, and its style and house have been renamed since. Set 2 is waiting.
fn fill_book(team: Team, word: Str) {
  name = label(word.repeat(60 / word.size))
  note = Note.of(word.repeat(500 / word.size)) else panic("it fits")
  standard = Standard { ..teal_standard, target: widest }
  details = Details { name, color_name: name, standard }
  _ = team.buyer.send(Server.styles.update(1, Edit.of(cardigan, details)))
  rename_house("H1", "Indigo Works", name)
  for dyer in [copy team.indigo, copy team.madder] {
    ids = standard.parts.map(part => add_lot(dyer, name, part, widest))
    _ = team.colorist.send(Server.sets.send(1, standard, picks_of(team, ids), note))
  }

  team.buyer.send(Server.decisions.approve(1, 1, note))
  new_name = label(name.replace("W", "M"))
  rename_style(team, new_name, new_name)
  rename_house("H1", name, new_name)
}

table Medium | width: Int {
  phone      | 390
  paper      | 700
  desktop    | 1280
}

test "no name makes a screen too wide, or breaks up a reading" with scenarios, test_tabs {
  set_time_limit(5m)
  (word, medium) = (each("W", "Wool "), each(Medium.all))
  play(() => {
    team = set_up()
    fill_book(team, word)
    tab = team.buyer.open_tab("/styles/1/sets/1")
    tab.resize(medium.width, 1000)
    tab.set_printing(medium is :paper)
    expect tab.bounding_boxes(css(".readings-table .number")).all(box => box.height < 30.0)
    expect not tab.overflows_horizontally(css("html"))
    if medium is :paper { return }  // Only a set's record is made to be printed.
    addresses: List<Text> = ["/styles/1", bench_link(team, ["H1-1", "H1-2", "H1-3"]), "/"]
    for address in addresses {
      tab.visit(address)
      expect not tab.overflows_horizontally(css("html"))
    }

    change_job("Bea", Job { role: :colorist })
    office = signed_in("admin").open_tab("/")
    office.resize(medium.width, 1000)
    expect office.bounding_box(css(".waiting p")).width > 150.0
    office.click("Change buyer…")
    expect not office.overflows_horizontally(css("html"))
    expect not office.overflows_horizontally(css("dialog"))
  })
}

test "no name or note makes a request too wide, or is cut off" with scenarios, test_tabs {
  set_time_limit(5m)
  (word, medium) = (each("W", "Wool "), each(Medium.phone, Medium.desktop))
  play(() => {
    team = set_up()
    fill_book(team, word)
    standard = Standard { ..teal_standard, target: widest }
    question = Question { part: :zipper_tape, standard, kept: picks_of(team, ["H2-1", "H2-2"]) }
    note = Note.of(word.repeat(500 / word.size)) else panic("it fits")
    _ = team.colorist.send(Server.redyes.ask(1, question, "H1", note))
    _ = add_lot(team.indigo, label("M".repeat(60)), :zipper_tape, widest)

    tab = team.colorist.open_tab("/")
    tab.resize(medium.width, 1000)
    expect not tab.overflows_horizontally(css("html"))
    expect not tab.overflows_horizontally(css(".redyes .note"))
    tab.visit("/styles/1")
    expect not tab.overflows_horizontally(css("html"))
    expect not tab.overflows_horizontally(css(".redye"))
    tab.visit(bench_link(team, ["H1-1", "H1-2"]))
    tab.click("Ask for a re-dye of the zipper tape")
    expect not tab.overflows_horizontally(css("dialog"))

    team.buyer.send(Server.decisions.approve(1, 2))
    tab.visit("/")
    tab.click("Filled (1)")
    expect not tab.overflows_horizontally(css("html"))
    expect not tab.overflows_horizontally(css(".redyes .note"))
  })
}

test "a long lot number doesn't break up the readings on the printed record"
    with scenarios, test_tabs {
  play(() => {
    team = set_up()
    var ids = add_matching_lots(team)
    ids[0] =
      add_lot(team.indigo, "INDIGOWORKS_2027_SPRING_HARBORCARDIGAN_TEAL_BODY_BATCH_00417", :body)
    approve_set(team, ids)
    tab = team.buyer.open_tab("/styles/1/sets/1")
    tab.resize(700, 1000)  // This is about what A4 leaves between its margins.
    tab.set_printing(true)
    expect not tab.overflows_horizontally(css("html"))
    expect tab.bounding_boxes(css(".readings-table .number")).all(box => box.height < 30.0)
  })
}
