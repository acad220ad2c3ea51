// A dyer whom an admin moves to another dye house, perhaps while they're typing a lot.
import calls { Edit }
import test_tabs { wait }
import server/scenarios
import ./helpers/accounts { change_job, id_of, signed_in }
import ./helpers/actions { add_lot, codes_seen_by, label }
import ./helpers/books { Team, cardigan, indigo_works, madder_mill, set_up, set_up_choice }
import ./helpers/screens { type_lot }
import ./houses
import ./lots
import ./main { play }
import ./people { Job }

const moved =
  "You've been moved to another dye house since you opened this form. Nothing was saved."

fn move_dyer(house_id: Str) { change_job("Ines", Job { role: :dyer, house_id }) }

// The lots that were entered after the six that the book starts with.
fn new_lots(team: Team) -> List<Text> {
  team.colorist.send(Server.lots.of_style(1))[6..].map(lot => "{lot.entry.code} at {lot.house}")
}

test "a dyer who moves to another house leaves their lots behind" with scenarios {
  play(() => {
    (team, admin) = (set_up(), signed_in("admin"))
    _ = (add_lot(team.indigo, "I-1", :body), add_lot(team.madder, "M-1", :cuffs))
    move = Edit.of(Job { role: :dyer, house_id: "H1" }, Job { role: :dyer, house_id: "H2" })
    _ = admin.send(Server.people.set_job(id_of(admin, "Ines"), move))
    expect codes_seen_by(team.indigo) == ["M-1"]
  })
}

test "a lot that was typed before a move is saved to neither house" with scenarios, test_tabs {
  is_offline = each(false, true)
  play(() => {
    team = set_up_choice()
    tab = team.indigo.open_tab("/styles/1")
    type_lot(tab, "A-3", :body)
    if is_offline { tab.set_network(:offline) }
    move_dyer(madder_mill)
    wait(5s)
    tab.set_network(:ok)
    for _ in 0..2 {
      tab.click("Save lot")
      expect new_lots(team) == [] and tab.is_visible(moved)
    }

    tab.click("Cancel")
    type_lot(tab, "M-4", :cuffs)
    tab.click("Save lot")
    expect new_lots(team) == ["M-4 at Madder Mill"]
  })
}

test "a dye house that's only renamed still gets the lot" with scenarios, test_tabs {
  play(() => {
    team = set_up_choice()
    tab = team.indigo.open_tab("/styles/1")
    type_lot(tab, "A-3", :body)
    _ = signed_in("admin").send(Server.houses.rename(indigo_works, Edit.of("Indigo Works", "Woad")))
    wait(5s)
    tab.click("Save lot")
    expect new_lots(team) == ["A-3 at Woad"]
  })
}

// ## Against a plain model

table House | id: Str      | label: Str {
  indigo    | indigo_works | "Indigo Works"
  madder    | madder_mill  | "Madder Mill"
}

// A lot is typed before each step, unless one is already in the form.
type Step = move(House) | save | cancel | reload | go_back_and_forward | open_another_tab

fn expect_same_as_model(steps: [Step]) {
  play(() => {
    team = set_up_choice()
    var tab = team.indigo.open_tab("/")
    tab.click("Harbor cardigan, Teal")
    var house = House.indigo, typed: (Text, House)? = none, saved = List<Text>()
    for number, step in steps {
      if typed is none { type_lot(tab, "L-{number}", :body) }
      (code, typed_for) = typed.take() else ("L-{number}", house)
      match step {
        :move(to) => {
          move_dyer(to.id)
          wait(5s)
          (house, typed) = (to, (code, typed_for))
        }
        :save => {
          tab.click("Save lot")
          expect tab.is_visible(moved) == (house != typed_for)
          if house == typed_for {
            saved.push("{code} at {typed_for.label}")
          } else {
            typed = (code, typed_for)
          }
        }
        :cancel => tab.click("Cancel")
        :reload => tab.reload()
        :go_back_and_forward => {
          tab.back()
          tab.forward()
        }
        :open_another_tab => {
          tab.close()
          tab = team.indigo.open_tab("/")
          tab.click("Harbor cardigan, Teal")
        }
      }

      expect new_lots(team) == saved
    }
  })
}

test "a lot is saved only to the house for which it was typed" (steps: [Step; 6])
    with scenarios, test_tabs {
  set_time_limit(5m)
  expect_same_as_model(steps)
}

test "what was refused isn't in a later form, and is only saved if its dyer is moved back"
    with scenarios, test_tabs {
  leaving = each(Step.cancel, :reload, :go_back_and_forward, :open_another_tab, :move(:indigo))
  expect_same_as_model([:move(:madder), :save, leaving, :save])
}
