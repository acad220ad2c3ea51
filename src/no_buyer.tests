// Handing a style over, and the sets that are waiting for a buyer who has left.
import test_tabs { BrowserTab, becomes_true, css }
import server/scenarios { TestClient, kill, start }
import ../share/matching { Pick }
import ../share/samples { teal, teal_standard }
import ./decisions
import ./helpers/accounts { change_job, id_of, invited, signed_in }
import ./helpers/actions { hand_style_to, send_set }
import ./helpers/books {
  Team, add_matching_lots, body_and_cuffs, cardigan, send_two_sets, set_up, set_up_two_sets,
}
import ./lots { Entry }
import ./main { play }
import ./overview
import ./people { Job }
import ./roles { Role }
import ./sets
import ./styles { Details }

fn invite_buyer(admin: TestClient, name: Str) {
  admin.send(Server.people.invite(name, "{name.lower_ascii()}@example.com", Job { role: :buyer }))
}

type Step = give_role(Role) | set_disabled(Bool) | invite_and_hand_over | withdraw | restart

// The account that style 1 was last handed to.
data Holder {
  name: Text,
  role: Role = :buyer,
  is_invited: Bool = false,
  is_disabled: Bool = false,
  is_withdrawn: Bool = false,
}

test "a style has no buyer just while they're disabled, in another role or withdrawn" (
  steps: [Step; 10],
) with scenarios {
  set_time_limit(5m)
  play(() => {
    (team, admin) = (set_up_two_sets(), signed_in("admin"))
    var holder = Holder { name: "Bea" }
    for i, step in steps {
      match step {
        :invite_and_hand_over => {
          holder = Holder { name: "New{i}", is_invited: true }
          invite_buyer(admin, holder.name)
          hand_style_to(holder.name)
        }
        :restart => {
          kill()
          start([])
        }
        _ if holder.is_withdrawn => {}
        :give_role(role) => {
          change_job(holder.name, Job { role, house_id: "H1" })
          holder.role = role
        }
        :set_disabled(is_disabled) => {
          admin.send(Server.people.set_disabled(id_of(admin, holder.name), is_disabled))
          holder.is_disabled = is_disabled
        }
        :withdraw => if holder.is_invited {
          admin.send(Server.people.withdraw(id_of(admin, holder.name)))
          holder.is_withdrawn = true
        }
      }

      has_buyer = holder.role == :buyer and not holder.is_disabled and not holder.is_withdrawn
      expect team.colorist.send(Server.styles.without_buyer()) == if has_buyer { [] } else { [1] }
      expect team.indigo.send(Server.styles.without_buyer()).is_empty()
    }
  })
}

// ## Through the page

const notice = "No buyer can decide this set. An admin has to hand the style over."

fn disable_buyer(admin: TestClient) {
  admin.send(Server.people.set_disabled(id_of(admin, "Bea"), true))
}

// Each waiting set's name, and then any notice or button that's beside it.
fn waiting_list(tab: BrowserTab) -> List<Text> { tab.texts(css(".waiting li :is(a, p, button)")) }

const set_1 = "Harbor cardigan, Teal: set 1"
const set_2 = "Harbor cardigan, Teal: set 2"
const bobs_set = "Dock jumper, Teal: set 1"

fn send_set_to(buyer: TestClient, team: Team) {
  style_id = buyer.send(Server.styles.add(Details { ..cardigan, name: "Dock jumper" }))
  picks = teal_standard.parts.map(part => {
    lot_id =
      team.indigo.send(Server.lots.add(style_id, "H1", Entry { code: "D-1", part, readings: teal }))
    Pick { part, lot_id, code: "D-1", readings: teal }
  })

  _ = team.colorist.send(Server.sets.send(style_id, teal_standard, picks))
}

test "an admin hands a style to another buyer, who then decides on its sets"
    with scenarios, test_tabs {
  play(() => {
    (team, admin, (bob, bob_id)) = (set_up(), signed_in("admin"), invited("Bob", :buyer))
    _ = send_set(team, add_matching_lots(team))
    expect bob.send(Server.styles.hand_over(1, bob_id)) fails e and e.kind is :forbidden
    expect admin.send(Server.styles.hand_over(1, id_of(admin, "Cole"))) fails e
      and e.message == "Choose someone who is a buyer now."

    tab = admin.open_tab("/styles/1")
    tab.click("Change buyer…")
    tab.type("New buyer", bob_id)
    tab.click("Hand over")
    expect tab.is_visible("Teal · Buyer: Bob")
    expect team.buyer.send(Server.decisions.approve(1, 1)) fails e and e.kind is :forbidden
    bob.send(Server.decisions.approve(1, 1))
  })
}

test "an admin's list begins with the sets that have no buyer, and hands their style over"
    with scenarios, test_tabs {
  play(() => {
    (team, admin, (bob, bob_id)) = (set_up(), signed_in("admin"), invited("Bob", :buyer))
    send_set_to(bob, team)
    send_two_sets(team)
    disable_buyer(admin)
    (office, factory) = (admin.open_tab("/"), team.colorist.open_tab("/"))
    expect waiting_list(office)
      == [set_1, notice, "Change buyer…", set_2, notice, "Change buyer…", bobs_set]
    expect waiting_list(factory) == [bobs_set, set_1, notice, set_2, notice]
    expect waiting_list(bob.open_tab("/")) == [bobs_set]
    expect waiting_list(team.indigo.open_tab("/")).is_empty()

    office.click(css(".waiting li:first-child button"))
    expect office.texts(css("dialog hgroup p")) == ["Harbor cardigan, Teal"]
    office.type("New buyer", bob_id)
    office.click("Hand over")
    expect waiting_list(office) == [bobs_set, set_1, set_2] and office.count(css("dialog")) == 0
    expect becomes_true(5s, () => waiting_list(factory) == [bobs_set, set_1, set_2])
    bob.send(Server.decisions.approve(1, 1))
  })
}

test "the dialog stays open when another set moves above its own" with scenarios, test_tabs {
  play(() => {
    (team, admin, (bob, bob_id)) = (set_up(), signed_in("admin"), invited("Bob", :buyer))
    (_, nia_id) = invited("Nia", :buyer)
    send_set_to(bob, team)
    send_two_sets(team)
    disable_buyer(admin)
    office = admin.open_tab("/")
    office.click(css(".waiting li:nth-child({each(1, 2)}) button"))
    office.type("New buyer", nia_id)
    admin.send(Server.people.set_disabled(bob_id, true))
    expect becomes_true(5s, () => office.count(css(".waiting .warning")) == 3)
    expect office.bounding_boxes(css("dialog:modal")).size == 1  // This takes a real browser.
    office.click("Hand over")
    expect waiting_list(office) == [bobs_set, notice, "Change buyer…", set_1, set_2]
  })
}

fn answers_to(dyer: TestClient) -> List<Text> {
  [
    dyer.post_call(Server.overview.list()).body,
    dyer.post_call(Server.styles.one(1)).body,
    dyer.post_call(Server.styles.without_buyer()).body,
    dyer.post_call(Server.lots.of_style(1)).body,
    dyer.post_call(Server.sets.one(1, 1)).body,
    dyer.open_tab("/").screen(),
  ]
}

test "a set's screen has the notice, and names no buyer, while its buyer has another role"
    with scenarios, test_tabs {
  play(() => {
    team = set_up_two_sets()
    earlier = (answers_to(team.indigo), answers_to(team.madder))
    tab = team.colorist.open_tab("/styles/1/sets/{each(1, 2)}")
    change_job("Bea", Job { role: :colorist })
    expect becomes_true(5s, () => tab.is_visible(notice))
    expect not tab.is_visible("To be decided by") and not tab.screen().contains("Bea")
    expect (answers_to(team.indigo), answers_to(team.madder)) == earlier

    change_job("Bea", Job { role: :buyer })
    expect becomes_true(5s, () => not tab.is_visible(notice))
    expect tab.is_visible("To be decided by") and tab.is_visible("Bea")
    expect (answers_to(team.indigo), answers_to(team.madder)) == earlier
  })
}

test "an invited buyer counts until their invitation is withdrawn" with scenarios, test_tabs {
  play(() => {
    (team, admin) = (set_up_two_sets(), signed_in("admin"))
    invite_buyer(admin, "Nia")
    hand_style_to("Nia")
    expect waiting_list(team.colorist.open_tab("/")) == [set_1, set_2]

    admin.send(Server.people.withdraw(id_of(admin, "Nia")))
    expect waiting_list(team.colorist.open_tab("/")) == [set_1, notice, set_2, notice]
    office = admin.open_tab("/")
    office.click(css(".waiting li:first-child button"))
    expect office.has_text(css("dialog"), "They'll take the last buyer's place")
  })
}

test "only a waiting set has the notice, and a colorist can still take it back and send it"
    with scenarios, test_tabs {
  play(() => {
    team = set_up_two_sets()
    team.buyer.send(Server.decisions.approve(1, 1))
    disable_buyer(signed_in("admin"))
    tab = team.colorist.open_tab("/styles/1/sets/1")
    expect not tab.is_visible(notice) and tab.is_visible("Approved by") and tab.is_visible("Bea")

    tab.visit("/styles/1/sets/2")
    expect tab.is_visible(notice)
    tab.click("Take back…")
    tab.click("Take it back")
    expect tab.texts(css("h1")) == ["Set 2 Taken back"] and not tab.is_visible(notice)

    picks = team.colorist.send(Server.sets.one(1, 2)).picks
    tab.visit("/styles/1/sets/{team.colorist.send(Server.sets.send(1, body_and_cuffs, picks))}")
    expect tab.texts(css("h1")) == ["Set 3 Waiting"] and tab.is_visible(notice)
  })
}
