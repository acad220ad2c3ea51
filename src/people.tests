// Accounts and roles, as an admin manages them.
import test_tabs { css, open_tab }
import server/scenarios { anonymous, checkpoint }
import ./account
import ./helpers/accounts { id_of, invited, joined, mailed_code, signed_in }
import ./helpers/screens { join_by_form }
import ./main { play }
import ./people
import ./reset

test "an admin adds a dye house, invites its dyer, moves them, and disables them"
    with scenarios, test_tabs {
  play(() => {
    (office, since) = (signed_in("admin").open_tab("/"), checkpoint())
    office.click("People")
    office.type("New dye house", "Indigo Works")
    office.click("Add")
    office.click("Invite someone")
    office.type("Their name", "ann")
    office.type("Their email", "ann@example.com")
    office.type("Role", "dyer")
    office.type("Dye house", "H1")
    office.click("Invite")
    expect office.has_text(css("tbody tr", showing: "ann@"), "Dyer at Indigo Works")
    anonymous().send(Server.reset.set_password(mailed_code("ann", since), "a-password"))

    ann = signed_in("ann")
    expect ann.send(Server.account.me()).title == "Indigo Works"
    office.click("Manage ann@example.com")
    office.click("Change role")
    office.type("Role", "colorist")
    office.click("Save")
    expect ann.send(Server.account.me()).title == "Colorist"
    office.click("Manage ann@example.com")
    office.click("Disable")
    expect ann.send(Server.account.me()) fails e and e.kind is :signed_out
  })
}

test "someone who joins sees nothing until they're given a role" with scenarios, test_tabs {
  play(() => {
    (admin, tab) = (signed_in("admin"), open_tab("/"))
    join_by_form(tab, "ann")
    expect tab.is_visible("You've joined. Now ask an admin to give you a role.")
    promotion = Edit.of(Job { role: :waiting }, Job { role: :buyer })
    promoting = Server.people.set_job(id_of(admin, "ann"), promotion)
    expect signed_in("ann").send(promoting) fails e and e.kind is :forbidden
    _ = admin.send(promoting)
    tab.click("Go to the styles")
    expect tab.is_visible("No styles yet")
  })
}

test "the permission to see the whole book is sent by the name that earlier pages know"
    with scenarios {
  play(() => {
    expect signed_in("admin").post_call(Server.account.me()).contains(`"see_all_lots"`)
  })
}

test "a dyer has to work for a dye house that exists" with scenarios {
  play(() => {
    job = Job { role: :dyer, house_id: each(none, some("H9")) }
    expect signed_in("admin").send(Server.people.invite("Ann", "ann@example.com", job)) fails e
      and e.message == "Choose the dye house that they work for."
  })
}

test "an admin can disable another, even the first, but not themselves" with scenarios {
  play(() => {
    ((ann, ann_id), first) = (invited("ann", :admin), signed_in("admin"))
    ann.send(Server.people.set_disabled(id_of(ann, "Admin"), true))
    expect first.send(Server.people.list()) fails e and e.kind is :signed_out
    expect ann.send(Server.people.set_disabled(ann_id, true)) fails e and e.kind is :forbidden
  })
}
