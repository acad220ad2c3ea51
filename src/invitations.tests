// Inviting an address that's already invited, which is the only way to resend a link.
import test_tabs { BrowserTab, css }
import server/scenarios { Checkpoint, anonymous, checkpoint, wait }
import ./account { mailed_code, signed_in }
import ./clash { indigo_works, madder_mill, set_up_choice }
import ./lots
import ./main { play }
import ./people { Job }
import ./reset

const already_invited =
  "That address is already invited with another role or dye house. Use Change role first."

const at_indigo = Job { role: :dyer, house_id: indigo_works }

fn open_form(office: BrowserTab) {
  office.click("Invite someone")
  office.type("Their name", "Dee")
  office.type("Their email", "dyer@example.com")
}

fn invite_as(office: BrowserTab, job: Job) {
  office.type("Role", job.role.name)
  if job.house_id is some(house_id) { office.type("Dye house", house_id) }
  office.click("Invite")
}

fn count_mails(since: Checkpoint) -> Int {
  wait(20s)
  since.outgoing_calls("MAIL").size
}

test "a dyer who is invited again with no role, or another job, stays as they were"
    with scenarios, test_tabs {
  play(() => {
    _ = set_up_choice()
    (office, since) = (signed_in("admin").open_tab("/people"), checkpoint())
    open_form(office)
    invite_as(office, at_indigo)
    code = mailed_code("dyer", since)

    open_form(office)
    office.click("Invite")
    expect count_mails(since) == 1
    expect office.value("Role") == "" and office.count(css("dialog .field-error")) == 1
    for (email, job) in [
      ("dyer@example.com", Job { role: :colorist }),
      ("dyer@example.com", Job { role: :dyer, house_id: madder_mill }),
      ("Dyer@example.com", Job { role: :colorist }),
    ] {
      office.click("Cancel")
      open_form(office)
      office.type("Their email", email)
      invite_as(office, job)
      expect office.is_visible(already_invited)
    }

    expect count_mails(since) == 1
    anonymous().send(Server.reset.set_password(code, "a-password"))
    expect signed_in("dyer").send(Server.lots.of_style(1)).map(lot => copy lot.entry.code)
      == ["A-1", "K-1", "A-2"]
  })
}

test "a link is sent again for the job that they have now, and a withdrawal frees the address"
    with scenarios, test_tabs {
  play(() => {
    _ = set_up_choice()
    (office, since) = (signed_in("admin").open_tab("/people"), checkpoint())
    for mails in 1..=2 {
      open_form(office)
      invite_as(office, at_indigo)
      expect count_mails(since) == mails
    }

    office.click("Manage dyer@example.com")
    office.click("Change role")
    office.type("Role", "buyer")
    office.click("Save")

    // The form still holds the dye house, which doesn't count for a buyer.
    open_form(office)
    office.type("Role", "dyer")
    office.type("Dye house", madder_mill)
    invite_as(office, Job { role: :buyer })
    expect count_mails(since) == 3

    office.click("Manage dyer@example.com")
    office.click("Withdraw invitation")
    open_form(office)
    invite_as(office, Job { role: :colorist })
    expect count_mails(since) == 4
    expect office.has_text(css("tbody tr", showing: "dyer@"), "Colorist")
  })
}
