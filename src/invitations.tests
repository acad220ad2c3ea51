// Inviting an address that's already invited, which is the only way to resend a link.
import test_tabs { BrowserTab, css }
import server/scenarios { Checkpoint, anonymous, checkpoint, wait }
import ./helpers/accounts { change_job, id_of, invited, mailed_code, signed_in }
import ./helpers/books { indigo_works, madder_mill, set_up, set_up_choice }
import ./lots
import ./main { play }
import ./people { Job }
import ./reset
import ./roles { Role }

const already_invited =
  "That address is already invited with another role or dye house. Use Change role first."

const at_indigo = Job { role: :dyer, house_id: indigo_works }

fn open_form(office: BrowserTab, name: Str = "Dee") {
  office.click("Invite someone")
  office.type("Their name", name)
  office.type("Their email", "dyer@example.com")
}

fn invite_as(office: BrowserTab, job: Job) {
  office.type("Role", job.role.name)
  if job.house_id is some(house_id) { office.type("Dye house", house_id) }
  office.click("Invite")
}

fn count_mails(since: Checkpoint) -> Int {
  wait(20s)
  since.outgoing_calls("MAIL").size
}

test "a dyer who is invited again with no role, or another job, stays as they were"
    with scenarios, test_tabs {
  play(() => {
    _ = set_up_choice()
    (office, since) = (signed_in("admin").open_tab("/people"), checkpoint())
    open_form(office)
    invite_as(office, at_indigo)
    code = mailed_code("dyer", since)

    open_form(office)
    office.click("Invite")
    expect count_mails(since) == 1
    expect office.value("Role") == "" and office.count(css("dialog .field-error")) == 1
    for (email, job) in [
      ("dyer@example.com", Job { role: :colorist }),
      ("dyer@example.com", Job { role: :dyer, house_id: madder_mill }),
      ("Dyer@example.com", Job { role: :colorist }),
    ] {
      office.click("Cancel")
      open_form(office)
      office.type("Their email", email)
      invite_as(office, job)
      expect office.is_visible(already_invited)
    }

    expect count_mails(since) == 1
    anonymous().send(Server.reset.set_password(code, "a-password"))
    expect signed_in("dyer").send(Server.lots.of_style(1)).map(lot => copy lot.entry.code)
      == ["A-1", "K-1", "A-2"]
  })
}

test "a link is sent again for the job that they have now, and a withdrawal frees the address"
    with scenarios, test_tabs {
  play(() => {
    _ = set_up_choice()
    (office, since) = (signed_in("admin").open_tab("/people"), checkpoint())
    for mails in 1..=2 {
      open_form(office)
      invite_as(office, at_indigo)
      expect count_mails(since) == mails
    }

    office.click("Manage dyer@example.com")
    office.click("Change role")
    office.type("Role", "buyer")
    office.click("Save")

    // The form still holds the dye house, which doesn't count for a buyer.
    open_form(office)
    office.type("Role", "dyer")
    office.type("Dye house", madder_mill)
    invite_as(office, Job { role: :buyer })
    expect count_mails(since) == 3

    office.click("Manage dyer@example.com")
    office.click("Withdraw invitation")
    open_form(office)
    invite_as(office, Job { role: :colorist })
    expect count_mails(since) == 4
    expect office.has_text(css("tbody tr", showing: "dyer@"), "Colorist")
  })
}

test "someone who is invited again for the same job takes the new name" with scenarios, test_tabs {
  play(() => {
    _ = set_up_choice()
    office = signed_in("admin").open_tab("/people")
    for name in ["Dyer", "Night dyer"] {
      open_form(office, name)
      invite_as(office, at_indigo)
    }

    row = css("tbody tr", showing: "dyer@example.com")
    expect office.count(row) == 1
    for shown in ["Night dyer", "Dyer at Indigo Works", "Invited"] {
      expect office.has_text(row, shown)
    }
  })
}

// ## Against a plain model

table Guest | spellings: [Str] {
  dee       | ["dee@example.com", "Dee@example.com", "DEE@EXAMPLE.COM"]
  eve       | ["eve@example.com", "eve@Example.com", "EVE@example.com"]
}

type Spelling = Int where 0 <= it <= 2

// A dye house is sent with every role, as the form may.
data Offer { role: Role, is_at_indigo: Bool }

fn Offer.as_sent(self) -> Job {
  Job { role: @role, house_id: if @is_at_indigo { indigo_works } else { madder_mill } }
}

fn Offer.as_listed(self) -> Job {
  if @role is :dyer { @as_sent() } else { Job { role: @role } }
}

type Step = invite(Guest, Spelling, Offer) | change_role(Guest, Offer) | withdraw(Guest)

// `jobs` has everyone who is invited.
fn take_step(edit jobs: Map<Guest, Job>, step: Step) {
  (admin, since) = (signed_in("admin"), checkpoint())
  match step {
    :invite(guest, spelling, offer) => {
      inviting = Server.people.invite(guest.name, guest.spellings[spelling], offer.as_sent())
      if jobs.get_or_insert(guest, offer.as_listed()) == offer.as_listed() {
        admin.send(inviting)
        expect count_mails(since) == 1
      } else {
        before = admin.send(Server.people.list())
        expect admin.send(inviting) fails e and e.message == already_invited
        expect count_mails(since) == 0 and admin.send(Server.people.list()) == before
      }
    }
    :change_role(guest, offer) => if jobs.has(guest) {
      change_job(guest.name, offer.as_sent())
      jobs[guest] = offer.as_listed()
    }
    :withdraw(guest) => if jobs.swap_remove(guest) is not none {
      admin.send(Server.people.withdraw(id_of(admin, guest.name)))
    }
  }

  everyone = admin.send(Server.people.list())
  for guest in Guest.all {
    expect everyone.first_where(it => it.name == guest.name)?.job == jobs.get(guest)
  }
}

test "only Change role changes the job of someone who is invited" (steps: [Step; 16])
    with scenarios {
  set_time_limit(5m)
  play(() => {
    _ = set_up()
    var jobs = Map<Guest, Job>()
    for step in steps { take_step(edit jobs, step) }
  })
}

test "an invitation is resent just if it's for the same job, whichever that is" with scenarios {
  set_time_limit(5m)
  first = Offer { role: each(Role.all), is_at_indigo: true }
  play(() => {
    _ = set_up()
    var jobs = Map<Guest, Job>()
    take_step(edit jobs, :invite(:dee, 0, first))
    for role in Role.all {
      for is_at_indigo in [true, false] {
        take_step(edit jobs, :invite(:dee, 1, Offer { role, is_at_indigo }))
      }
    }
  })
}
