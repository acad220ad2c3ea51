// What admins do to other people's accounts, including each other's. Nobody can change their own,
// so an admin is always left.
//
// Nothing here sets a password or an address, since whoever can do that can sign in as anyone, and
// read what's private to them. People choose their own passwords, by a link that's mailed to them.
import calls { Edit }
import server/backend { After, Staff, Tx }
import server/members
import server/password_reset
import ./account
import ./account { UserName }
import ./account_mail
import ./roles
import ./roles { Role }
import ./state { database, State }

// If the role went to whoever joined first, a stranger could take over a new server. If no admin
// can sign in, a new ADMIN_EMAIL adds another, who can then disable the old ones.
pub fn add_first_admin() {
  members.add_admin_from_env_with(
    "ADMIN_EMAIL",
    "ADMIN_PASSWORD",
    database,
    Role.admin.rank(),
    (draft, admin) => { draft.state.names.insert(admin.id, "Admin") },
  )
}

// What someone does here. Only a dyer has a house.
pub data Job { role: Role, house_id: Text? = none }

// A form still sends the house that was chosen before its role was changed.
fn Job.as_saved(self) -> Job {
  if @role is :dyer { self } else { Job { role: @role } }
}

pub data Person {
  key id: Text,
  name: Text,
  email: Text,
  job: Job,
  is_invited: Bool,
  is_disabled: Bool,
  may_change: Bool,
}

export query list(staff: Staff) -> List<Person> {
  db = database.state()
  database.members().list().items.map(member => Person {
    id: member.id,
    name: account.name_of(db, member.id),
    email: member.name,
    job: job_of(db, member),
    is_invited: member.invited,
    is_disabled: member.disabled,
    may_change: member.id != staff.id,
  })
}

fn job_of(db: State, member: members.Member) -> Job {
  Job { role: roles.with_rank(member.role), house_id: db.employers.get(member.id) }
}

// Adds a member, and mails them a link. Until they've used it, inviting them again sends a new one.
// Checking the mail settings needs a port, which a transaction can't use. So this returns `After`,
// and Invitation's `save` is the transaction.
export mutation invite(_: Staff, name: UserName, email: Text, job: Job) -> After<Invitation, ()> {
  account_mail.check_can_send()
  After(Invitation { name, email, job })
}

data Invitation { name: UserName, email: Text, job: Job }

Invitation is backend.Change {
  fn save(self, staff: Staff, edit db: State, edit tx: Tx) {
    // Every account has a name, so these say that only a new one is given a role or a house.
    claim before members.set_role(_, id, _, _, _) { (old db).names.row(id) is none }
    claim every id: Text {
      if (old db).names.row(id) is not none { db.employers.row(id) == (old db).employers.row(id) }
    }

    member = password_reset.invite(edit tx, @email, members.as_staff(staff), database)

    // That refuses anyone who has accepted, and a new account only gets its name below.
    was_already_invited = db.names.has(member.id)
    if not was_already_invited {
      _ = give_job(staff, edit db, edit tx, member.id, @job)
    } else if job_of(db, member) != @job.as_saved() {
      // This undoes the whole change, so their link still works and no other is mailed.
      fail calls.invalid(
        "That address is already invited with another role or dye house. Use Change role first."
      )
    }

    db.names.put(member.id, @name)
  }
}

// Removes someone who hasn't accepted, which ends their link and frees their address.
export mutation withdraw(staff: Staff, edit db: State, edit tx: Tx, id: Text) {
  members.withdraw_invitation(edit tx, id, members.as_staff(staff), database)
  db.names.remove(id)
  db.employers.remove(id)
}

export mutation set_job(
  staff: Staff,
  edit db: State,
  edit tx: Tx,
  id: Text,
  change: Edit<Job>,
) -> Job {
  member = tx.members.get(id) else fail calls.not_found("That account has been removed.")
  job = change.over(job_of(db, member))

  // A reply that's kept in case of a retry could have a lot from their old house in it.
  tx.withhold_stored_responses(id)
  give_job(staff, edit db, edit tx, id, job)
}

// Returns the job as it was saved.
fn give_job(staff: Staff, edit db: State, edit tx: Tx, id: Str, job: Job) -> Job {
  members.set_role(edit tx, id, job.role.rank(), members.as_staff(staff), database)
  if job.role is not :dyer {
    db.employers.remove(id)
    return job.as_saved()
  }

  house_id = job.house_id else ""
  if not db.houses.has(house_id) {
    fail calls.invalid("Choose the dye house that they work for.")
  }

  db.employers.put(id, house_id)
  job
}

// For someone who has left. They're signed out and can't sign in, and their rows stay.
export mutation set_disabled(
  staff: Staff,
  edit _db: State,
  edit tx: Tx,
  id: Text,
  is_disabled: Bool,
) {
  if is_disabled {
    members.disable(edit tx, id, members.as_staff(staff), database)
  } else {
    members.enable(edit tx, id, members.as_staff(staff), database)
  }
}
