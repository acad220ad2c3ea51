// A style whose buyer has left, and the sets that are waiting for them.
import server/scenarios { TestClient, kill, start }
import ./account { signed_in }
import ./main { play }
import ./people { Job, change_job, id_of }
import ./roles { Role }
import ./styles
import ./two_sets { hand_style_to, set_up_two_sets }

fn invite_buyer(admin: TestClient, name: Str) {
  admin.send(Server.people.invite(name, "{name.lower_ascii()}@example.com", Job { role: :buyer }))
}

type Step = give_role(Role) | set_disabled(Bool) | invite_and_hand_over | withdraw | restart

// The account that style 1 was last handed to.
data Holder {
  name: Text,
  role: Role = :buyer,
  is_invited: Bool = false,
  is_disabled: Bool = false,
  is_withdrawn: Bool = false,
}

test "a style has no buyer just while they're disabled, in another role or withdrawn" (
  steps: [Step; 10],
) with scenarios {
  set_time_limit(5m)
  play(() => {
    (team, admin) = (set_up_two_sets(), signed_in("admin"))
    var holder = Holder { name: "Bea" }
    for i, step in steps {
      match step {
        :invite_and_hand_over => {
          holder = Holder { name: "New{i}", is_invited: true }
          invite_buyer(admin, holder.name)
          hand_style_to(holder.name)
        }
        :restart => {
          kill()
          start([])
        }
        _ if holder.is_withdrawn => {}
        :give_role(role) => {
          change_job(holder.name, Job { role, house_id: "H1" })
          holder.role = role
        }
        :set_disabled(is_disabled) => {
          admin.send(Server.people.set_disabled(id_of(admin, holder.name), is_disabled))
          holder.is_disabled = is_disabled
        }
        :withdraw => if holder.is_invited {
          admin.send(Server.people.withdraw(id_of(admin, holder.name)))
          holder.is_withdrawn = true
        }
      }

      has_buyer = holder.role == :buyer and not holder.is_disabled and not holder.is_withdrawn
      expect team.colorist.send(Server.styles.without_buyer()) == if has_buyer { [] } else { [1] }
      expect team.indigo.send(Server.styles.without_buyer()).is_empty()
    }
  })
}
