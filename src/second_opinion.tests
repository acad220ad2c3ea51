// Whoever sent a set can't approve it.
import test_tabs { css }
import server/scenarios { anonymous, checkpoint }
import ./decisions
import ./helpers/accounts { change_job, mailed_code, signed_in }
import ./helpers/actions { hand_style_to, outcome_of }
import ./helpers/books { set_up_two_sets }
import ./lots
import ./main { play }
import ./people { Job }
import ./reset
import ./roles { Role }
import ./styles

const refusal = "You sent this set, so someone else has to approve it."

test "a colorist who becomes the style's buyer can decline their own set, but not approve it"
    with scenarios {
  play(() => {
    team = set_up_two_sets()
    cole = team.colorist
    change_job("Cole", Job { role: :buyer })
    hand_style_to("Cole")
    expect cole.send(Server.decisions.approve(1, 1)) fails e and e.message == refusal
    expect outcome_of(team, 1) is none and not cole.send(Server.styles.one(1)).is_locked
    expect not cole.send(Server.lots.of_style(1)).any(lot => lot.is_locked)

    cole.send(Server.decisions.decline(1, 2, "The cuffs look flat."))
    hand_style_to("Bea")
    team.buyer.send(Server.decisions.approve(1, 1))
    expect outcome_of(team, 1) == :approved and outcome_of(team, 2) == :declined
  })
}

test "the sender is told so whatever their role, unless they may no longer see sets"
    with scenarios {
  role = each(Role.all)
  play(() => {
    cole = set_up_two_sets().colorist
    change_job("Cole", Job { role, house_id: if role is :dyer { some("H1") } else { none } })
    own_set = cole.post_call(Server.decisions.approve(1, 1))
    expect own_set.status() == 403
    if role is :dyer | :waiting {
      expect own_set.body == cole.post_call(Server.decisions.approve(1, 9)).body
    } else {
      expect own_set.contains(refusal)
    }
  })
}

test "it goes by the account, so a buyer with the sender's name can approve"
    with scenarios, test_tabs {
  play(() => {
    (team, admin, since) = (set_up_two_sets(), signed_in("admin"), checkpoint())
    admin.send(Server.people.invite("Cole", "other@example.com", Job { role: :buyer }))
    anonymous().send(Server.reset.set_password(mailed_code("other", since), "a-password"))
    other_cole = admin.send(Server.people.list()).first_where(it => it.email == "other@example.com")
    admin.send(Server.styles.hand_over(1, other_cole?.id else panic("not listed")))
    tab = signed_in("other").open_tab("/styles/1/sets/1")
    tab.click("Approve…")
    tab.click("Approve and lock")
    expect outcome_of(team, 1) == :approved
  })
}

test "the sender's screen says so in place of the Approve button" with scenarios, test_tabs {
  play(() => {
    team = set_up_two_sets()
    change_job("Cole", Job { role: :buyer })
    hand_style_to("Cole")
    tab = team.colorist.open_tab("/styles/1/sets/1")
    expect tab.is_visible(refusal) and not tab.is_visible("Approve…")
    tab.click("Decline…")
    tab.type("Tell the colorist why", "The cuffs look flat.")
    tab.click("Decline set")
    expect tab.texts(css("h1")) == ["Set 1 Declined"] and not tab.is_visible(refusal)
  })
}
