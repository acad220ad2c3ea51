// Whoever sent a set can't approve it.
import test_tabs { css }
import server/scenarios
import ./decisions { outcome_of }
import ./main { play }
import ./people { Job, change_job }
import ./two_sets { hand_style_to, set_up_two_sets }
import ./styles
import ./lots

const refusal = "You sent this set, so someone else has to approve it."

test "a colorist who becomes the style's buyer can decline their own set, but not approve it"
    with scenarios {
  play(() => {
    team = set_up_two_sets()
    cole = team.colorist
    change_job("Cole", Job { role: :buyer })
    hand_style_to("Cole")
    expect cole.send(Server.decisions.approve(1, 1)) fails e and e.message == refusal
    expect outcome_of(team, 1) is none and not cole.send(Server.styles.one(1)).is_locked
    expect not cole.send(Server.lots.of_style(1)).any(lot => lot.is_locked)

    cole.send(Server.decisions.decline(1, 2, "The cuffs look flat."))
    hand_style_to("Bea")
    team.buyer.send(Server.decisions.approve(1, 1))
    expect outcome_of(team, 1) == :approved and outcome_of(team, 2) == :declined
  })
}

test "the sender's screen says so in place of the Approve button" with scenarios, test_tabs {
  play(() => {
    team = set_up_two_sets()
    change_job("Cole", Job { role: :buyer })
    hand_style_to("Cole")
    tab = team.colorist.open_tab("/styles/1/sets/1")
    expect tab.is_visible(refusal) and not tab.is_visible("Approve…")
    tab.click("Decline…")
    tab.type("Tell the colorist why", "The cuffs look flat.")
    tab.click("Decline set")
    expect tab.texts(css("h1")) == ["Set 1 Declined"] and not tab.is_visible(refusal)
  })
}
