// What happens when people act at the same moment, or the server or the network fails.
import calls { Edit, Seen }
import tasks
import test_tabs { css }
import server/scenarios { anonymous, kill, start, wait }
import ../share/samples { in_every_light, red_at_home, teal_standard }
import ./decisions
import ./helpers/accounts { id_of, signed_in }
import ./helpers/actions {
  add_lot, ask_for_redye, correct_readings, lot_as_seen, outcome_of, picks_of, question_for,
  redyes_seen_by, send_set,
}
import ./helpers/books { a_1, add_matching_lots, cardigan, k_1, madder_mill, set_up, set_up_clash }
import ./helpers/screens { bench_link }
import ./houses
import ./lots { Entry }
import ./main { play }
import ./overview
import ./people { Job }
import ./redyes
import ./sets
import ./styles { Details }

test "of an approval and a correction that race, exactly one wins" with scenarios {
  set_time_limit(5m)
  play(() => {
    team = set_up()
    ids = add_matching_lots(team)
    _ = send_set(team, ids)
    tape = lot_as_seen(team.madder, ids[2]).entry
    correcting =
      Server.lots.correct(ids[2], Edit.of(tape, Entry { ..tape, readings: red_at_home(-4) }))
    simulate(only: [], () => {
      replies = tasks.map_index(2, i => {
        if i == 0 {
          team.buyer.post_call(Server.decisions.approve(1, 1))
        } else {
          team.madder.post_call(correcting)
        }
      })

      is_approved = outcome_of(team, 1) == :approved
      expect replies.map(reply => reply.status())
        == if is_approved { [200, 400] } else { [400, 200] }
      expect (lot_as_seen(team.madder, ids[2]).entry == tape) == is_approved
    })
  })
}

test "of an approval and a taking back that race, exactly one wins" with scenarios {
  set_time_limit(5m)
  play(() => {
    team = set_up()
    ids = add_matching_lots(team)
    _ = send_set(team, ids)
    simulate(only: [], () => {
      replies = tasks.map_index(2, i => {
        if i == 0 {
          team.buyer.post_call(Server.decisions.approve(1, 1))
        } else {
          team.colorist.post_call(Server.decisions.take_back(1, 1))
        }
      })

      is_approved = outcome_of(team, 1) == :approved
      expect replies.map(reply => reply.status())
        == if is_approved { [200, 400] } else { [400, 200] }
      expect lot_as_seen(team.indigo, ids[0]).is_locked == is_approved
    })
  })
}

test "a decision that races with renames keeps whole names, old or new" with scenarios {
  set_time_limit(5m)
  play(() => {
    (team, admin) = (set_up(), signed_in("admin"))
    _ = send_set(team, add_matching_lots(team))
    moor = Details { ..cardigan, name: "Moor", color_name: "Rust" }
    simulate(only: [], () => {
      replies = tasks.map_index(3, i => match i {
        0 => team.buyer.post_call(Server.decisions.approve(1, 1))
        1 => team.buyer.post_call(Server.styles.update(1, Edit.of(cardigan, moor)))
        else => admin.post_call(Server.houses.rename("H1", Edit.of("Indigo Works", "Delta Dyers")))
      })

      expect replies.map(reply => reply.status()) == [200, 200, 200]
      kept = team.buyer.send(Server.sets.one(1, 1)).names
      expect "{kept.style}, {kept.color}" is "Harbor cardigan, Teal" | "Moor, Rust"
      expect kept.houses[0] is "Indigo Works" | "Delta Dyers" and kept.houses[1] == kept.houses[0]
    })
  })
}

test "lots that are sent three times at once make one set" with scenarios {
  set_time_limit(5m)
  play(() => {
    team = set_up()
    sending = Server.sets.send(1, teal_standard, picks_of(team, add_matching_lots(team)))
    simulate(only: [], () => {
      replies = tasks.map_index(3, _ => team.colorist.post_call(sending))
      expect replies.count(reply => reply.status() == 200) == 1
      expect team.buyer.send(Server.sets.of_style(1)).size == 1
    })
  })
}

test "a re-dye that's asked for and closed three times at once is asked for and closed once"
    with scenarios {
  set_time_limit(5m)
  play(() => {
    team = set_up_clash()
    asking = Server.redyes.ask(1, question_for(team), madder_mill)
    simulate(only: [], () => {
      asked = tasks.map_index(3, _ => team.colorist.post_call(asking).status())
      closed = tasks.map_index(
        3,
        _ => team.colorist.post_call(Server.redyes.close(1, madder_mill, 1)).status(),
      )
      expect asked.sorted() == [200, 400, 400] and closed.sorted() == [200, 400, 400]
      expect redyes_seen_by(team.madder).map(it => it.status) == [:closed]
    })
  })
}

test "a request that races with a correction is refused or out of date" with scenarios {
  set_time_limit(5m)
  play(() => {
    team = set_up_clash()
    asking = Server.redyes.ask(1, question_for(team), madder_mill)
    body = lot_as_seen(team.indigo, a_1).entry
    correcting =
      Server.lots.correct(a_1, Edit.of(body, Entry { ..body, readings: in_every_light(44.3) }))
    simulate(only: [], () => {
      replies = tasks.map_index(2, i => {
        if i == 0 { team.colorist.post_call(asking) } else { team.indigo.post_call(correcting) }
      })

      statuses = redyes_seen_by(team.colorist).map(it => it.status)
      expect replies.map(reply => reply.status())
        == if statuses.is_empty() { [400, 200] } else { [200, 200] }
      expect statuses.all(it => it is :out_of_date)
    })
  })
}

test "a lot that races with a closing and a new request answers at most one of them"
    with scenarios {
  set_time_limit(5m)
  play(() => {
    team = set_up_clash()
    closing = Server.redyes.close(1, madder_mill, ask_for_redye(team))
    asking = Server.redyes.ask(1, question_for(team), madder_mill)
    cuffs = Entry { code: "M-2", part: :cuffs, readings: in_every_light(45.25) }
    simulate(only: [], () => {
      replies = tasks.map_index(3, i => match i {
        0 => team.colorist.post_call(closing)
        1 => team.colorist.post_call(asking)
        else => team.madder.post_call(Server.lots.add(1, madder_mill, cuffs))
      })

      all = redyes_seen_by(team.madder)
      expect replies.map(reply => reply.status())
        == [200, if all.size == 2 { 200 } else { 400 }, 200]
      expect all.sum(it => it.answers.size) <= 1
    })
  })
}

test "a request is filled just if its answer's approval wins a race with its withdrawal"
    with scenarios {
  set_time_limit(5m)
  play(() => {
    team = set_up_clash()
    _ = ask_for_redye(team)
    m_2 = add_lot(team.madder, "M-2", :cuffs, in_every_light(45.25))
    approving = Server.decisions.approve(1, send_set(team, [a_1, k_1, m_2]))
    withdrawing = Server.lots.set_withdrawn(Seen.of(lot_as_seen(team.madder, m_2)), true)
    simulate(only: [], () => {
      replies = tasks.map_index(2, i => {
        if i == 0 { team.buyer.post_call(approving) } else { team.madder.post_call(withdrawing) }
      })

      filled = (redyes_seen_by(team.colorist)[0].filled, redyes_seen_by(team.madder)[0].filled)
      if replies[0].status() == 200 {
        expect replies[1].status() == 400 and filled == (some(:by_set(1)), some(:by_own_lot))
      } else {
        expect replies.map(reply => reply.status()) == [400, 200] and filled == (none, none)
      }
    })
  })
}

test "of two invitations that race to give one address different jobs, exactly one wins"
    with scenarios {
  set_time_limit(5m)
  play(() => {
    admin = signed_in("admin")
    jobs = [Job { role: :buyer }, Job { role: :colorist }]
    simulate(only: [], () => {
      replies =
        tasks.map(jobs, job => admin.post_call(Server.people.invite("Dee", "dee@example.com", job)))
      job = copy admin.send(Server.people.list()).first_where(it => it.name == "Dee")?.job
      expect replies.map(reply => reply.status())
        == if job == jobs[0] { [200, 400] } else { [400, 200] }
    })
  })
}

test "a lot that races with its dyer's move goes to their old house or nowhere" with scenarios {
  set_time_limit(5m)
  play(() => {
    (team, admin) = (set_up(), signed_in("admin"))
    move = Edit.of(Job { role: :dyer, house_id: "H1" }, Job { role: :dyer, house_id: "H2" })
    moving = Server.people.set_job(id_of(admin, "Ines"), move)
    adding = Server.lots.add(1, "H1", Entry { code: "A-1", part: :body, readings: red_at_home(0) })
    simulate(only: [], () => {
      replies = tasks.map_index(2, i => {
        if i == 0 { admin.post_call(moving) } else { team.indigo.post_call(adding) }
      })

      owners = team.colorist.send(Server.lots.of_style(1)).map(lot => copy lot.house_id)
      expect replies.map(reply => reply.status())
        == if owners.is_empty() { [200, 403] } else { [200, 200] }
      expect owners.all(it => it == "H1")
    })
  })
}

test "an approval and its locks outlast a crash, and a retry isn't refused" with scenarios {
  play(() => {
    team = set_up()
    ids = add_matching_lots(team)
    same_call = team.buyer.with_header("idempotency-key", "k1")
    same_call.send(Server.decisions.approve(1, send_set(team, ids)))
    kill()
    start([])
    same_call.send(Server.decisions.approve(1, 1))
    expect outcome_of(team, 1) == :approved
    expect correct_readings(team.indigo, ids[0], red_at_home(0)) fails e
      and e.message.contains("is locked")
    expect team.madder.send(Server.lots.of_style(1)).size == 1
  })
}

test "a set is sent once and approved once, whatever the network does" with scenarios, test_tabs {
  play(() => {
    team = set_up()
    colorist = team.colorist.open_tab(bench_link(team, add_matching_lots(team)))
    colorist.set_network(each(:lost_request(1), :lost_reply(1), :repeat(5s)))
    colorist.click("Send to buyer")
    wait(45s)
    expect colorist.address() == "/styles/1/sets/1"
    expect team.buyer.send(Server.sets.of_style(1)).size == 1

    buyer = team.buyer.open_tab("/styles/1/sets/1")
    buyer.click("Approve…")
    buyer.set_network(:lost_reply(1))
    buyer.click("Approve and lock")
    wait(45s)
    expect buyer.texts(css("h1")) == ["Set 1 Approved"] and buyer.count(css(".form-error")) == 0
    expect colorist.texts(css("h1")) == ["Set 1 Approved"]
  })
}

test "a stranger who calls the server gets nothing" with scenarios {
  play(() => {
    team = set_up()
    _ = send_set(team, add_matching_lots(team))
    expect anonymous().send(Server.overview.list()) fails e and e.kind is :signed_out
    expect anonymous().send(Server.lots.of_style(1)) fails e and e.kind is :signed_out
    expect anonymous().send(Server.redyes.of_style(1)) fails e and e.kind is :signed_out
    expect anonymous().send(Server.sets.one(1, 1)) fails e and e.kind is :signed_out
    expect anonymous().send(Server.decisions.approve(1, 1)) fails e and e.kind is :signed_out
  })
}

test "no screen breaks, whatever people click" with scenarios, test_tabs {
  set_time_limit(5m)
  play(() => {
    team = set_up()
    _ = send_set(team, add_matching_lots(team))
    tab = match each(1, 2, 3) {
      1 => team.buyer.open_tab("/styles/1/sets/1")
      2 => team.colorist.open_tab("/styles/1/bench")
      else => team.indigo.open_tab("/styles/1")
    }

    tab.run_random_steps(60)
  })
}
