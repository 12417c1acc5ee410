import tasks
import server/scenarios { kill, move_clock, wait }
import ./family { added, id_of }
import ./helpers { new_home }
import ./kit { offered_to, pick_dirtied }
import ./main { play }
import ./my_job
import ./plan

test "of four people who reach for a job at once, one gets it" with scenarios {
  play(() => {
    home = new_home()
    seen = home.seen(home.list_job("Dust", "Ceiling"))
    people = ["Ken", "Hana", "Sora", "Jiro"].map(name => added(name, :adult))
    simulate(only: [], () => {
      replies = tasks.map_index(people.size, i => people[i].post_call(Server.work.start(seen)))
      expect replies.count(reply => reply.status() == 200) == 1
      expect replies.count(reply => reply.contains("is doing that job.")) == 3
    })
  })
}

test "someone who reaches for two jobs at once gets one" with scenarios {
  play(() => {
    home = new_home()
    jobs = [("Dust", "Ceiling"), ("Wash", "Windows")].map(
      ((title, surface)) => home.seen(home.list_job(title, surface))
    )
    simulate(only: [], () => {
      replies = tasks.map_index(2, i => home.yuki.post_call(Server.work.start(jobs[i])))
      expect replies.count(reply => reply.status() == 200) == 1
      expect replies.count(reply => reply.contains("first, or hand it back.")) == 1
    })
  })
}

test "of two jobs on one surface that are reached for at once, one waits" with scenarios {
  play(() => {
    home = new_home()
    people = [copy home.yuki, added("Hana", :child)]
    jobs = [home.seen(home.list_job("Mop", "Floor")), home.seen(home.list_job("Wax", "Floor"))]
    simulate(only: [], () => {
      replies = tasks.map_index(2, i => people[i].post_call(Server.work.start(jobs[i])))
      expect replies.count(reply => reply.status() == 200) == 1
      expect replies.count(reply => reply.contains("someone is cleaning there")) == 1
    })
  })
}

test "someone who takes an adult's job as they're made a child, or locked out, doesn't keep it"
    with scenarios {
  play(() => {
    (home, ken) = (new_home(), added("Ken", :adult))
    taking = Server.work.start(home.seen(home.list_job("Bleach", "Ceiling", needs_adult: true)))
    change = each(
      Server.family.set_role(id_of("Ken"), :child),
      Server.family.set_locked_out(id_of("Ken"), true),
    )
    simulate(only: [], () => {
      replies = tasks.map_index(2, i => if i == 0 {
        home.yuki.post_call(change)
      } else {
        ken.post_call(taking)
      })

      expect replies[0].status() == 200 and replies[1].status() is 200 | 401 | 403
      expect offered_to(home.yuki) == ["Bleach"]
    })
  })
}

test "a child who takes a job as it's changed to an adult's gets it unchanged, or not at all"
    with scenarios {
  play(() => {
    (home, hana) = (new_home(), added("Hana", :child))
    id = home.list_job("Dust", "Ceiling")
    taking = Server.work.start(home.seen(id))
    change = Server.plan.update(
      id,
      calls.Edit.of(home.form("Dust", "Ceiling"), home.form("Dust", "Ceiling", needs_adult: true)),
    )
    simulate(only: [], () => {
      replies = tasks.map_index(2, i => if i == 0 {
        home.yuki.post_call(change)
      } else {
        hana.post_call(taking)
      })

      expect replies.map(reply => reply.status()).sorted() == [200, 403]
      expect hana.send(Server.my_job.get()).in_hand?.needs_adult
        == if replies[1].status() == 200 { some(false) } else { none }
    })
  })
}

test "a person holds one job at a time, and only they can finish it or hand it back"
    with scenarios {
  play(() => {
    (home, hana, sora) = (new_home(), added("Hana", :child), added("Sora", :child))
    (dust, wash) = (home.list_job("Dust", "Ceiling"), home.list_job("Wash", "Windows"))
    home.start(hana, dust)
    expect home.start(hana, wash) fails e and e.message == "Finish “Dust” first, or hand it back."
    for other in [copy sora, copy home.yuki] {
      expect other.send(Server.work.finish(home.seen(dust))) fails e
        and e.message == "Hana is doing that job."
      expect other.send(Server.work.hand_back(home.seen(dust), "", none)) fails e
        and e.kind is :forbidden
    }

    hana.send(Server.work.hand_back(home.seen(dust), "Too high", none))
    home.start(sora, dust)
    home.start(hana, wash)
  })
}

test "a job that's in hand can't be changed or removed until a parent takes it back"
    with scenarios {
  play(() => {
    (home, hana) = (new_home(), added("Hana", :child))
    id = home.list_job("Dust", "Ceiling")
    home.start(hana, id)
    as_held = home.seen(id)
    for_adults =
      calls.Edit.of(home.form("Dust", "Ceiling"), home.form("Dust", "Ceiling", needs_adult: true))
    expect home.yuki.send(Server.plan.update(id, for_adults)) fails e
      and e.message.contains("Take it back first.")
    expect home.yuki.send(Server.plan.remove(as_held)) fails e and e.kind is :forbidden

    home.yuki.send(Server.work.take_back(as_held, none))
    expect hana.send(Server.work.finish(as_held)) fails e and e.message.contains("back on the list")
    _ = home.yuki.send(Server.plan.update(id, for_adults))
    expect home.start(hana, id) fails e and e.message == "That job needs an adult."
  })
}

test "a late press doesn't act on a job that has since gone round again" with scenarios {
  play(() => {
    (home, hana, sora) = (new_home(), added("Hana", :child), added("Sora", :child))
    id = home.list_job("Dust", "Ceiling")
    home.start(hana, id)
    with_hana = home.seen(id)
    hana.send(Server.work.hand_back(with_hana, "", none))
    home.start(sora, id)
    expect home.yuki.send(Server.work.take_back(with_hana, none)) fails e
      and e.code == "changed_elsewhere"
  })
}

test "an adult's job goes back if its holder is made a child, or is locked out" with scenarios {
  play(() => {
    (home, ken) = (new_home(), added("Ken", :adult))
    id = home.list_job("Dust", "Ceiling", needs_adult: true)
    home.start(ken, id)
    home.yuki.send(
      each(
        Server.family.set_role(id_of("Ken"), :child),
        Server.family.set_locked_out(id_of("Ken"), true),
      )
    )
    expect offered_to(home.yuki) == ["Dust"]
  })
}

test "a job waits for dirt and then for drying, through a restart and a removal" with scenarios {
  play(() => {
    home = new_home()
    dust = home.list_job("Dust", "Ceiling", ["Floor"])
    (wax, buff) =
      (home.list_job("Wax", "Floor", drying_minutes: 60), home.list_job("Buff", "Floor"))
    expect home.start(home.yuki, wax) fails e
      and e.message == "That job has to wait for “Dust”, which would dirty it again."
    home.do_job(home.yuki, dust)
    home.do_job(home.yuki, wax)
    home.yuki.send(Server.plan.remove(home.seen(wax)))
    kill()
    scenarios.start([])

    wait(59m)
    expect home.start(home.yuki, buff) fails e
      and e.message == "That job has to wait for Floor to dry."
    wait(1m)
    home.start(home.yuki, buff)
  })
}

test "a drying time that ends while the server is down is over" with scenarios {
  play(() => {
    home = new_home()
    (wax, buff) =
      (home.list_job("Wax", "Floor", drying_minutes: 60), home.list_job("Buff", "Floor"))
    home.do_job(home.yuki, wax)
    kill()
    move_clock(2h)
    scenarios.start([])
    expect offered_to(home.yuki) == ["Buff"]
    home.start(home.yuki, buff)
  })
}

test "a surface goes on drying when its job is marked as not done" with scenarios {
  play(() => {
    home = new_home()
    wax = home.list_job("Wax", "Floor", drying_minutes: 60)
    home.do_job(home.yuki, wax)
    home.yuki.send(Server.work.reopen(home.seen(wax)))
    wait(59m)
    expect offered_to(home.yuki).is_empty()
    wait(1m)
    expect offered_to(home.yuki) == ["Wax"]
  })
}

test "only its finisher or a parent can say that a job isn't done" with scenarios {
  play(() => {
    (home, hana, ken) = (new_home(), added("Hana", :child), added("Ken", :adult))
    id = home.list_job("Dust", "Ceiling")
    home.do_job(hana, id)
    expect ken.send(Server.work.reopen(home.seen(id))) fails e
      and e.message == "Hana has already done that job."
    each(copy hana, copy home.yuki).send(Server.work.reopen(home.seen(id)))
    home.start(ken, id)
  })
}

test "a job is finished once, even if the server crashes or its disk fails" with scenarios {
  play(() => {
    home = new_home()
    id = home.list_job("Dust", "Ceiling")
    home.start(home.yuki, id)
    (same_call, seen) = (home.yuki.with_header("idempotency-key", "finishing"), home.seen(id))
    _ = simulate(() => same_call.post_call(Server.work.finish(seen)))
    _ = same_call.send(Server.work.finish(seen))
    expect home.seen(id).value.revision == seen.value.revision + 1
  })
}

test "a job that a child may do stays with someone who is made a child" with scenarios {
  play(() => {
    (home, ken) = (new_home(), added("Ken", :adult))
    home.start(ken, home.list_job("Dust", "Ceiling"))
    home.yuki.send(Server.family.set_role(id_of("Ken"), :child))
    expect ken.send(Server.my_job.get()).in_hand?.title == "Dust"
  })
}

test "a note from handing a job back lasts until it's done" with scenarios {
  play(() => {
    home = new_home()
    id = home.list_job("Dust", "Ceiling")
    home.start(home.yuki, id)
    home.yuki.send(Server.work.hand_back(home.seen(id), "No cloth", none))
    home.start(home.yuki, id)
    expect home.yuki.send(Server.my_job.get()).in_hand?.remarks.map(it => it.note) == ["No cloth"]

    finished = home.yuki.send(Server.work.finish(home.seen(id)))
    home.yuki.send(Server.work.reopen(Seen.of(finished)))
    expect home.yuki.send(Server.my_job.get()).offers[0].card.remarks.is_empty()
  })
}
