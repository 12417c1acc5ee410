// Taking a job, finishing it, and saying that it isn't done.
import tasks
import server/scenarios
import ./family { added, id_of }
import ./kit { lounge, offered_to, race, statuses }
import ./main { play }
import ./my_job
import ./plan

test "of four people who reach for a job at once, one gets it" with scenarios {
  play(() => {
    home = lounge()
    home.list_job("Dust", "Lounge", "Ceiling")
    seen = home.seen("Dust")
    people = [copy home.yuki, copy home.aki, copy home.ken, added("Sora", :adult)]
    simulate(only: [], () => {
      replies = tasks.map_index(people.size, i => people[i].post_call(Server.work.start(seen)))
      expect replies.count(reply => reply.status() == 200) == 1
      expect replies.count(reply => reply.contains("is doing that job.")) == 3
    })
  })
}

test "someone who reaches for two jobs at once gets one" with scenarios {
  play(() => {
    home = lounge()
    home.list_job("Dust", "Lounge", "Ceiling")
    home.list_job("Wash", "Lounge", "Windows")
    (dust, wash) = (home.seen("Dust"), home.seen("Wash"))
    simulate(only: [], () => {
      replies = race(home.yuki, Server.work.start(dust), home.yuki, Server.work.start(wash))
      expect replies.count(reply => reply.status() == 200) == 1
      expect replies.count(reply => reply.contains("first, or hand it back.")) == 1
    })
  })
}

test "of two jobs on one surface that are reached for at once, one waits" with scenarios {
  play(() => {
    home = lounge()
    for title in ["Mop", "Wax"] { home.list_job(title, "Lounge", "Floor") }
    (mop, wax) = (home.seen("Mop"), home.seen("Wax"))
    simulate(only: [], () => {
      replies = race(home.yuki, Server.work.start(mop), home.ken, Server.work.start(wax))
      expect replies.count(reply => reply.status() == 200) == 1
      expect replies.count(reply => reply.contains("someone is cleaning there")) == 1
    })
  })
}

test "someone who takes an adult's job as they're made a child, or locked out, doesn't keep it"
    with scenarios {
  play(() => {
    home = lounge()
    home.list_job("Bleach", "Lounge", "Ceiling", needs_adult: true)
    taking = Server.work.start(home.seen("Bleach"))
    change = each(
      Server.family.set_role(id_of("Aki"), :child),
      Server.family.set_locked_out(id_of("Aki"), true),
    )
    simulate(only: [], () => {
      replies = race(home.yuki, change, home.aki, taking)
      expect replies[0].status() == 200 and replies[1].status() is 200 | 401 | 403
      expect offered_to(home.yuki) == ["Bleach"]
    })
  })
}

test "a child who takes a job as it's changed to an adult's gets it unchanged, or not at all"
    with scenarios {
  play(() => {
    home = lounge()
    home.list_job("Dust", "Lounge", "Ceiling")
    taking = Server.work.start(home.seen("Dust"))
    change = home.editing_job("Dust", form => { form.needs_adult = true })
    simulate(only: [], () => {
      replies = race(home.yuki, change, home.ken, taking)
      expect statuses(replies).sorted() == [200, 403]
      expect home.ken.send(Server.my_job.get()).in_hand?.needs_adult
        == if replies[1].status() == 200 { some(false) } else { none }
    })
  })
}

test "a person holds one job at a time, and only they can finish it or hand it back"
    with scenarios {
  play(() => {
    home = lounge()
    sora = added("Sora", :child)
    home.list_job("Dust", "Lounge", "Ceiling")
    home.list_job("Wash", "Lounge", "Windows")
    home.start(home.ken, "Dust")
    expect home.start(home.ken, "Wash") fails e
      and e.message == "Finish “Dust” first, or hand it back."
    for other in [copy sora, copy home.yuki] {
      expect other.send(Server.work.finish(home.seen("Dust"))) fails e
        and e.message == "Ken is doing that job."
      expect other.send(Server.work.hand_back(home.seen("Dust"), "", none)) fails e
        and e.kind is :forbidden
    }

    home.ken.send(Server.work.hand_back(home.seen("Dust"), "Too high", none))
    home.start(sora, "Dust")
    home.start(home.ken, "Wash")
  })
}

test "a job that's in hand can't be changed or removed until a parent takes it back"
    with scenarios {
  play(() => {
    home = lounge()
    home.list_job("Dust", "Lounge", "Ceiling")
    home.start(home.ken, "Dust")
    as_held = home.seen("Dust")
    for_adults = home.editing_job("Dust", form => { form.needs_adult = true })
    expect home.yuki.send(for_adults) fails e and e.message.contains("Take it back first.")
    expect home.yuki.send(Server.plan.remove(as_held)) fails e and e.kind is :forbidden

    home.yuki.send(Server.work.take_back(as_held, none))
    expect home.ken.send(Server.work.finish(as_held)) fails e
      and e.message.contains("back on the list")
    _ = home.yuki.send(for_adults)
    expect home.start(home.ken, "Dust") fails e and e.message == "That job needs an adult."
  })
}

test "a late press doesn't act on a job that has since gone round again" with scenarios {
  play(() => {
    home = lounge()
    sora = added("Sora", :child)
    home.list_job("Dust", "Lounge", "Ceiling")
    home.start(home.ken, "Dust")
    with_ken = home.seen("Dust")
    home.ken.send(Server.work.hand_back(with_ken, "", none))
    home.start(sora, "Dust")
    expect home.yuki.send(Server.work.take_back(with_ken, none)) fails e
      and e.code == "changed_elsewhere"
  })
}

test "only its finisher or a parent can say that a job isn't done" with scenarios {
  play(() => {
    home = lounge()
    home.list_job("Dust", "Lounge", "Ceiling")
    home.do_job(home.ken, "Dust")
    expect home.aki.send(Server.work.reopen(home.seen("Dust"))) fails e
      and e.message == "Ken has already done that job."
    each(copy home.ken, copy home.yuki).send(Server.work.reopen(home.seen("Dust")))
    home.start(home.aki, "Dust")
  })
}

test "a job is finished once, even if the server crashes or its disk fails" with scenarios {
  play(() => {
    home = lounge()
    home.list_job("Dust", "Lounge", "Ceiling")
    home.start(home.yuki, "Dust")
    (same_call, seen) = (home.yuki.with_header("idempotency-key", "finishing"), home.seen("Dust"))
    _ = simulate(() => same_call.post_call(Server.work.finish(seen)))
    _ = same_call.send(Server.work.finish(seen))
    expect home.seen("Dust").value.revision == seen.value.revision + 1
  })
}
