// The links with which people choose a password.
import json
import tasks
import test_tabs { css, open_tab }
import server/scenarios { anonymous, kill, start, wait }
import ../share/roles { Role }
import ./account { sign_in_by_form, signed_in }
import ./family { added, id_of }
import ./kit { race }
import ./main { play }

// ## A person's own link

test "a parent adds a child, whose link signs them in and works once" with scenarios, test_tabs {
  play(() => {
    tab = signed_in("Yuki").open_tab("/family")
    tab.type("Their name", "Hana")
    tab.click("Add to the family")
    tab.click("Copy the link")
    link = "/welcome{(tab.copied() else "").cut_text("/welcome").1 else ""}"

    phone = open_tab(link, browser: "phone")
    phone.type("Choose a password", "a-password")
    phone.click("Start cleaning")
    expect phone.address() == "/" and phone.has_text(css("header"), "Hana")
    expect signed_in("Hana").send(Server.account.me()).role is :child

    stranger = open_tab(link, browser: "stranger")
    stranger.type("Choose a password", "another-password")
    stranger.click("Start cleaning")
    expect stranger.count(css(".form-error")) == 1 and stranger.address() != "/"
  })
}

test "a link stops working after a week" with scenarios {
  play(() => {
    code = signed_in("Yuki").send(Server.family.add("Hana", :child))
    wait(169h)
    expect anonymous().send(Server.account.choose_password(code, "a-password")) fails e
      and e.code == "bad-link"
  })
}

test "someone who opens their used link again can sign in from there" with scenarios, test_tabs {
  play(() => {
    code = signed_in("Yuki").send(Server.family.add("Hana", :child))
    anonymous().send(Server.account.choose_password(code, "a-password"))
    wait(24h)
    tablet = open_tab("/welcome?name=Hana#{code}", browser: "tablet")
    tablet.type("Choose a password", "a-password")
    tablet.click("Start cleaning")
    expect tablet.is_visible("This link has been used or has expired.")

    tablet.click("Sign in")
    sign_in_by_form(tablet, "Hana", "a-password")
    expect tablet.is_visible("No jobs yet")
  })
}

test "a new link replaces a forgotten password, but not a parent's" with scenarios {
  play(() => {
    (yuki, hana, _) = (signed_in("Yuki"), added("Hana", :child), added("Ken", :parent))
    code = yuki.send(Server.family.new_link(id_of("Hana")))
    expect hana.send(Server.account.me()) fails e and e.kind is :signed_out
    anonymous().send(Server.account.choose_password(code, "a-password"))
    expect signed_in("Hana").send(Server.account.me()).role is :child
    expect yuki.send(Server.family.new_link(id_of("Ken"))) fails e and e.kind is :forbidden
  })
}

test "a parent who has lost their first link gets another, and the old one ends" with scenarios {
  play(() => {
    yuki = signed_in("Yuki")
    lost = yuki.send(Server.family.add("Ken", :parent))
    code = yuki.send(Server.family.new_link(id_of("Ken")))
    expect anonymous().send(Server.account.choose_password(lost, "a-password")) fails e
      and e.code == "bad-link"
    anonymous().send(Server.account.choose_password(code, "a-password"))
    expect signed_in("Ken").send(Server.account.me()).role is :parent
  })
}

test "locking someone out ends their unused link for good" with scenarios {
  play(() => {
    yuki = signed_in("Yuki")
    code = yuki.send(Server.family.add("Hana", :child))
    for is_locked_out in [true, false] {
      yuki.send(Server.family.set_locked_out(id_of("Hana"), is_locked_out))
      expect anonymous().send(Server.account.choose_password(code, "a-password")) fails e
        and e.code == "bad-link"
    }
  })
}

// ## The links that they handed out
//
// Whoever hands out a link can use it themselves, so it mustn't outlast their own way in.

// Returns false if the link is refused.
fn use_link(code: Str) -> Bool {
  anonymous().send(Server.account.choose_password(code, "a-password")) catch refusal {
    expect refusal.code == "bad-link"
    return false
  }

  true
}

test "locking someone out ends the unused links that they handed out, and no others"
    with scenarios {
  play(() => {
    (yuki, aki) = (signed_in("Yuki"), added("Aki", :parent))
    ren = aki.send(Server.family.add("Ren", :parent))
    mio = aki.send(Server.family.add("Mio", :child))
    expect use_link(aki.send(Server.family.add("Hana", :child)))
    hana = signed_in("Hana")
    sora = yuki.send(Server.family.add("Sora", :child))
    yuki.send(Server.family.set_role(id_of("Aki"), :adult))
    for is_locked_out in [true, false] {
      yuki.send(Server.family.set_locked_out(id_of("Aki"), is_locked_out))
      expect not use_link(ren) and not use_link(mio)
    }

    expect hana.send(Server.account.me()) == signed_in("Hana").send(Server.account.me())
    expect use_link(sora)
    expect use_link(yuki.send(Server.family.new_link(id_of("Ren"))))
    expect signed_in("Ren").send(Server.account.me()).role is :parent
  })
}

test "a link that's handed out just as its giver is locked out doesn't work" with scenarios {
  play(() => {
    (yuki, aki) = (signed_in("Yuki"), added("Aki", :parent))
    _ = yuki.send(Server.family.add("Mio", :parent))
    locking = Server.family.set_locked_out(id_of("Aki"), true)
    giving = each(Server.family.add("Ren", :parent), Server.family.new_link(id_of("Mio")))
    simulate(only: [], () => {
      replies = race(yuki, locking, aki, giving)
      expect replies[0].status() == 200 and replies[1].status() is 200 | 401
      if replies[1].status() == 200 { expect not use_link(json.decode<Text>(replies[1].body)) }
    })
  })
}

test "someone whose link was ended by its giver's lock-out can still be removed" with scenarios {
  play(() => {
    yuki = signed_in("Yuki")
    _ = added("Aki", :parent).send(Server.family.add("Ren", :parent))
    yuki.send(Server.family.set_locked_out(id_of("Aki"), true))
    expect yuki.send(Server.family.list()).filter(it => it.can_be_removed).map(it => it.name)
      == ["Ren"]
    yuki.send(Server.family.withdraw(id_of("Ren")))
  })
}

// Yuki, who stays a parent, makes every change but the links.
type Someone = aki | ren | mio

type Step =
  | link_from(Someone, to: Someone)
  | link_from_yuki(Someone)
  | join(Someone)
  | make(Someone, Role)
  | lock_out(Someone)
  | let_back_in(Someone)
  | restart

type Steps = List<Step> where it.size <= 8

// `giver` is none for Yuki.
data Link { code: Text, giver: Someone? }

// One who has no password and no link that works is waiting for a new one.
data Account {
  id: Text,
  role: Role,
  link: Link? = none,
  has_password: Bool = false,
  is_locked_out: Bool = false,
}

// What NOTES.md says of each account, and the codes that must never work again.
data Household { accounts: Map<Someone, Account>, ended: List<Text> = [] }

fn Household.end_link(edit self, who: Someone) {
  if @accounts[who].link.take() is some(link) { @ended.push(link.code) }
}

fn Household.give_link(edit self, giver: Someone?, to: Someone) {
  if giver is some(it) and (@accounts[it].is_locked_out or not @accounts[it].has_password) {
    return
  }

  client = signed_in(giver?.name else "Yuki")
  code = client.send(Server.family.new_link(@accounts[to].id)) catch _ { return }
  @end_link(to)
  @accounts[to].link = Link { code, giver }
  @accounts[to].has_password = false
}

fn Household.join(edit self, who: Someone) {
  code = copy (@accounts[who].link?.code else return)
  expect use_link(code)
  @end_link(who)
  @accounts[who].has_password = true
}

fn Household.set_locked_out(edit self, who: Someone, is_locked_out: Bool) {
  signed_in("Yuki").send(Server.family.set_locked_out(@accounts[who].id, is_locked_out))
  @accounts[who].is_locked_out = is_locked_out
  for other in Someone.all {
    if is_locked_out and (other == who or @accounts[other].link?.giver == who) { @end_link(other) }
  }
}

fn Household.take_step(edit self, step: Step) {
  match step {
    :link_from(giver, to) => @give_link(giver, to)
    :link_from_yuki(to) => @give_link(none, to)
    :join(who) => @join(who)
    :make(who, role) => {
      signed_in("Yuki").send(Server.family.set_role(@accounts[who].id, role))
      @accounts[who].role = role
    }
    :lock_out(who) => @set_locked_out(who, true)
    :let_back_in(who) => @set_locked_out(who, false)
    :restart => {
      kill()
      start([])
    }
  }
}

// Aki is a parent, who has added Ren as another, and Mio as a child.
fn new_household() -> Household {
  (aki, id) = (added("aki", :parent), id_of("aki"))
  var accounts = Map<Someone, Account>()
  accounts[:aki] = Account { id, role: :parent, has_password: true }
  for (who, role) in [(Someone.ren, Role.parent), (Someone.mio, Role.child)] {
    link = Link { code: aki.send(Server.family.add(who.name, role)), giver: :aki }
    accounts[who] = Account { id: id_of(who.name), role, link }
  }

  Household { accounts }
}

test "after any history, a link works just if nothing has ended it, and no account is harmed" (
  before: Steps,
  locked_out: Someone,
  after: Steps,
) with scenarios {
  set_time_limit(2m)
  play(() => {
    var home = new_household()
    for step in before + [Step.lock_out(locked_out)] + after { home.take_step(step) }
    for code in home.ended { expect not use_link(code) }
    for who in Someone.all { home.join(who) }

    listed = signed_in("Yuki").send(Server.family.list())
    for who, account in home.accounts {
      expect listed.first_where(it => it.id == account.id).map(it => (it.role, it.is_locked_out))
        == (account.role, account.is_locked_out)
      reply = anonymous().post_call(Server.account.sign_in(who.name, "a-password"))
      expect (reply.status() == 200) == (account.has_password and not account.is_locked_out)
    }
  })
}
