import tasks
import test_tabs { css }
import server/scenarios { anonymous, kill, start, TestClient, wait }
import ./account { signed_in }
import ./kit { race }
import ./main { play }

// Has Yuki add someone, who then chooses a password and signs in.
pub fn added(name: Str, role: Role) -> TestClient { added_by(signed_in("Yuki"), name, role) }

pub fn added_by(parent: TestClient, name: Str, role: Role) -> TestClient {
  code = parent.send(Server.family.add(name, role))
  anonymous().send(Server.account.choose_password(code, "a-password"))
  signed_in(name)
}

pub fn id_of(name: Str) -> Text {
  everyone = signed_in("Yuki").send(Server.family.list())
  copy (everyone.first_where(it => it.name == name) else panic("not listed")).id
}

test "a name may have spaces or kanji, but can't be someone else's" with scenarios {
  play(() => {
    for name in ["Aunt Emi", "おばあちゃん"] {
      expect added(name, :adult).send(Server.account.me()).name == name
    }

    expect added("山田\u{3000}花子", :adult).send(Server.account.me()).name == "山田 花子"
    yuki = signed_in("Yuki")
    _ = yuki.send(Server.family.add("Hana", :child))
    for name in ["aunt emi ", "Hana"] {
      expect yuki.send(Server.family.add(name, :adult)) fails e
        and e.message.contains("already has that name")
    }
  })
}

test "a name with a slash or an invisible character is refused at its field"
    with scenarios, test_tabs {
  play(() => {
    yuki = signed_in("Yuki")
    tab = yuki.open_tab("/family")
    for name in ["❤\u{fe0f}はな", "はな/"] {
      tab.type("Their name", name)
      tab.click("Add to the family")
      expect not tab.screen().contains("mail")
      expect tab.texts(css(".field-error")) == [
        "A name can't have a slash or an invisible character, and some emoji and rare kanji have one.",
      ]
      expect tab.attribute("Their name", "aria-invalid") == "true"
      expect yuki.send(Server.family.list()).size == 1
    }

    tab.type("Their name", "はな🌸")
    tab.click("Add to the family")
    expect tab.is_visible("はな🌸's link")
  })
}

// Each is forbidden if it has a slash or an invisible character.
table NamePiece | text: Str          | is_forbidden: Bool {
  kana          | "は"               | false
  dot           | "."                | false
  at_sign       | "@"                | false
  wide_slash    | "\u{ff0f}"         | false
  flowers       | "🌸🌸🌸🌸🌸🌸🌸🌸" | false
  slash         | "/"                | true
  heart         | "❤\u{fe0f}"        | true
  rare_kanji    | "葛\u{e0100}"      | true
  zero_width    | "\u{200b}"         | true
}

type NamePieces = List<NamePiece> where 1 <= it.size <= 4

fn check_adding(pieces: [NamePiece]) {
  name = PersonName.of(pieces.map(it => Text(it.text)).join("")) else return
  reason = if pieces.any(it => it.is_forbidden) {
    some("a slash or an invisible character")
  } else if name.size > 64 {
    some("too long")
  } else if name == "." or name == ".." {
    some("dots")
  } else {
    none
  }

  play(() => {
    yuki = signed_in("Yuki")
    if reason is some(words) {
      expect yuki.send(Server.family.add(name, :child)) fails e
        and e.field == "name"
        and e.message.contains(words)
        and not e.message.contains("mail")
    } else {
      expect yuki.send(Server.family.add(name, :child)) succeeds
    }
  })
}

test "any name is accepted, or else its field says what's wrong with it" (pieces: NamePieces)
    with scenarios {
  check_adding(pieces)
}

test "a person's name may be three dots or 64 bytes, but not two dots or 65 bytes" with scenarios {
  (dots, flowers) = each((1, 0), (2, 0), (3, 0), (0, 2), (1, 2))
  check_adding(List.filled(dots, NamePiece.dot) + List.filled(flowers, NamePiece.flowers))
}

test "a parent changes someone's role, and locks them out" with scenarios, test_tabs {
  play(() => {
    (ken, tab) = (added("Ken", :parent), signed_in("Yuki").open_tab("/family"))
    expect ken.send(Server.family.list()).size == 2
    tab.click("Change Ken")
    tab.click("Adult")
    expect ken.send(Server.family.list()) fails e and e.kind is :forbidden
    expect tab.texts(css("main li small")).sorted() == ["Adult", "Parent"]

    tab.click("Change Ken")
    tab.click("Lock out")
    expect ken.send(Server.account.me()) fails e and e.kind is :signed_out
  })
}

test "someone who is locked out can't sign in or get a link until they're let back in"
    with scenarios {
  play(() => {
    (yuki, _) = (signed_in("Yuki"), added("Hana", :child))
    yuki.send(Server.family.set_locked_out(id_of("Hana"), true))
    expect anonymous().send(Server.account.sign_in("Hana", "a-password")) fails _
    expect yuki.send(Server.family.new_link(id_of("Hana"))) fails e
      and e.message == "Let them back in first."
    yuki.send(Server.family.set_locked_out(id_of("Hana"), false))
    expect signed_in("Hana").send(Server.account.me()).role is :child
  })
}

test "a parent can't change their own account" with scenarios {
  play(() => {
    (yuki, id) = (signed_in("Yuki"), id_of("Yuki"))
    expect yuki.send(Server.family.set_role(id, :child)) fails e and e.kind is :forbidden
    expect yuki.send(Server.family.set_locked_out(id, true)) fails e and e.kind is :forbidden
  })
}

test "only someone who has never signed in can be removed" with scenarios {
  play(() => {
    (yuki, _) = (signed_in("Yuki"), added("Hana", :child))
    _ = yuki.send(Server.family.add("Hnaa", :child))
    yuki.send(Server.family.withdraw(id_of("Hnaa")))
    expect yuki.send(Server.family.withdraw(id_of("Hana"))) fails _
    expect yuki.send(Server.family.list()).map(it => it.name).sorted() == ["Hana", "Yuki"]
  })
}

test "someone whose password was reset isn't offered for removal" with scenarios, test_tabs {
  play(() => {
    (yuki, _) = (signed_in("Yuki"), added("Hana", :child))
    _ = yuki.send(Server.family.new_link(id_of("Hana")))
    tab = yuki.open_tab("/family")
    tab.click("Change Hana")
    expect tab.is_visible("Lock out") and not tab.is_visible("Remove")
  })
}

type AccountStep = use_link | new_link | make(Role) | lock_out | let_back_in | wait_a_week
type AccountSteps = List<AccountStep> where it.size <= 6

test "Remove is offered, and works, just for someone who has never chosen a password" (
  role: Role,
  steps: AccountSteps,
) with scenarios, test_tabs {
  set_time_limit(2m)
  play(() => {
    var code = signed_in("Yuki").send(Server.family.add("Hana", role)), has_joined = false
    id = id_of("Hana")
    for step in steps {
      yuki = signed_in("Yuki")
      match step {
        :use_link => {
          reply = anonymous().post_call(Server.account.choose_password(code, "a-password"))
          if reply.status() == 200 { has_joined = true }
        }
        :new_link => code = yuki.send(Server.family.new_link(id)) catch _ { continue }
        :make(new_role) => yuki.send(Server.family.set_role(id, new_role))
        :lock_out => yuki.send(Server.family.set_locked_out(id, true))
        :let_back_in => yuki.send(Server.family.set_locked_out(id, false))
        :wait_a_week => wait(169h)
      }
    }

    parent = signed_in("Yuki")
    tab = parent.open_tab("/family")
    tab.click("Change Hana")
    expect tab.is_visible("Remove") == not has_joined
    expect parent.post_call(Server.family.withdraw(id)).status()
      == if has_joined { 409 } else { 200 }
  })
}

test "of two parents who each shut the other out at once, one is left" with scenarios {
  play(() => {
    parents = [signed_in("Yuki"), added("Ken", :parent)]
    is_lock_out = each(false, true)
    changes = [id_of("Ken"), id_of("Yuki")].map(id => if is_lock_out {
      Server.family.set_locked_out(id, true)
    } else {
      Server.family.set_role(id, :adult)
    })

    simulate(only: [], () => {
      replies = race(parents[0], changes[0], parents[1], changes[1])
      expect replies.count(reply => reply.status() == 200) == 1
      expect parents.count(it => it.post_call(Server.family.list()).status() == 200) == 1
    })
  })
}

test "a new ADMIN_NAME adds a parent who can let the first back in, but promotes nobody"
    with scenarios {
  play(() => {
    (id, _) = (id_of("Yuki"), added("Hana", :child))
    for name in ["Hana", "Ken"] {
      kill()
      start(["ADMIN_NAME={name}", "ADMIN_PASSWORD=a-password"])
    }

    expect signed_in("Hana").send(Server.account.me()).role is :child
    ken = signed_in("Ken")
    ken.send(Server.family.set_role(id, :adult))
    code = ken.send(Server.family.new_link(id))
    anonymous().send(Server.account.choose_password(code, "a-password"))
    ken.send(Server.family.set_role(id, :parent))
    expect signed_in("Yuki").send(Server.account.me()).role is :parent
  })
}
