// Whoever hands out a link can use it themselves, so it mustn't outlast their own way in.
import server/scenarios { anonymous }
import ./account { signed_in }
import ./family { added, id_of }
import ./main { play }

// Returns false if the link is refused.
fn use_link(code: Str) -> Bool {
  anonymous().send(Server.account.choose_password(code, "a-password")) catch refusal {
    expect refusal.code == "bad-link"
    return false
  }

  true
}

test "locking someone out ends the unused links that they handed out, and no others"
    with scenarios {
  play(() => {
    (yuki, aki) = (signed_in("Yuki"), added("Aki", :parent))
    ren = aki.send(Server.family.add("Ren", :parent))
    mio = aki.send(Server.family.add("Mio", :child))
    expect use_link(aki.send(Server.family.add("Hana", :child)))
    hana = signed_in("Hana")
    sora = yuki.send(Server.family.add("Sora", :child))
    yuki.send(Server.family.set_role(id_of("Aki"), :adult))
    for is_locked_out in [true, false] {
      yuki.send(Server.family.set_locked_out(id_of("Aki"), is_locked_out))
      expect not use_link(ren) and not use_link(mio)
    }

    expect hana.send(Server.account.me()) == signed_in("Hana").send(Server.account.me())
    expect use_link(sora)
    expect use_link(yuki.send(Server.family.new_link(id_of("Ren"))))
    expect signed_in("Ren").send(Server.account.me()).role is :parent
  })
}
