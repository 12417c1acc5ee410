// What parents do to the family's accounts. Nobody can change their own, so a parent is always
// left.
//
// The app sends no mail. A parent hands each person a link, with which they choose a password.
import calls
import server/account as accounts
import server/backend { ShownOnce, Staff, Tx, User }
import server/members
import server/password_reset
import server/private_rows { Private }
import ../share/roles { parent_rank, Role, role_of }
import ../share/words { PersonName, tidy_name }
import ./state { database, State, whole_family }
import ./work

// If the role went to whoever came first, a stranger could take over a new server.
pub fn add_first_parent() {
  members.add_admin_from_env_with(
    "ADMIN_NAME",
    "ADMIN_PASSWORD",
    database,
    parent_rank,
    (draft, parent) => {
      if draft.tx.role < parent_rank { panic("this change is made as the new parent") }
      draft.state.names.put(parent.id, Private(whole_family, parent.name))
      draft.state.ages.put(parent.id, :adult)
    },
  )
}

pub data Relative {
  key id: Text,
  name: Text,
  role: Role,
  is_me: Bool,
  needs_password: Bool,
  is_locked_out: Bool,
  can_be_removed: Bool,
}

export query list(parent: Staff) -> List<Relative> {
  database.members().list().items.map(member => Relative {
    id: member.id,
    name: member.name,
    role: role_of(database.state().age_of(member.id), member.role),
    is_me: member.id == parent.id,
    needs_password: member.invited,
    is_locked_out: member.disabled,
    can_be_removed: member.invited and not database.state().password_resets.has(member.id),
  })
}

// Returns the code for their link.
export mutation add(
  parent: Staff,
  edit db: State,
  edit tx: Tx,
  name: PersonName,
  role: Role,
) -> ShownOnce {
  // Adding a child makes nobody an adult.
  claim every id: Text {
    db.ages.row(id) == (old db).ages.row(id) or db.ages.row(id) == role.age
  }

  if tx.members.by_name(tidy_name(name)) is not none {
    fail calls.invalid("Someone in the family already has that name.", field: "name")
  }

  (member, code) = hand_out_link(parent, edit db, edit tx, tidy_name(name)) catch refusal {
    if refusal.code != "bad_name" { fail refusal }
    fail calls.invalid(why_name_is_refused(tidy_name(name)), field: "name")
  }

  db.names.put(member.id, Private(whole_family, member.name))
  give_role(parent, edit db, edit tx, member.id, role)
  code
}

// The accounts library decides which names it takes, but its own words are about email.
fn why_name_is_refused(name: Str) -> Text {
  if name.has('/') or not accounts.is_visible_name(name) {
    "A name can't have a slash or an invisible character, and some emoji and rare kanji have one."
  } else if name is "." | ".." {
    "A name can't be just one or two dots."
  } else {
    "That name is too long. Use fewer emoji or rare kanji."
  }
}

// For someone who has lost their link or their password. It signs them out everywhere.
export mutation new_link(parent: Staff, edit db: State, edit tx: Tx, id: Text) -> ShownOnce {
  member = someone_else(parent, tx, id)
  if member.disabled { fail calls.invalid("Let them back in first.") }
  if member.role >= parent_rank and not member.invited {
    fail calls.forbidden("To replace a parent's password, first make them an adult.")
  }

  // Nobody may invite an equal, so a parent who has lost their first link steps down for a moment.
  permission = members.as_staff(parent)
  members.set_role(edit tx, id, Role.adult.rank, permission, database)
  if not member.invited {
    members.set_password(edit tx, id, members.no_password(), permission, database)
    db.password_resets.put(id, tx.now)
  }

  (_, code) = hand_out_link(parent, edit db, edit tx, member.name)
  members.set_role(edit tx, id, member.role, permission, database)
  code
}

// Returns the person who has this name, who is added if there's none, and the code for their link.
pub fn hand_out_link(
  parent: Staff,
  edit db: State,
  edit tx: Tx,
  name: Str,
) -> (members.Member, ShownOnce) {
  claim if succeeds { db.link_givers.row(result.0.id) == parent.id }

  (member, code) = password_reset.invite_by_hand(edit tx, name, members.as_staff(parent), database)
  db.link_givers.put(member.id, parent.id)
  (member, backend.show_once(code))
}

// Whoever hands out a link could use it themselves, and so get back in as someone else.
fn end_links_from(parent: Staff, db: State, edit tx: Tx, giver_id: Str) {
  ids = db.link_givers.all()
    .keys()
    .filter(id => db.link_givers.get(id) == giver_id and tx.members.get(id)?.invited == true)
  for done, id in ids {
    invariant every earlier in ids[..done] { members.end_sessions(id: earlier) returned _ }

    // This ends their link too. Clearing their password would, but then they couldn't be removed.
    members.end_sessions(edit tx, id, members.as_staff(parent), database)
  }
}

export mutation set_role(parent: Staff, edit db: State, edit tx: Tx, id: Text, role: Role) {
  claim if succeeds { db.ages.row(id) == role.age }
  claim every other: Text {
    other == id or db.ages.row(other) == (old db).ages.row(other)
  }

  claim identical(db.surfaces, old db.surfaces)  // A job that they lose starts no drying.

  _ = someone_else(parent, tx, id)
  give_role(parent, edit db, edit tx, id, role)
}

// Someone who is locked out is signed out and can't sign in. The jobs that they did stay done.
export mutation set_locked_out(
  parent: Staff,
  edit db: State,
  edit tx: Tx,
  id: Text,
  is_locked_out: Bool,
) {
  claim identical(db.surfaces, old db.surfaces)  // A job that they lose starts no drying.
  claim before members.end_sessions(_, other, _, _) { has_link_from(old db, old tx, other, id) }
  claim if succeeds and is_locked_out {
    every other: Text {
      if has_link_from(old db, old tx, other, id) { members.end_sessions(id: other) returned _ }
    }
  }

  _ = someone_else(parent, tx, id)
  if is_locked_out {
    end_links_from(parent, db, edit tx, id)
    members.disable(edit tx, id, members.as_staff(parent), database)
    work.free_hands(edit db, id)
  } else {
    members.enable(edit tx, id, members.as_staff(parent), database)
  }
}

spec fn has_link_from(db: State, tx: Tx, id: Text, giver_id: Text) -> Bool {
  db.link_givers.row(id) == giver_id and tx.members.get(id)?.invited == true
}

// Removes someone who has never chosen a password, as when their name was mistyped.
export mutation withdraw(parent: Staff, edit db: State, edit tx: Tx, id: Text) {
  members.withdraw_invitation(edit tx, id, members.as_staff(parent), database)
  work.free_hands(edit db, id)
  db.names.remove(id)
  db.ages.remove(id)
  db.link_givers.remove(id)
}

fn someone_else(parent: Staff, tx: Tx, id: Str) -> members.Member {
  if id == parent.id {
    fail calls.forbidden("Only another parent can change your account.")
  }

  tx.members.get(id) else fail calls.not_found("They're no longer in the family.")
}

fn give_role(parent: Staff, edit db: State, edit tx: Tx, id: Str, role: Role) {
  members.set_role(edit tx, id, role.rank, members.as_staff(parent), database)
  db.ages.put(id, role.age)
  if db.job_held_by(id) is some((_, job)) and not job.suits(role.age) {
    work.free_hands(edit db, id)
  }
}
