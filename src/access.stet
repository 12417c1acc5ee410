// Who may see and do what. Only a parent can make an account, so everyone who is signed in is
// family, and may see the whole home. An export that's only for parents takes `Staff`.
import calls
import server/backend { User }
import server/private_rows { Reader }
import ../share/roles { Role, role_of }
import ./job { Job }
import ./state { Room, State, whole_family }

// A member of the family. Only this module can make one, so a query can't ask as someone else.
pub check Viewer { pub readonly id: Text, pub readonly role: Role, reader: Reader }

pub fn viewer_for(db: State, user: User) -> Viewer {
  claim result.id == user.id

  role = role_of(db.ages.get(user.id) else :child, user.role)
  Viewer { id: user.id, role, reader: private_rows.read_as(whole_family) }
}

pub fn name_of(db: State, viewer: Viewer, person_id: Str) -> Text {
  stored = db.names.get(person_id) else return "Someone"
  stored.read(viewer.reader) else panic("every name belongs to the whole family")
}

pub fn room(db: State, id: Str) -> Room {
  db.rooms.get(id) else fail calls.not_found("That room has been removed.")
}

pub fn job(db: State, id: Str) -> Job {
  db.jobs.get(id) else fail calls.not_found("That job has been removed.")
}
