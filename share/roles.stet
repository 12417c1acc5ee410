// A role is two saved facts. A person's age says which jobs they may take, and their account's rank
// says whether they're a parent.
pub type Age = child | adult

// The gap below it is for roles that are added later, since a saved rank can't change its meaning.
pub const parent_rank = 5

pub table Role | label: Str | age: Age | rank: Int {
  child        | "Child"    | :child   | 0
  adult        | "Adult"    | :adult   | 0
  parent       | "Parent"   | :adult   | parent_rank
}

pub fn role_of(age: Age, rank: Int) -> Role {
  if rank >= parent_rank { :parent } else if age is :adult { :adult } else { :child }
}

claim every role: Role { role_of(role.age, role.rank) == role }
