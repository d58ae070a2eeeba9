// How someone introduces themselves to the chairs.
import calls { Edit }
import server/backend { User }
import server/private_rows { Private }
import ./access
import ./rows { Biography, Paragraph, UserName }
import ./state { State }

pub data Profile { name: UserName, biography: Paragraph }

fn profile_of(db: State, user: User) -> Profile {
  name = db.names.get(user.id) else panic("every account is given a name")
  stored = db.biographies.get(user.id) else return Profile { name, biography: "" }
  Profile { name, biography: access.own(user, stored)?.text else "" }
}

export query mine(user: User, db: State) -> Profile { profile_of(db, user) }

export mutation update(user: User, edit db: State, change: Edit<Profile>) -> Profile {
  profile = change.over(profile_of(db, user))
  db.names.put(user.id, profile.name)
  db.biographies.put(user.id, Private(user.id, Biography { text: profile.biography }))
  profile
}
