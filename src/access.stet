// Who may see and do what. Queries and mutations get their rows from these functions, and don't
// test the user themselves.
import server/backend { User }
import ./roles { Role }
import ./state { State, Trial }

pub fn is_breeder(user: User) -> Bool { user.role >= Role.breeder.rank() }
pub fn is_admin(user: User) -> Bool { user.role >= Role.admin.rank() }

// The trials that the user may see, with their ids, newest first.
pub fn trials(db: State, user: User) -> List<(Text, Trial)> {
  if is_breeder(user) { db.trials.all().reversed().to_list() } else { [] }
}
