// Setting a farm aside, which takes it out of the results until it's restored.
import calls { Seen }
import server/backend { Staff, Tx, User }
import server/private_rows { Private }
import ./access
import ./state { Aside, Remark, State }

// There's a reason while the farm is set aside. `last_id` lets a late request be told from a new
// one.
pub data AsideState { farm_id: Text, last_id: Text?, reason: Text? }

pub fn state_of(db: State, user: User, farm_id: Str) -> AsideState {
  newest = db.newest_aside(farm_id)
  stored = if newest is some(key) { db.asides.get(key)?.reason } else { none }
  reason = stored.map(it => Text(access.open(db, user, farm_id, it)))

  AsideState { farm_id, last_id: newest.map(key => copy key.1), reason }
}

export mutation set_aside(
  breeder: Staff,
  edit db: State,
  edit tx: Tx,
  seen: Seen<AsideState>,
  reason: Remark,
) {
  claim identical(db.reports, old db.reports)

  id = check_unchanged(db, tx, User.of_staff(breeder), seen)
  if db.is_set_aside(id) { fail calls.invalid("This farm is already set aside.") }
  aside = Aside { author_id: tx.user_id, at: tx.now, reason: Private(id, reason) }
  db.asides.insert((id, tx.new_id()), aside)
}

export mutation restore(breeder: Staff, edit db: State, edit tx: Tx, seen: Seen<AsideState>) {
  claim identical(db.reports, old db.reports)

  id = check_unchanged(db, tx, User.of_staff(breeder), seen)
  if not db.is_set_aside(id) { fail calls.invalid("This farm isn't set aside.") }
  db.asides.insert((id, tx.new_id()), Aside { author_id: tx.user_id, at: tx.now, reason: none })
}

// Returns the farm's id.
fn check_unchanged(db: State, tx: Tx, user: User, seen: Seen<AsideState>) -> Text {
  id = seen.value.farm_id
  _ = access.farm_to_change(db, tx, id)
  seen.check_unchanged(state_of(db, user, id))
  id
}
