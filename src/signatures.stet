// Who sent or decided a set, or asked for a re-dye, as the page shows it.
import ./account
import ./state { Stamp, State }

pub data Signature { name: Text, at: Moment, note: Text }

pub fn signature(db: State, stamp: Stamp) -> Signature {
  Signature { name: account.name_of(db, stamp.user_id), at: stamp.at, note: stamp.note }
}
