// People who share a phone, and so may all be reached by one call.
import ./access { Viewer }
import ./roll
import ./state { State }

pub data Housemate { key id: Text, name: Text }

// Two or more people at one number, who haven't heard and whom the viewer may record.
pub data Household { people: List<Housemate> }

pub fn on_notice(db: State, viewer: Viewer, notice_id: Str) -> List<Household> {
  access.households(db, viewer, notice_id).map(ids => Household { people: named(db, ids) })
}

pub fn named(db: State, ids: [Text]) -> List<Housemate> {
  ids.map(id => Housemate { id, name: roll.name_of(db, id) })
}
