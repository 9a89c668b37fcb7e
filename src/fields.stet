// What a crew and the owners see of a field.
import server/backend { User }
import ../share/crops { Crop }
import ../share/fractions
import ./access { Viewer }
import ./state { State }

pub data Owner { key id: Int, name: Text, share: Text, deliver_to: Text, is_you: Bool }

pub data Summary {
  key id: Text,
  name: Text,
  crop: Crop,
  crew: Text,
  owners: List<Owner>,
  may_manage: Bool,
}

// Gives the newest first.
export query list(user: User, db: State) -> List<Summary> {
  access.visible_fields(db, user).map(viewer => summarize(db, viewer))
}

export query summary(user: User, db: State, id: Text) -> Summary {
  summarize(db, access.field_to_see(db, user, id))
}

fn summarize(db: State, viewer: Viewer) -> Summary {
  field = viewer.field
  owners = field.shares.map(share => Owner {
    id: share.id,
    name: share.name,
    share: fractions.written(share.parts, field.whole()),
    deliver_to: share.deliver_to,
    is_you: viewer.holds(share),
  })

  Summary {
    id: viewer.field_id(),
    name: field.name,
    crop: field.crop,
    crew: db.crew_name(viewer.crew_id),
    owners,
    may_manage: viewer.may_manage(),
  }
}
