// Each owner's weighed pounds in all of a crew's fields of one crop and year.
import time
import server/backend { User }
import ./access { Viewer }
import ./carrying
import ./field { Field }
import ./state { State }

// `share_id` is the owner's in the field whose screen this is for.
pub data YearTotal { key share_id: Int, year: Int, field_count: Int, pounds: Int }

// Counts only the fields that the user may see, since a total would give away the others' tickets.
// Leaves out an owner whose total would cover just the viewer's own field.
pub fn of(db: State, user: User, viewer: Viewer) -> List<YearTotal> {
  terms = viewer.field
  year = year_of(db, viewer) else return []
  by_field = access.fields_beside(db, user, viewer)
    .filter(other => other.field.crop == terms.crop and year_of(db, other) == year)
    .map(other => weighed_in(db, other, terms))
  totals = List.filled_by(terms.shares.size, i => YearTotal {
    share_id: terms.shares[i].id,
    year,
    field_count: by_field.count(weighed => weighed[i] is not none),
    pounds: by_field.sum(weighed => weighed[i] else 0),
  })

  totals.filter(it => it.field_count > 1)
}

fn year_of(db: State, viewer: Viewer) -> Int? {
  viewer.first_load(db).map(first => Int(time.date(first.taken_at).year))
}

// What each of the owners in `terms` has had weighed in another field, or none if they have no
// share there.
fn weighed_in(db: State, other: Viewer, terms: Field) -> List<Int?> {
  loads = other.loads(db)
  terms.shares.map(share => {
    theirs = try carrying.same_owner_in(other.field, share)
    loads.sum(it => if it.status is :weighed { it.pounds_for(theirs.id) } else { 0 })
  })
}
