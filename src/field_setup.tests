import server/scenarios { anonymous }
import ./account { joined, signed_in }
import ./fields
import ./harvest { Harvest, north_quarter, start_harvest }
import ./main { play }
import ./crews

with scenarios

test "an owner sees only the fields in which they have a share, and a driver sees them all" {
  play(() => {
    Harvest { ann, bo, lena, .. } = start_harvest()
    var other = Details { ..north_quarter(), name: "Creek Bottom" }
    other.owners[1].email = "max@example.com"
    other_id = ann.send(Server.field_setup.add(other))

    expect lena.send(Server.fields.list()).map(it => it.name) == ["North Quarter"]
    expect lena.send(Server.fields.summary(other_id)) fails e and e.kind is :not_found
    expect bo.send(Server.fields.list()).map(it => it.name) == ["Creek Bottom", "North Quarter"]
  })
}

test "a stranger and the site's admin see no field" {
  play(() => {
    id = start_harvest().id
    for outsider in [joined("mal"), signed_in("admin")] {
      expect outsider.send(Server.fields.list()).is_empty()
      expect outsider.send(Server.fields.summary(id)) fails e and e.kind is :not_found
    }

    expect anonymous().send(Server.fields.summary(id)) fails e and e.kind is :signed_out
  })
}

test "an owner whose address is taken off, and a driver who is removed, lose the field" {
  play(() => {
    Harvest { ann, bo, lena, id, .. } = start_harvest()
    var edited = north_quarter()
    edited.owners[1].email = none
    _ = ann.send(Server.field_setup.update(id, Edit.of(north_quarter(), edited)))
    ann.send(Server.crews.remove_driver("bo@example.com"))
    for leaver in [lena, bo] {
      expect leaver.send(Server.fields.list()).is_empty()
      expect leaver.send(Server.fields.summary(id)) fails e and e.kind is :not_found
    }
  })
}

test "only the boss enters, reads the addresses of, edits or deletes a field" {
  play(() => {
    Harvest { ann, bo, lena, id, .. } = start_harvest()
    (saved, renamed) = (north_quarter(), Details { ..north_quarter(), name: "Mine" })
    for other in [bo, lena] {
      expect other.send(Server.field_setup.add(saved)) fails e and e.kind is :forbidden
      expect other.send(Server.field_setup.details(id)) fails e and e.kind is :forbidden
      expect other.send(Server.field_setup.update(id, Edit.of(saved, renamed))) fails e
        and e.kind is :forbidden
      expect other.send(Server.field_setup.delete(id, Seen.of(saved))) fails e
        and e.kind is :forbidden
    }

    ann.send(Server.field_setup.delete(id, Seen.of(saved)))
    expect ann.send(Server.fields.list()).is_empty()
  })
}

test "a field needs owners with different names, whose shares make a whole" {
  var short = north_quarter(), twice = north_quarter()
  short.owners[0].share = "1/2"
  twice.owners[0].name = "LENA"
  expect field_from(short) fails e and e.message == "These shares leave 1/6 of the crop to nobody."
  expect field_from(twice) fails e and e.message.starts_with("Lena is listed twice")
  expect field_from(Details { ..north_quarter(), owners: [] }) fails e
    and e.message == "A field has from 1 to 12 owners."
}
