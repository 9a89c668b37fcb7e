import test_tabs { css }
import server/scenarios { anonymous }
import ./account { joined, signed_in }
import ./board
import ./crews
import ./fields
import ./helpers/harvest { Harvest, corn_field, edit_field, north_quarter, start_harvest }
import ./main { play }

with scenarios

test "an owner sees only the fields in which they have a share, and a driver sees them all" {
  play(() => {
    Harvest { ann, bo, lena, .. } = start_harvest()
    var other = Details { ..north_quarter(), name: "Creek Bottom" }
    other.owners[1].email = "max@example.com"
    other_id = ann.send(Server.field_setup.add(other))

    expect lena.send(Server.fields.list()).map(it => it.name) == ["North Quarter"]
    expect lena.send(Server.board.get(other_id)) fails e and e.kind is :not_found
    expect bo.send(Server.fields.list()).map(it => it.name) == ["Creek Bottom", "North Quarter"]
  })
}

test "a stranger and the site's admin see no field" {
  play(() => {
    id = start_harvest().id
    for outsider in [joined("mal"), signed_in("admin")] {
      expect outsider.send(Server.fields.list()).is_empty()
      expect outsider.send(Server.board.get(id)) fails e and e.kind is :not_found
    }

    expect anonymous().send(Server.board.get(id)) fails e and e.kind is :signed_out
  })
}

test "an owner whose address is taken off, and a driver who is removed, lose the field" {
  play(() => {
    Harvest { ann, bo, lena, id, .. } = start_harvest()
    edit_field(ann, id, details => { details.owners[1].email = none })
    ann.send(Server.crews.remove_driver("bo@example.com"))
    for leaver in [lena, bo] {
      expect leaver.send(Server.fields.list()).is_empty()
      expect leaver.send(Server.board.get(id)) fails e and e.kind is :not_found
    }
  })
}

test "only the boss enters, reads the addresses of, edits or deletes a field" {
  play(() => {
    Harvest { ann, bo, lena, id, .. } = start_harvest()
    (saved, renamed) = (north_quarter(), Details { ..north_quarter(), name: "Mine" })
    for other in [bo, lena] {
      expect other.send(Server.field_setup.add(saved)) fails e and e.kind is :forbidden
      expect other.send(Server.field_setup.details(id)) fails e and e.kind is :forbidden
      expect other.send(Server.field_setup.update(id, Edit.of(saved, renamed))) fails e
        and e.kind is :forbidden
      expect other.send(Server.field_setup.delete(id, Seen.of(saved))) fails e
        and e.kind is :forbidden
    }

    ann.send(Server.field_setup.delete(id, Seen.of(saved)))
    expect ann.send(Server.fields.list()).is_empty()
  })
}

test "the edit form is sent a field just as it was entered" {
  play(() => {
    ann = start_harvest().ann
    entered = each(north_quarter(), corn_field())
    expect ann.send(Server.field_setup.details(ann.send(Server.field_setup.add(entered))))
      == entered
  })
}

test "a field needs owners with different names, whose shares make a whole" {
  var short = north_quarter(), twice = north_quarter()
  short.owners[0].share = "1/2"
  twice.owners[0].name = "LENA"
  expect field_from(short) fails e and e.message == "These shares leave 1/6 of the crop to nobody."
  expect field_from(twice) fails e and e.message.starts_with("Lena is listed twice")
  expect field_from(Details { ..north_quarter(), owners: [] }) fails e
    and e.message == "A field has from 1 to 12 owners."
}

// ## Through the page

test "a boss enters a field with three owners, once their shares add up" with test_tabs {
  play(() => {
    tab = start_harvest().ann.open_tab("/")
    tab.click("Add a field")
    tab.type("Field name", "Home Place")
    tab.click("Add an owner")
    for i, (name, share) in [("Tom", "60%"), ("Max", "1/4"), ("Ida", "a bit")] {
      tab.type("Name of owner {i + 1}", name)
      tab.type("Share of owner {i + 1}", share)
    }

    tab.click("Save field")
    expect tab.is_visible("Write a share such as 1/3 or 40%.")
    tab.type("Share of owner 3", "10%")
    expect tab.texts(css("output")) == ["These shares leave 5% of the crop to nobody."]
    tab.click("Save field")
    expect tab.address() == "/fields/new"
    tab.type("Share of owner 3", "15%")
    tab.click("Save field")
    expect tab.texts(css(".standing h3")) == ["Tom 60%", "Max 25%", "Ida 15%"]
  })
}

test "shares aren't said to add up while one of them can't be read" with test_tabs {
  play(() => {
    tab = start_harvest().ann.open_tab("/fields/new")
    expect tab.texts(css("output")) == ["These shares add up to the whole crop."]
    tab.click("Add an owner")
    tab.type("Share of owner 3", each("25", ""))
    expect tab.texts(css("output")) == ["Each owner needs a share, such as 1/3 or 40%."]
  })
}

test "a boss changes a field's shares, and then deletes it" with test_tabs {
  play(() => {
    tab = start_harvest().ann.open_tab("/")
    tab.click("North Quarter")
    tab.click("Edit")
    tab.type("Share of owner 1", "75%")
    tab.type("Share of owner 2", "25%")
    tab.click("Save field")
    expect tab.texts(css(".standing h3")) == ["Tom 3/4", "Lena 1/4"]
    tab.click("Edit")
    tab.click("Delete field")
    tab.click("Delete")
    expect tab.address() == "/" and not tab.is_visible("North Quarter")
  })
}

test "where to deliver has up to 200 characters, however many bytes those take" with test_tabs {
  play(() => {
    Harvest { ann, id, .. } = start_harvest()
    tab = ann.open_tab("/fields/{id}/edit")
    tab.type("Deliver to, for owner 1", "é".repeat(201))
    tab.click("Save field")
    expect tab.is_visible("Keep this to 200 characters.")
    expect ann.send(Server.field_setup.details(id)) == north_quarter()
    tab.type("Deliver to, for owner 1", "é".repeat(200))
    tab.click("Save field")
    expect ann.send(Server.field_setup.details(id)).owners[0].deliver_to == "é".repeat(200)
  })
}

test "a new field can start with another's owners" with test_tabs {
  play(() => {
    Harvest { ann, lena, id, .. } = start_harvest()
    tab = ann.open_tab("/fields/{id}")
    tab.click("Copy to a new field")
    tab.type("Field name", "South Quarter")
    tab.click("Save field")
    expect tab.texts(css(".standing h3")) == ["Tom 2/3", "Lena 1/3"]
    expect lena.send(Server.fields.list()).map(it => it.name) == ["South Quarter", "North Quarter"]

    // Running a crew of her own doesn't show Lena the addresses on Ann's fields.
    lena.send(Server.crews.start("Lena's"))
    expect lena.send(Server.field_setup.model(id)) fails e and e.kind is :forbidden
  })
}
