// What later changes to a field do to its settlements.
import test_tabs { css }
import server/scenarios { TestClient }
import ./board
import ./field_setup
import ./helpers/harvest { Harvest, cancel_load, delete_field, edit_field, keep_only, lenas, owed }
import ./helpers/uneven { lena_to_tom, paid_north, south, uneven_north }
import ./main { play }
import ./settling
import ./weighing

with scenarios

test "a carry holds its fields' owners and crops until it's undone, and follows a new name"
    with test_tabs {
  play(() => {
    Harvest { ann, id, .. } = uneven_north()
    south_id = ann.send(Server.field_setup.add(south()))
    ann.send(Server.settling.carry(id, lena_to_tom(10_000), south_id))
    expect delete_field(ann, south_id) fails e
      and e.message.starts_with("A field that has settlements")
    for (kept, name) in [(1, "lena"), (0, "Tom")] {
      expect edit_field(ann, south_id, details => keep_only(edit details, kept)) fails e
        and e.message == "{name} is in settlement 1, so they can't be removed unless that's undone."
    }

    for either in [id, south_id] {
      expect edit_field(ann, either, details => { details.crop = :wheat }) fails e
        and e.message.ends_with("the crop can't change unless that's undone.")
    }

    edit_field(ann, south_id, details => { details.owners[0].name = "Lena Berg" })
    tab = ann.open_tab("/fields/{south_id}")
    expect tab.texts(css(".standing h3, .balance"))
      == ["Lena Berg 1/2", "10,000 lb over", "Tom 1/2", "10,000 lb short"]
    expect tab.texts(css(".what p"))
      == ["10,000 lb owed by Lena Berg to Tom was carried in from North"]

    tab.click("Undo settlement 1")
    tab.click("Undo it")
    expect tab.texts(css(".big-name")) == ["Lena Berg"]
    for either in [south_id, id] {
      tab.visit("/fields/{either}")
      expect tab.texts(css(".settlements .status")) == ["Undone Mar 1, 2027, 9:00 AM"]
    }

    expect tab.texts(css(".owed span")) == ["Lena owes Tom 10,000 lb, or 179 bu"]
    edit_field(ann, south_id, details => { details.crop = :wheat })
    expect delete_field(ann, south_id) fails e
      and e.message.starts_with("A field that has settlements")
  })
}

test "an undone settlement still names an owner who has been removed" {
  play(() => {
    Harvest { ann, id, .. } = uneven_north()
    south_id = ann.send(Server.field_setup.add(south()))
    ann.send(Server.settling.carry(id, lena_to_tom(10_000), south_id))
    ann.send(Server.settling.undo(id, 1))
    edit_field(ann, south_id, details => keep_only(edit details, 1))
    expect ann.send(Server.board.get(south_id)).settlements.map(it => it.debtor) == ["lena"]
  })
}

test "changes to tickets and terms leave settlements as they were recorded" {
  play(() => {
    Harvest { ann, id, .. } = paid_north()
    recorded = ann.send(Server.board.get(id)).settlements
    ann.send(Server.weighing.add_missed(id, lenas(3_000)))
    expect owed(ann, id) == ["Lena owes Tom 2000"]

    edit_field(ann, id, details => {
      details.crop = :sorghum
      for edit owner in details.owners { owner.share = "1/2" }
    })

    expect owed(ann, id) == ["Tom owes Lena 18500"]

    // With no ticket left, Lena is below zero, and is owed all that she paid.
    for number in [2, 4, 1] { cancel_load(ann, id, number) }

    expect owed(ann, id) == ["Tom owes Lena 20000"]
    expect edit_field(ann, id, details => keep_only(edit details, 0)) fails e
      and e.message.starts_with("Lena is in settlement 1")
    expect ann.send(Server.board.get(id)).settlements == recorded
  })
}

test "a copy of a field has none of its settlements" with test_tabs {
  play(() => {
    Harvest { ann, id, .. } = paid_north()
    tab = ann.open_tab("/fields/{id}")
    tab.click("Copy to a new field")
    tab.type("Field name", "North Again")
    tab.click("Save field")
    expect tab.texts(css(".totals")) == ["0 lb · 0 bu", "0 lb · 0 bu"]
      and not tab.is_visible("Settlements")
  })
}
