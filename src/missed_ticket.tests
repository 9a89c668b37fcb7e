// A missed ticket mustn't count beside the estimate for the same truck.
import server/scenarios
import ./board
import ./harvest { Harvest, lenas, start_corn_harvest, toms, toms_share, totals }
import ./hauling
import ./main { play }
import ./weighing

with scenarios

test "a load that the boss took for a driver can't be added again as missed" {
  play(() => {
    Harvest { ann, bo, id, .. } = start_corn_harvest()
    expect ann.send(Server.hauling.take_next(id, 50_000, "bo")) == toms_share
    ticket = toms(51_000, "101")
    expect bo.send(Server.weighing.add_missed(id, ticket)) fails e and e.message.contains("load 1")
    expect ann.send(Server.weighing.add_missed(id, ticket, "BO LARSEN")) fails e
      and e.message.contains("load 1")
    expect totals(ann, id) == [50_000, 0]

    ann.send(Server.weighing.weigh(id, 1, ticket))
    expect totals(ann, id) == [51_000, 0]
    bo.send(Server.weighing.add_missed(id, lenas(49_000, "102")))
    expect totals(ann, id) == [51_000, 49_000]
  })
}

test "the boss can't add a missed ticket for a driver who is on the road, but can for another" {
  play(() => {
    Harvest { ann, bo, id, .. } = start_corn_harvest()
    _ = bo.send(Server.hauling.take_next(id, 50_000))
    expect ann.send(Server.weighing.add_missed(id, toms(51_000), "Bo")) fails e
      and e.message.contains("load 1")
    ann.send(Server.weighing.add_missed(id, lenas(48_000), "Ed"))
    expect totals(ann, id) == [50_000, 48_000]
    field = ann.send(Server.board.get(id)).field
    expect field.owners[field.next_owner].name == "Tom"
  })
}
