import calls { Edit, Seen }
import tasks
import server/scenarios
import ./field_setup { Details }
import ./harvest { Harvest, load_of, north_quarter, start_harvest, toms_share, totals }
import ./main { play }
import ./ticket { Ticket }
import ./weighing
import ./board

with scenarios

test "the last load is split to even everyone up, counting the trucks on the road" {
  play(() => {
    Harvest { bo, cy, id, .. } = start_harvest()
    _ = bo.send(Server.hauling.take_next(id, 50_000))
    cy.send(Server.finishing.take_last(id, 40_000))
    expect totals(cy, id) == [60_000, 30_000]
  })
}

test "of two drivers who take the last load at once, one is told that the field is finished" {
  play(() => {
    Harvest { bo, cy, id, .. } = start_harvest()
    (both, taking) = ([bo, cy], Server.finishing.take_last(id, 30_000))
    replies = simulate(only: [], () => tasks.map_index(2, i => both[i].post_call(taking)))
    expect replies.count(reply => reply.contains("This field is finished.")) == 1
    expect totals(both[0], id) == [20_000, 10_000]
  })
}

test "canceling the last load reopens the field, but canceling another doesn't" {
  play(() => {
    Harvest { bo, cy, id, .. } = start_harvest()
    _ = bo.send(Server.hauling.take_next(id, 50_000))
    cy.send(Server.finishing.take_last(id, 40_000))
    bo.send(Server.weighing.cancel(id, Seen.of(load_of(bo, id, 1))))
    expect bo.send(Server.board.get(id)).last_load == 2
    cy.send(Server.weighing.cancel(id, Seen.of(load_of(cy, id, 2))))
    expect bo.send(Server.hauling.take_next(id, 50_000)) == toms_share
  })
}

test "a finished field takes tickets and edits, but no new load until the boss reopens it" {
  play(() => {
    Harvest { ann, bo, id, .. } = start_harvest()
    _ = bo.send(Server.hauling.take_next(id, 50_000))
    ann.send(Server.finishing.set_finished(id, true))
    bo.send(Server.weighing.weigh(id, 1, Ticket { pounds: 48_000, under: toms_share }))
    renamed = Details { ..north_quarter(), name: "North 160" }
    _ = ann.send(Server.field_setup.update(id, Edit.of(north_quarter(), renamed)))

    expect bo.send(Server.hauling.take_next(id, 50_000)) fails e
      and e.message.starts_with("This field is finished.")
    expect bo.send(Server.finishing.set_finished(id, false)) fails e and e.kind is :forbidden
    ann.send(Server.finishing.set_finished(id, false))
    _ = bo.send(Server.hauling.take_next(id, 50_000))
  })
}
