import tasks
import server/scenarios { kill, start, wait }
import ./account { joined }
import ./helpers/harvest { Harvest, lenas_share, start_harvest, toms_share, totals }
import ./main { play }

with scenarios

test "each load goes to whoever is short, counting the trucks on the road" {
  play(() => {
    Harvest { ann, bo, cy, id, .. } = start_harvest()
    expect bo.send(Server.hauling.take_next(id, 50_000)) == toms_share
    expect cy.send(Server.hauling.take_next(id, 20_000)) == lenas_share

    // Cy's truck is small, so Lena is still short. An estimate doesn't lapse overnight.
    wait(20h)
    expect ann.send(Server.hauling.take_next(id, 50_000)) == lenas_share
    expect totals(ann, id) == [50_000, 70_000]
  })
}

test "three drivers who ask at once share out the names" {
  play(() => {
    Harvest { ann, bo, cy, lena, id } = start_harvest()
    drivers = [ann, bo, cy]
    given = simulate(only: [], () => {
      tasks.map_index(3, i => drivers[i].send(Server.hauling.take_next(id, 50_000)))
    })

    expect given.sorted() == [toms_share, toms_share, lenas_share]
    expect totals(lena, id) == [100_000, 50_000]
  })
}

test "a driver has one load out at a time, and only the boss takes loads for others" {
  play(() => {
    Harvest { ann, bo, cy, id, .. } = start_harvest()
    _ = bo.send(Server.hauling.take_next(id, 50_000))
    expect bo.send(Server.hauling.take_next(id, 50_000)) fails e
      and e.message.starts_with("Your load 1 is still on the road.")
    expect cy.send(Server.hauling.take_next(id, 50_000, "Gus")) fails e and e.kind is :forbidden
    for driver in ["Gus", "Hal"] { _ = ann.send(Server.hauling.take_next(id, 50_000, driver)) }
    expect totals(ann, id) == [100_000, 50_000]
  })
}

test "an owner or a stranger can't take a load" {
  play(() => {
    Harvest { lena, id, .. } = start_harvest()
    expect lena.send(Server.hauling.take_next(id, 50_000)) fails e and e.kind is :forbidden
    expect joined("mal").send(Server.hauling.take_next(id, 50_000)) fails e and e.kind is :not_found
  })
}

test "a load is taken once, even if the server crashes and the call is sent again" {
  play(() => {
    Harvest { ann, id, .. } = start_harvest()
    same_call = ann.with_header("idempotency-key", "first-load")
    _ = simulate(() => same_call.post_call(Server.hauling.take_next(id, 50_000)))
    expect same_call.send(Server.hauling.take_next(id, 50_000)) == toms_share
    kill()
    start([])
    expect totals(ann, id) == [50_000, 0]
  })
}
