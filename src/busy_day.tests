// A realistic day, with three owners and trucks of two sizes.
import server/scenarios { wait }
import ./board
import ./field_setup { Details, OwnerDetails }
import ./hauling
import ./helpers/harvest { Harvest, edit_field, load_of, north_quarter, start_harvest, totals }
import ./main { play }
import ./ticket { Ticket }
import ./weighing

const net_weights = [53_420, 31_180, 54_060, 30_540, 52_880, 32_020, 55_140, 29_860, 53_700, 31_440]

// Bo and Cy take turns, each leaving before the other has weighed. Bo's load 11 is still out.
fn haul_all_day() -> Harvest {
  harvest = start_harvest()
  Harvest { ann, bo, cy, id, .. } = harvest
  edit_field(ann, id, details => { details = with_three_owners() })
  drivers = [(bo, 54_000), (cy, 31_000)]
  _ = bo.send(Server.hauling.take_next(id, 54_000))
  for i, pounds in net_weights {
    wait(23m)
    ((arriving, _), (leaving, estimate)) = (drivers[i % 2], drivers[(i + 1) % 2])
    _ = leaving.send(Server.hauling.take_next(id, estimate))
    under = load_of(ann, id, i + 1).ticket.under
    arriving.send(Server.weighing.weigh(id, i + 1, Ticket {
      pounds,
      under,
      number: "{48_210 + 3 * i}",
    }))
  }

  harvest
}

fn with_three_owners() -> Details {
  owners: List<OwnerDetails> = [
    OwnerDetails {
      id: 1,
      name: "Brandt Farms LLC",
      share: "2/3",
      deliver_to: "Farmers Co-op, east pit",
    },
    OwnerDetails { id: 2, name: "Lena Halvorson", share: "1/6", email: "lena@example.com" },
    OwnerDetails { id: 3, name: "Okafor Family Trust", share: "1/6", deliver_to: "Prairie Grain" },
  ]

  Details { ..north_quarter(), owners }
}

test "after a day of overlapping trucks, the totals match a separate tally" with scenarios {
  play(() => {
    Harvest { lena, id, .. } = haul_all_day()
    loads = lena.send(Server.board.get(id)).loads
    expect loads.map(it => it.portions[0].share_id) == [1, 2, 3, 1, 1, 1, 2, 1, 1, 3, 1]
    expect totals(lena, id) == [306_420, 86_320, 85_500]
  })
}
