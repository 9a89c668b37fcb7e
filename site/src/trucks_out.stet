// The loads that other people have on the road. An old one here is a ticket that someone forgot.
import widgets/relative_time { RelativeTime }
import ../../src/board { Board }
import ./grain

pub view TrucksOut(board: Board) {
  live loads = board.loads.filter(load => {
    load.status is :on_road and not grain.is_in_your_truck(board.field, load)
  })

  if @loads.is_empty() { return }
  <div class="card stack trucks-out">
    <h2>"On the road"</h2>
    <ul class="list">
      for load in @loads {
        name =
          load.ticket.under.map(id => "for {grain.name_of(board.field, id)}") else "to be split"
        <li>
          <div>
            <span>"{load.driver}, {name}"</span>
            <small>"Load {load.number} · " <RelativeTime at={load.taken_at} is_past={true}/></small>
          </div>
          <span class="muted number">"about {grain.pounds(load.ticket.pounds)}"</span>
        </li>
      }
    </ul>
  </div>
}
