// How a field's last load should be split.
import ../../share/dividing { Stake }
import ../../src/board { Board, ListedLoad }
import ../../src/field { Weight }
import ../../src/fields { Summary }
import ./grain { OwnerName }
import ./layout { Input }

pub view LastLoad(board: Board) {
  if board.loads.first_where(load => load.number == board.last_load) is some(last) {
    <Outcome field={board.field} last={last} is_anything_owed={not board.owed.is_empty()}/>
  } else if not board.field.is_finished {
    <Forecast field={board.field} estimate={board.estimate}/>
  }
}

// While the field is being cut, nobody knows which load is the last, so this supposes the next.
view Forecast(field: Summary, estimate: Weight) {
  var supposed: Weight? = estimate

  <div class="card stack last-load">
    <h2>"Splitting the last load"</h2>
    <Input
      label="If the next load is the last, and weighs (lb)"
      inputmode="numeric"
      value={edit @supposed}
    />
    if @supposed is some(pounds) {
      <Split field={field} before={grain.stakes_without(field, none)} pounds={pounds}/>
    } else {
      <p class="muted">"Enter a weight from 1 to 200,000 lb to see the split."</p>
    }
  </div>
}

view Outcome(field: Summary, last: ListedLoad, is_anything_owed: Bool) {
  live before = grain.stakes_without(field, last)
  live pounds = last.ticket.pounds
  live as_written = field.owners.map(owner => Size(grain.pounds_for(owner, last)))
  live split = dividing.split_last_load(@before, @pounds)

  // A rewrite may only share a shortage out afresh, which would make a settled owner short again.
  live is_rewrite_idle = is_anything_owed
    and field.owners.any(owner => owner.settled != 0)
    and @split != @as_written
    and not takes_from_anyone_over(field, @as_written, @split)

  <div class="card stack last-load">
    <h2>"Splitting the last load"</h2>
    if last.status is :on_road {
      <p>
        "Load {last.number} is on the road. If it weighs {grain.pounds(@pounds)}, split it like this."
      </p>
    } else if @is_rewrite_idle {
      <p>"Rewriting load {last.number} wouldn't lessen what's owed."</p>
    } else if @as_written != @split {
      <p class="alert warning">
        "To even up, ask the elevator to rewrite load {last.number} like this."
      </p>
      if is_anything_owed {
        <p>
          "You can rewrite the ticket or settle what's owed, but don't do both for the same pounds."
        </p>
      }
    } else if is_anything_owed {
      <p>"Load {last.number} was too small to even everyone up."</p>
    } else {
      <p class="alert success">"Load {last.number} was split just as it should be."</p>
    }
    if not @is_rewrite_idle {
      <Split field={field} before={@before} pounds={@pounds}/>
    }
    if field.loads_on_road > 0 {
      <p class="muted">"This can change until every truck has been weighed."</p>
    }
  </div>
}

// A split puts nobody over, so this is the only way for it to lessen what's owed.
fn takes_from_anyone_over(field: Summary, as_written: [Size], split: [Size]) -> Bool {
  for i, owner in field.owners {
    if owner.gap() > 0 and split[i] < as_written[i] { return true }
  }

  false
}

// `before` has every load but the one that's being split.
view Split(field: Summary, before: List<Stake>, pounds: Weight) {
  live split = dividing.split_last_load(before, pounds)
  live fair = dividing.fair_shares(before, dividing.all_pounds(before) + pounds)

  <ul class="list">
    for position, owner in field.owners {
      portion = @split[position]
      over = before[position].pounds + portion - @fair[position]
      <li>
        <div>
          <OwnerName owner={owner} position={position}/>
          if over != 0 { <small>"Still {grain.balance(over)}"</small> }
        </div>
        <span class="muted number">"{(F64(portion) * 100.0 / F64(pounds)).to_fixed(1)}%"</span>
        <strong class="number">{grain.pounds(portion)}</strong>
      </li>
    }
  </ul>
}
