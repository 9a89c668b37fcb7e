// A load that this person has on the road, with the name to give at the scale. If the boss took it
// for them, it has no form.
import icons { Icon }
import widgets/relative_time { RelativeTime }
import ../../src/board { ListedLoad }
import ../../src/fields { Summary }
import ./grain
import ./ticket_forms { CancelButton, WeighForm }

pub view OwnLoad(field: Summary, load: ListedLoad, is_last: Bool) {
  <div class="card stack own-load">
    <Placard field={field} load={load} is_last={is_last}/>
    <p class="muted">
      "{load.driver} · " <RelativeTime at={load.taken_at} is_past={true}/>
      " · counts as {grain.pounds(load.ticket.pounds)} until it's weighed"
    </p>
    if load.is_yours {
      <WeighForm field={field} load={load}/>
      <CancelButton field={field} load={load}/>
    } else {
      <p role="status">
        "Load {load.number} is on the road for you. The boss took it, so only the boss can enter its ticket."
      </p>
    }
  </div>
}

view Placard(field: Summary, load: ListedLoad, is_last: Bool) {
  if field.owners.find_where(owner => owner.id == load.ticket.under) is some(position) {
    owner = field.owners[position]
    <div class="placard {grain.color(position)}">
      <p class="eyebrow">"Deliver load {load.number} under"</p>
      <h2 class="big-name">{owner.name}</h2>
      if not owner.deliver_to.is_blank() {
        <p class="directions"><Icon name={icons.map_pin}/>{owner.deliver_to}</p>
      }

      // It may have been weighed under this name already, so the form doesn't start as a split.
      if is_last {
        <p role="status">
          <strong>"This is now the field's last load. "</strong>
          if load.is_yours {
            "If it isn't weighed yet, choose “Split between owners” below, and read the pounds for each name to the scale house."
          } else {
            "If it isn't weighed yet, give the boss its net weight, and ask how to split it."
          }
        </p>
      }
    </div>
  } else {
    <div class="placard">
      <p class="eyebrow">"Deliver load {load.number}"</p>
      <h2 class="big-name">"Split it"</h2>
      if load.is_yours {
        <p>"Enter the net weight below, and read the pounds for each name to the scale house."</p>
      } else {
        <p>"Give the boss the net weight, and ask for the pounds for each name."</p>
      }
    </div>
  }
}
