// A load that this person has on the road, with the name to give at the scale.
import icons { Icon }
import widgets/relative_time { RelativeTime }
import ../../src/board { ListedLoad }
import ../../src/fields { Summary }
import ./grain
import ./ticket_forms { CancelButton, WeighForm }

pub view OwnLoad(field: Summary, load: ListedLoad) {
  position = field.owners.find_where(it => it.id == load.portions.first()?.share_id) else return
  owner = field.owners[position]

  <div class="card stack own-load owner-{position % 6}">
    <div class="placard">
      <p class="eyebrow">"Deliver load {load.number} under"</p>
      <h2 class="big-name">{owner.name}</h2>
      if not owner.deliver_to.is_blank() {
        <p class="row"><Icon name={icons.map_pin}/>{owner.deliver_to}</p>
      }
    </div>
    <p class="muted">
      "Taken by {load.driver} " <RelativeTime at={load.taken_at} is_past={true}/>
      ". It counts as {grain.pounds(load.ticket.pounds)} until it's weighed."
    </p>
    <WeighForm field={field} load={load}/>
    <CancelButton field={field} load={load}/>
  </div>
}
