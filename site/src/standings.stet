// Each owner's total, beside their fair share.
import ../../share/crops { Crop }
import ../../src/board { ListedLoad }
import ../../src/fields { Owner, Summary }
import ./grain { OwnerName }

pub view Standings(field: Summary, loads: List<ListedLoad>) {
  // Every bar has the same scale, which fits the longest.
  live scale = max(1, field.owners.map(it => max(it.stake.pounds, it.fair_share)).max() else 0)

  <div class="card stack standings">
    <h2>"Who has what"</h2>
    for position, owner in field.owners {
      <div class="standing owner-{position % 6}">
        <Heading owner={owner} position={position}/>
        <LoadBar owner={owner} loads={loads} scale={@scale}/>
        <Totals owner={owner} crop={field.crop}/>
      </div>
    }
    <p class="legend muted" aria-hidden="true">
      <span><i class="block"></i>"Weighed load"</span>
      <span><i class="block estimate"></i>"On the road"</span>
      <span><i class="mark"></i>"Fair share so far"</span>
    </p>
  </div>
}

view Heading(owner: Owner, position: Int) {
  live over = owner.stake.pounds - owner.fair_share

  <div class="row">
    <h3>
      <OwnerName owner={owner} position={position}/>" "<span class="muted">{owner.share}</span>
    </h3>
    if owner.is_you { <span class="badge primary">"You"</span> }
    <span class="balance end number" class.muted={@over >= 0}>{grain.balance(@over)}</span>
  </div>
}

// Draws a block for each of an owner's loads, and a mark at their fair share.
view LoadBar(owner: Owner, loads: List<ListedLoad>, scale: Int) {
  <div class="bar" class.crowded={loads.size > 80} aria-hidden="true">
    for load in loads if load.status is not :canceled {
      portion = load.portions.first_where(it => it.share_id == owner.id) else continue
      <i
        class="block"
        class.estimate={load.status is :on_road}
        style.width="{percent(portion.pounds, scale)}%"
      ></i>
    }
    <i class="mark" style.inset-inline-start="{percent(owner.fair_share, scale)}%"></i>
  </div>
}

fn percent(pounds: Int, scale: Int) -> F64 { F64(pounds) * 100.0 / F64(scale) }

view Totals(owner: Owner, crop: Crop) {
  live on_road = owner.stake.pounds - owner.settled - owner.weighed

  <p class="totals number">
    <strong>{grain.pounds(owner.weighed)}</strong>
    <span class="muted">
      " · {grain.bushels(owner.weighed, crop)}"
      if @on_road > 0 { " · about {grain.pounds(@on_road)} more on the road" }
    </span>
  </p>
}
