// Each owner's total, beside their fair share.
import ../../share/crops { Crop }
import ../../share/standing { Owner }
import ../../src/board { ListedLoad }
import ../../src/fields { Summary }
import ../../src/year_totals { YearTotal }
import ./grain { OwnerName }

pub view Standings(field: Summary, loads: List<ListedLoad>, year_totals: List<YearTotal>) {
  // Every bar has the same scale, which fits the longest.
  live scale = max(1, field.owners.map(it => max(bar_end(it), mark_at(it))).max() else 0)

  <div class="card stack standings">
    <h2>"Who has what"</h2>
    for position, owner in field.owners {
      <div class="standing {grain.color(position)}">
        <Heading owner={owner} position={position}/>
        <LoadBar owner={owner} loads={loads} scale={@scale}/>
        <Totals owner={owner} crop={field.crop}/>
        if year_totals.first_where(it => it.share_id == owner.id) is some(total) {
          <YearLine total={total} crop={field.crop}/>
        }
      </div>
    }
    <p class="legend muted" aria-hidden="true">
      <span><i class="block"></i>"Weighed load"</span>
      <span><i class="block estimate"></i>"On the road"</span>
      if field.owners.any(it => it.settled > 0) {
        <span><i class="block settled"></i>"Added by settling"</span>
      }
      <span>
        <i class="mark"></i>"Fair share so far"
        if field.owners.any(it => it.settled < 0) { ", plus any pounds taken off by settling" }
      </span>
    </p>
  </div>
}

view Heading(owner: Owner, position: Size) {
  live gap = owner.gap()

  <div class="row">
    <h3>
      <OwnerName owner={owner} position={position}/>" "<span class="muted">{owner.share}</span>
    </h3>
    if owner.is_you { <span class="badge primary">"You"</span> }
    <span class="balance end number" class.muted={@gap >= 0}>{grain.balance(@gap)}</span>
  </div>
}

// Pounds that settling took off can be more than an owner has hauled, and a bar can't be shorter
// than nothing. So those move the mark along instead.
fn bar_end(owner: Owner) -> Int {
  claim result - mark_at(owner) == owner.stake.pounds - owner.fair_share

  owner.stake.pounds - min(owner.settled, 0)
}

fn mark_at(owner: Owner) -> Int { owner.fair_share - min(owner.settled, 0) }

// Draws a block for each of an owner's loads, one for what settling added, and their mark.
view LoadBar(owner: Owner, loads: List<ListedLoad>, scale: Int) {
  <div class="bar" class.crowded={loads.size > 80} aria-hidden="true">
    for load in loads if load.status is not :canceled {
      portion = load.portions.first_where(it => it.share_id == owner.id) else continue
      <i
        class="block"
        class.estimate={load.status is :on_road}
        style.width="{percent(portion.pounds, scale)}%"
      ></i>
    }
    if owner.settled > 0 {
      <i class="block settled" style.width="{percent(owner.settled, scale)}%"></i>
    }
    <i class="mark" style.inset-inline-start="{percent(mark_at(owner), scale)}%"></i>
  </div>
}

fn percent(pounds: Int, scale: Int) -> F64 { F64(pounds) * 100.0 / F64(scale) }

view Totals(owner: Owner, crop: Crop) {
  live on_road = owner.stake.pounds - owner.settled - owner.weighed

  <p class="totals number">
    <strong>{grain.pounds(owner.weighed)}</strong>
    <span class="muted">
      " · {grain.bushels(owner.weighed, crop)}"
      if @on_road > 0 { " · about {grain.pounds(@on_road)} more on the road" }
      if owner.settled > 0 { " · {grain.pounds(owner.settled)} added by settling" }
      if owner.settled < 0 { " · {grain.pounds(-owner.settled)} taken off by settling" }
    </span>
  </p>
}

view YearLine(total: YearTotal, crop: Crop) {
  <p class="year-total muted">
    "{total.year} {crop.label.lower_ascii()}, {total.field_count.with_noun("field")}: "
    <span class="number">"{grain.pounds(total.pounds)} · {grain.bushels(total.pounds, crop)}"</span>
  </p>
}
