// The inputs for a field and its owners.
import editing { Draft }
import icons { Icon }
import ../../share/crops { Crop }
import ../../share/fractions
import ../../src/field_setup { Details, OwnerDetails }
import ./layout { Input }

pub view FieldInputs(edit draft: Draft<Details>) {
  <div class="basics">
    <Input label="Field name" value={edit @draft.name} required/>
    <label>
      "Crop"
      <select value={edit @draft.crop}>
        for crop in Crop.all { <option value={crop.name}>{crop.label}</option> }
      </select>
    </label>
    <div>
      <Input label="Usual load (lb)" inputmode="numeric" value={edit @draft.usual_load} required/>
      <small class="muted">"What a driver's first truck counts as until it's weighed."</small>
    </div>
  </div>
  <hgroup>
    <h2>"Owners"</h2>
    <p>
      "Write each name as the elevator knows it. An owner can see this field by joining with the email that you enter."
    </p>
  </hgroup>
  for i, _owner in @draft.owners {
    <OwnerInputs
      number={i + 1}
      owner={edit @draft.owners[i]}
      on.remove={_ = @draft.owners.remove(i)}
    />
  }
  <div class="row">
    <button type="button" on.click={@draft.owners.add().id.set(Random.below(1 << 50))}>
      <Icon name={icons.plus}/>"Add an owner"
    </button>
    <ShareTotal typed={@draft.owners.map(owner => Text(owner.share.text()))}/>
  </div>
}

view OwnerInputs(number: Int, edit owner: Draft<OwnerDetails>, on.remove) {
  <div class="card owner-inputs">
    <Input label="Name" aria-label="Name of owner {number}" value={edit @owner.name} required/>
    <Input
      label="Share"
      aria-label="Share of owner {number}"
      placeholder="1/3 or 40%"
      value={edit @owner.share}
      required
    />
    <Input
      label="Email (optional)"
      aria-label="Email of owner {number}"
      type="email"
      value={edit @owner.email}
    />
    <Input
      label="Deliver to (optional)"
      aria-label="Deliver to, for owner {number}"
      placeholder="Elevator or bin"
      value={edit @owner.deliver_to}
    />
    <button
      type="button"
      class="ghost icon"
      aria-label="Remove owner {number}"
      on.click={on.remove()}
    >
      <Icon name={icons.x}/>
    </button>
  </div>
}

// Says whether the shares add up, while they're being typed.
view ShareTotal(typed: List<Text>) {
  if problem_with(typed) is some(problem) {
    <output class="status warning">{problem}</output>
  } else {
    <output class="status success">"These shares add up to the whole crop."</output>
  }
}

fn problem_with(typed: [Text]) -> Text? {
  // The page never approves of shares that leave an owner without one.
  claim if result is none {
    every text in typed { fractions.parse(text) is not none }
  }

  shares = typed.filter_map(text => fractions.parse(text))
  _ = fractions.to_parts(shares) catch misfit { return misfit.message() }
  if typed.any(text => fractions.parse(text) is none) {
    return "Each owner needs a share, such as 1/3 or 40%."
  }

  none
}
