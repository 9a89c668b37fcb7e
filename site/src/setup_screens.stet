// The screens on which a boss enters a field, and edits one.
import calls
import editing { Draft }
import router
import widgets/dialog
import ../../src/field_setup { Details }
import ./field_inputs { FieldInputs }
import ./layout { Shell }

// A crew often cuts several fields under one lease, so a new field can start `like` another.
view NewFieldScreen(like: Text? = none) at "/fields/new" in Shell {
  live model = await Server.field_setup.model(like)
  var draft = Draft<Details>.blank().preset((edit new) => suggest_terms(edit new, @model))

  <title>"Add a field"</title>
  <h1>"Add a field"</h1>
  <form
    edits={edit @draft}
    key={like else ""}
    on.submit={
      id = await Server.field_setup.add(form)
      router.push("/fields/{id}")
    }
  >
    <FieldInputs draft={edit @draft}/>
    <footer>
      <button type="button" on.click={router.push("/")}>"Cancel"</button>
      <button class="primary">"Save field"</button>
    </footer>
  </form>
}

fn suggest_terms(edit new: Draft<Details>, model: Details?) {
  new.crop.set(model?.crop else :wheat)
  new.usual_load.set(model?.usual_load else 52_000)
  if model is some(other) { return new.owners.set(other.owners) }

  // The usual lease gives the tenant two thirds.
  for id, share in ["2/3", "1/3"] {
    edit owner = new.owners.add()
    owner.id.set(id)
    owner.share.set(share)
  }
}

view EditFieldScreen(id: Text) at "/fields/{id}/edit" in Shell {
  live saved = await Server.field_setup.details(id)
  live decision = calls.deciding_on(@saved)
  var draft = Draft.of(@saved)

  <title>"Edit {@saved.name}"</title>
  <header>
    <hgroup>
      <h1>"Edit {@saved.name}"</h1>
      <p>"A change to the shares also covers the loads that are already hauled."</p>
    </hgroup>
    <button
      class="ghost"
      on.click={
        if await dialog.confirm("Delete {@saved.name}?", accept: "Delete", is_destructive: true) {
          await Server.field_setup.delete(id, @decision.seen)
          router.push("/")
        }
      }
    >
      "Delete field"
    </button>
  </header>
  <form
    edits={edit @draft}
    key={id}
    on.submit={
      await Server.field_setup.update(id, form)
      router.push("/fields/{id}")
    }
  >
    <FieldInputs draft={edit @draft}/>
    <footer>
      <button type="button" on.click={router.push("/fields/{id}")}>"Cancel"</button>
      <button class="primary">"Save field"</button>
    </footer>
  </form>
}
