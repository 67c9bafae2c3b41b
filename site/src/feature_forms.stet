// The forms that add a feature and edit one.
import editing { Draft }
import icons { Icon }
import widgets/dialog
import ../../share/press { new_press }
import ../../src/features { ManagedFeature, Wording }
import ./layout { Field }

pub view NewFeatureForm() {
  <form
    on.submit={
      _ = await Server.features.add(form, _press: new_press())
      form.reset()
    }
  >
    <Field label="Name" name="name" required autocomplete="off"/>
    <Field label="What it covers (optional)" name="description" autocomplete="off"/>
    <button class="primary">"Add feature"</button>
  </form>
}

const common_features: List<Wording> = [
  Wording { name: "Showers", description: "Heat, pressure and cleanliness" },
  Wording { name: "Opening hours", description: "Early mornings, late nights and weekends" },
  Wording { name: "Parking", description: "Finding a space, and what it costs" },
  Wording { name: "Equipment", description: "Enough of it, and in good repair" },
  Wording { name: "Classes", description: "The timetable and the teaching" },
  Wording { name: "Changing rooms", description: "Space, lockers and cleanliness" },
  Wording { name: "Front desk", description: "Help and welcome" },
  Wording { name: "Music", description: "What's played, and how loud" },
]

pub view Suggestions(taken: List<Text>) {
  live offered =
    common_features.filter(it => not taken.any(name => name.equals_no_case_ascii(it.name)))

  if @offered.is_empty() { return }
  <p class="muted">"Or pick a common one:"</p>
  <div class="row">
    for wording in @offered key wording.name {
      <button
        class="small"
        aria-label="Add {wording.name}"
        on.click={_ = await Server.features.add(wording, _press: new_press())}
      >
        <Icon name={icons.plus}/>{wording.name}
      </button>
    }
  </div>
}

pub view FeatureEditor(listed: ManagedFeature, on.close) {
  var draft = Draft.of(listed.feature.wording)

  // If the first rating comes while a new name is being typed, the old one can still be put back.
  live is_name_fixed = listed.is_rated and @draft.name.text() == listed.feature.wording.name

  <dialog.Dialog aria-label="Edit feature" on.close={on.close()}>
    <form
      edits={edit @draft}
      key={listed.feature.id}
      on.submit={
        await Server.features.reword(listed.feature.id, form, _press: new_press())
        on.close()
      }
    >
      <h2>"Edit feature"</h2>
      <Field label="Feature name" value={edit @draft.name} required readonly={@is_name_fixed}/>
      if listed.is_rated {
        <p class="muted">"Members have rated this, so its name is fixed."</p>
      }
      <Field label="What it covers" value={edit @draft.description}/>
      <footer>
        <button type="button" on.click={on.close()}>"Cancel"</button>
        <button class="primary">"Save"</button>
      </footer>
    </form>
  </dialog.Dialog>
}
