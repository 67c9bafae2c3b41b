// Where a manager lists what members are asked about.
import calls
import icons { Icon }
import extra/sortable { Sortable }
import widgets/dialog
import ../../share/press { new_press }
import ../../src/features { Feature, ManagedFeature }
import ./feature_forms { FeatureEditor, NewFeatureForm, Suggestions }
import ./layout { Shell }

view ManageFeaturesScreen() at "/features" in Shell {
  live listed = await Server.features.manage()

  // A row stays where it was dropped while the move is being saved.
  live ordered =
    with_moves(@listed, Server.features.move.pending.map(it => (it.args.id, it.args.before)))

  <title>"Features"</title>
  <hgroup>
    <h1>"Features"</h1>
    <p>
      "What members are asked to rate. Once one has a rating, it can be retired but not renamed or deleted."
    </p>
  </hgroup>
  <div class="columns">
    <section class="wide">
      <h2>"In the order that members see them"</h2>
      if @listed.is_empty() {
        <p class="empty">"There are none yet. Add your own, or pick some common ones."</p>
      }
      <Sortable
        items={@ordered}
        id={it => it.feature.id}
        name={it => it.feature.wording.name}
        label="Features"
        by_handle_only
        on.move={Server.features.move(value.id, value.before)}
      >
        view row(it) { <FeatureRow listed={it}/> }
      </Sortable>
    </section>
    <section>
      <h2>"Add a feature"</h2>
      <NewFeatureForm/>
      <Suggestions taken={@listed.map(it => Text(it.feature.wording.name))}/>
    </section>
  </div>
}

fn with_moves(take rows: List<ManagedFeature>, moves: [(Text, Text?)]) -> List<ManagedFeature> {
  for (id, before) in moves {
    from = rows.find_where(it => it.feature.id == id) else continue
    moved = rows.remove(from)
    rows.insert(rows.find_where(it => before == it.feature.id) else rows.size, moved)
  }

  rows
}

view FeatureRow(listed: ManagedFeature) {
  live feature = listed.feature
  live name = @feature.wording.name
  live decision = calls.deciding_on(@feature)
  var is_editing = false

  action retire() {
    skip if running

    detail = "Members will no longer be asked about it. Their responses stay as they are, and its score stays on show."
    if await dialog.confirm("Retire {@name}?", detail, accept: "Retire it") {
      await Server.features.set_retired(@decision.seen, true, _press: new_press())
    }
  }

  action delete() {
    skip if running

    if await dialog.confirm("Delete {@name}?", accept: "Delete it", is_destructive: true) {
      await Server.features.delete(@decision.seen)
    }
  }

  <div class="feature">
    <div class="wording">
      <strong class="feature-name" class.muted={@feature.is_retired}>{@name}</strong>
      <small class="muted">{@feature.wording.description}</small>
    </div>
    if @feature.is_retired {
      <span class="badge">"Retired"</span>
      <button
        class="ghost small"
        aria-label="Bring back {@name}"
        on.click={await Server.features.set_retired(@decision.seen, false, _press: new_press())}
      >
        "Bring back"
      </button>
    } else if listed.is_rated {
      <button class="ghost small" aria-label="Retire {@name}" on.click={retire()}>"Retire"</button>
    }
    if not listed.is_rated {
      <button class="ghost small" aria-label="Delete {@name}" on.click={delete()}>"Delete"</button>
    }
    <button class="ghost icon small" aria-label="Edit {@name}" on.click={@is_editing = true}>
      <Icon name={icons.pencil}/>
    </button>
    if @is_editing {
      <FeatureEditor listed={listed} on.close={@is_editing = false}/>
    }
  </div>
}
