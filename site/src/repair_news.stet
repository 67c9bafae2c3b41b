// What the manager is doing about a feature.
import editing { Draft }
import widgets/dialog
import widgets/relative_time { RelativeTime }
import ../../share/press { new_press }
import ../../src/features { Feature, Stage }
import ../../src/responses { MyResponse }

table stage_label(stage: Stage) -> Str {
  :no_plans  => "No plans yet"
  :planned   => "Planned"
  :under_way => "Under way"
  :fixed     => "Fixed"
}

pub view StageStatus(stage: Stage) {
  <span
    class="status stage"
    class.primary={stage is :planned}
    class.warning={stage is :under_way}
    class.success={stage is :fixed}
  >
    {stage_label(stage)}
  </span>
}

// Whether the member's saved rating of a feature is from before it was fixed.
pub fn is_fixed_since_rated(feature: Feature, mine: MyResponse) -> Bool {
  saved_at = mine.saved_at else return false
  feature.news.stage is :fixed
    and feature.stage_since > saved_at
    and mine.sheet.lines.any(line => line.feature_id == feature.id and line.rating is not none)
}

// Only members can move the list, so after a repair they're asked to look again.
pub view RateAgainNotice(listed: List<Feature>, mine: MyResponse) {
  live names = listed.filter(it => is_fixed_since_rated(it, mine)).map(it => Text(it.wording.name))

  if not @names.is_empty() {
    <p class="alert success">
      <span>
        "Fixed since you responded: {@names.join(", ")}. "
        <a href="/respond">"Update your ratings"</a>
      </span>
    </p>
  }
}

pub view RepairNews(feature: Feature, is_manager: Bool) {
  var is_editing = false

  <section>
    <h2>"News from the manager"</h2>
    <p class="row">
      <StageStatus stage={feature.news.stage}/>
      if feature.news.stage is not :no_plans {
        <RelativeTime class="muted" at={feature.stage_since} is_past={true}/>
      }
    </p>
    if not feature.news.note.is_blank() { <p class="note">{feature.news.note}</p> }
    if is_manager {
      <div><button on.click={@is_editing = true}>"Post news"</button></div>
    }
    if @is_editing {
      <NewsEditor feature={feature} on.close={@is_editing = false}/>
    }
  </section>
}

view NewsEditor(feature: Feature, on.close) {
  var draft = Draft.of(feature.news)

  <dialog.Dialog aria-label="News" on.close={on.close()}>
    <form
      edits={edit @draft}
      key={feature.id}
      on.submit={
        await Server.features.post_news(feature.id, form, _press: new_press())
        on.close()
      }
    >
      <h2>"News of {feature.wording.name}"</h2>
      <label>
        "Repair"
        <select value={edit @draft.stage}>
          for stage in Stage.all { <option value={stage.name}>{stage_label(stage)}</option> }
        </select>
      </label>
      <label>"Note for members" <textarea value={edit @draft.note}></textarea></label>
      <p class="muted">
        "News doesn't change a score. Once it's fixed, those who rated it are asked to look again."
      </p>
      <footer>
        <button type="button" on.click={on.close()}>"Cancel"</button>
        <button class="primary">"Post"</button>
      </footer>
    </form>
  </dialog.Dialog>
}
