// Where a member rates features and spends their points.
import calls
import drafts
import editing { Draft }
import router
import widgets/dialog
import widgets/relative_time { RelativeTime }
import widgets/toasts
import ../../share/scale { budget }
import ../../src/features { Feature }
import ../../src/responses { MyResponse }
import ./layout { Shell }
import ./repair_news { is_fixed_since_rated }
import ./response_fields { LineFields, Purse, has_refused_points, typed_points }
import ./round_notices { earlier_round }

view ResponseScreen() at "/respond" in Shell {
  live mine = await Server.responses.mine()
  live listed = await Server.features.list()
  live earlier = earlier_round(@mine)
  var withdrawals = 0

  // Unsaved typing goes too, both from the form and from the device.
  fn blank_form() {
    for kept in drafts.all.filter(it => it.path == "/respond") { drafts.discard(kept) }
    @withdrawals += 1
  }

  <title>"Your response"</title>
  <header>
    <hgroup>
      <h1>"Your response"</h1>
      <p>
        "Rate what you use. Then share out {budget} points, with the most on what matters most to you."
      </p>
    </hgroup>
    if @mine.saved_at is some(saved_at) {
      <SavedNote saved_at={saved_at} is_counted={@earlier is none} on.withdraw={blank_form()}/>
    }
  </header>
  if @earlier is some(round) {
    <p class="alert primary">
      "This is filled in from your response in Round {round}. It won't count in Round {@mine.open_round} until you save it."
    </p>
  }
  for line in @mine.retired {
    points = line.points.with_noun("point", "points")
    <p class="alert warning">
      if @earlier is not none and line.points > 0 {
        "{line.name} has been retired, so you can spend the {points} you gave it on something else."
      } else if @earlier is not none {
        "{line.name} has been retired, so saving will drop your rating of it."
      } else if line.points > 0 {
        "{line.name} has been retired. Your saved response still counts, but to save a new one you'll need to move the {points} you gave it."
      } else {
        "{line.name} has been retired. Your rating of it counts until you save a new response."
      }
    </p>
  }
  if @mine.sheet.lines.is_empty() {
    <p class="empty">"There's nothing to rate yet. The manager lists the features first."</p>
  } else {
    <ResponseForm key={@withdrawals} mine={@mine} listed={@listed}/>
  }
}

view SavedNote(saved_at: Moment, is_counted: Bool, on.withdraw) {
  live decision = calls.deciding_on(saved_at)

  action withdraw() {
    skip if running

    detail = "Your ratings and points will be erased, and won't count in this round. Closed rounds keep their totals."
    if await dialog.confirm(
      "Withdraw your response?",
      detail,
      accept: "Withdraw it",
      is_destructive: true,
    ) {
      await Server.responses.withdraw(@decision.seen)
      await on.withdraw()
    }
  }

  <div class="row">
    <span class="status" class.success={is_counted}>
      <span>"Saved " <RelativeTime at={saved_at} is_past={true}/></span>
    </span>
    <button class="ghost small" on.click={withdraw()}>"Withdraw"</button>
  </div>
}

view ResponseForm(mine: MyResponse, listed: List<Feature>) {
  var draft = Draft.of(mine.sheet)

  // The round that the member takes to be open. It moves on only as a Save tells them of a new one.
  var known_round = mine.open_round
  var was_stopped = false

  live left = budget - @draft.lines.sum(typed_points)
  live gone = @draft.lines
    .map(line => Text(line.feature_id.text()))
    .filter(id => not mine.sheet.lines.any(line => line.feature_id == id))

  fn tell_if_new(meant: Int, open_round: Int) {
    @was_stopped = open_round > meant
    if @was_stopped { @known_round = open_round }
  }

  // A draft keeps a row that's been edited, but one whose feature has gone could never be saved.
  task drop_gone_lines {
    restart on @gone

    for id in copy @gone {
      at = @draft.lines.find_where(line => line.feature_id.text() == id) else continue
      dropped = @draft.lines.remove(at)
      toasts.show(
        "{dropped.name.text()} was taken off the list. Any points on it are yours to spend again.",
        kind: :warning,
        duration: 15s,
      )
    }
  }

  <form
    class="response"
    edits={edit @draft}
    key={1}
    on.submit={
      // This comes first, so that one stop serves if the form also stops for another change.
      meant = @known_round
      tell_if_new(meant, mine.open_round)
      await Server.responses.save(meant, form) catch refusal {
        // The page may not have heard of the new round yet.
        if refusal.code is some("new_round" | "changed_elsewhere") {
          tell_if_new(meant, (await Server.responses.mine()).open_round)
        }

        if refusal.code == "new_round" { return }
        fail refusal
      }

      toasts.show("Thank you. Your response is counted.", kind: :success)
      router.push("/")
    }
  >
    <drafts.Autosave name="response"/>
    <ul class="lines">
      for i, line in @draft.lines {
        feature = listed.first_where(it => it.id == line.feature_id.text())
        <LineFields line={edit @draft.lines[i]} left={@left}>
          if feature is some(found) {
            <small class="muted">{found.wording.description}</small>
            if is_fixed_since_rated(found, mine) {
              <span class="badge success">"Fixed since you rated it"</span>
            }
          }
        </LineFields>
      }
    </ul>
    <p class="muted">
      "Saving replaces your earlier response. Other people, including the manager, are only shown the totals. The totals change as soon as you save, so someone watching them could work out what you said."
    </p>
    if @was_stopped {
      <p class="alert warning new-round" role="alert">
        "That wasn't saved, because Round {@known_round} has started. Your entries are still here. Save again to count them in it."
      </p>
    }
    <div class="save-bar">
      <Purse left={@left} has_refused_entry={@draft.lines.any(has_refused_points)}/>
      <button class="primary" disabled={@left != 0}>"Save response"</button>
    </div>
  </form>
}
