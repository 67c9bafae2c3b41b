// Where a member rates features and spends their points.
import calls { Edit }
import drafts
import editing { Draft }
import form_state
import router
import widgets/dialog
import widgets/relative_time { RelativeTime }
import widgets/toasts
import ../../share/press { new_press }
import ../../share/scale { budget }
import ../../src/features { Feature }
import ../../src/responses { MyResponse }
import ../../src/sheet { Sheet }
import ./layout { Shell }
import ./repair_news { is_fixed_since_rated }
import ./response_fields { LineFields, Purse, has_refused_points, typed_points, zero_if_blank }
import ./response_status { response_status }
import ./save_stop {
  SaveCheck, StopNotices, check_save, note_typed_over, read_without_saving, version_of,
}

view ResponseScreen() at "/respond" in Shell {
  live mine = await Server.responses.mine()
  live listed = await Server.features.list()
  live status = response_status(@mine)
  var withdrawals = 0

  // Unsaved typing goes too, both from the form and from the device.
  fn blank_form() {
    for kept in drafts.all.filter(it => it.path == "/respond") { drafts.discard(kept) }
    @withdrawals += 1
  }

  <title>"Your response"</title>
  <header>
    <hgroup>
      <h1>"Your response"</h1>
      <p>
        "Rate what you use. Then share out {budget} points, with the most on what matters most to you."
      </p>
    </hgroup>
    if @mine.saved_at is some(saved_at) {
      <SavedNote saved_at={saved_at} is_counted={@status is :counted} on.withdraw={blank_form()}/>
    }
  </header>
  if @status is :from_earlier(round) {
    <p class="alert primary">
      "This is filled in from your response in Round {round}. It won't count in Round {@mine.open_round} until you save it."
    </p>
  }
  for line in @mine.retired {
    points = line.points.with_noun("point", "points")
    <p class="alert warning">
      if @status is :from_earlier(_) and line.points > 0 {
        "{line.name} has been retired, so you can spend the {points} you gave it on something else."
      } else if @status is :from_earlier(_) {
        "{line.name} has been retired, so saving will drop your rating of it."
      } else if line.points > 0 {
        "{line.name} has been retired. Your saved response still counts, but to save a new one you'll need to move the {points} you gave it."
      } else {
        "{line.name} has been retired. Your rating of it counts until you save a new response."
      }
    </p>
  }
  if @mine.sheet.lines.is_empty() {
    <p class="empty">"There's nothing to rate yet. The manager lists the features first."</p>
  } else {
    <ResponseForm key={@withdrawals} mine={@mine} listed={@listed}/>
  }
}

view SavedNote(saved_at: Moment, is_counted: Bool, on.withdraw) {
  live decision = calls.deciding_on(saved_at)

  action withdraw() {
    skip if running

    detail = "Your ratings and points will be erased, and won't count in this round. Closed rounds keep their totals."
    if await dialog.confirm(
      "Withdraw your response?",
      detail,
      accept: "Withdraw it",
      is_destructive: true,
    ) {
      await Server.responses.withdraw(@decision.seen)
      await on.withdraw()
    }
  }

  <div class="row">
    <span class="status" class.success={is_counted}>
      <span>"Saved " <RelativeTime at={saved_at} is_past={true}/></span>
    </span>
    <button class="ghost small" on.click={withdraw()}>"Withdraw"</button>
  </div>
}

fn show_whether_counted(mine: MyResponse) {
  match response_status(mine) {
    :counted => toasts.show("Thank you. Your response is counted.", kind: :success)
    :from_earlier(round) => toasts.show(
      "That was saved in Round {round}, which has since closed.",
      kind: :warning,
      duration: 15s,
    )
    :no_response =>
      toasts.show("That was saved, but has since been withdrawn.", kind: :warning, duration: 15s)
  }
}

// save_stop.stet says when a Save is stopped.
view ResponseForm(mine: MyResponse, listed: List<Feature>) {
  var draft = Draft.of(mine.sheet)
  var check = SaveCheck { round: mine.open_round }

  live left = budget - @draft.lines.sum(typed_points)
  live version = version_of(mine)
  live is_edited = form_state.is_dirty("response")

  task follow_typing {
    restart on @draft, @is_edited, @version

    note_typed_over(edit @draft, @is_edited, mine.sheet, @version)
  }

  fn save(round: Int, change: Edit<Sheet>) {
    await Server.responses.save(round, change, _press: new_press()) catch refusal {
      // The page may not have heard of the new round, or of the change, until now.
      if refusal.code is some("new_round" | "changed_elsewhere") {
        latest = await Server.responses.mine()
        @check = check_save(edit @draft, round, latest)
      }

      if refusal.code == "new_round" { return }  // StopNotices says so.
      fail refusal
    }

    // The reply may have come late, so this goes by how things stand now.
    show_whether_counted(await Server.responses.mine())
    router.push("/")
  }

  <form
    id="response"
    class="response"
    edits={edit @draft}
    key={1}
    on.submit={
      for edit line in @draft.lines { zero_if_blank(edit line) }

      // This comes first, since Stet may end the handler as `form` is read.
      round = @check.round
      @check = check_save(edit @draft, round, mine)
      if @check.has_changed { read_without_saving(form) } else { await save(round, form) }
    }
  >
    <drafts.Autosave name="response"/>
    <DropGoneLines draft={edit @draft} mine={mine}/>

    // These stay here, since in a view of their own each entry would draw every row again.
    <ul class="lines">
      for i, line in @draft.lines {
        feature = listed.first_where(it => it.id == line.feature_id.text())
        <LineFields line={edit @draft.lines[i]} left={@left}>
          if feature is some(found) {
            <small class="muted">{found.wording.description}</small>
            if is_fixed_since_rated(found, mine) {
              <span class="badge success">"Fixed since you rated it"</span>
            }
          }
        </LineFields>
      }
    </ul>
    <p class="muted">
      "Saving replaces your earlier response. Other people, including the manager, are only shown the totals. The totals change as soon as you save, so someone watching them could work out what you said."
    </p>
    <StopNotices class="stops stack" check={@check}/>
    <div class="save-bar">
      <Purse left={@left} has_refused_entry={@draft.lines.any(has_refused_points)}/>
      <button class="primary" disabled={@left != 0}>"Save response"</button>
    </div>
  </form>
}

// A draft keeps a row that's been edited, but one whose feature has gone could never be saved. So
// this takes it out, and draws nothing.
view DropGoneLines(edit draft: Draft<Sheet>, mine: MyResponse) {
  live gone = @draft.lines
    .map(line => Text(line.feature_id.text()))
    .filter(id => not mine.sheet.lines.any(line => line.feature_id == id))

  task drop {
    restart on @gone

    for id in copy @gone {
      at = @draft.lines.find_where(line => line.feature_id.text() == id) else continue
      dropped = @draft.lines.remove(at)
      toasts.show(
        "{dropped.name.text()} was taken off the list. Any points on it are yours to spend again.",
        kind: :warning,
        duration: 15s,
      )
    }
  }
}
