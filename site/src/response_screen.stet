// Where a member rates features and spends their points.
import calls { Edit }
import codec
import drafts
import editing { Draft }
import form_state
import notices
import router
import sha256
import widgets/dialog
import widgets/relative_time { RelativeTime }
import widgets/toasts
import ../../share/press { new_press }
import ../../share/scale { budget }
import ../../src/features { Feature }
import ../../src/responses { MyResponse }
import ../../src/sheet { Sheet }
import ./layout { Shell }
import ./repair_news { is_fixed_since_rated }
import ./response_fields { LineFields, Purse, has_refused_points, typed_points, zero_if_blank }
import ./round_notices { earlier_round }

view ResponseScreen() at "/respond" in Shell {
  live mine = await Server.responses.mine()
  live listed = await Server.features.list()
  live earlier = earlier_round(@mine)
  var withdrawals = 0

  // Unsaved typing goes too, both from the form and from the device.
  fn blank_form() {
    for kept in drafts.all.filter(it => it.path == "/respond") { drafts.discard(kept) }
    @withdrawals += 1
  }

  <title>"Your response"</title>
  <header>
    <hgroup>
      <h1>"Your response"</h1>
      <p>
        "Rate what you use. Then share out {budget} points, with the most on what matters most to you."
      </p>
    </hgroup>
    if @mine.saved_at is some(saved_at) {
      <SavedNote saved_at={saved_at} is_counted={@earlier is none} on.withdraw={blank_form()}/>
    }
  </header>
  if @earlier is some(round) {
    <p class="alert primary">
      "This is filled in from your response in Round {round}. It won't count in Round {@mine.open_round} until you save it."
    </p>
  }
  for line in @mine.retired {
    points = line.points.with_noun("point", "points")
    <p class="alert warning">
      if @earlier is not none and line.points > 0 {
        "{line.name} has been retired, so you can spend the {points} you gave it on something else."
      } else if @earlier is not none {
        "{line.name} has been retired, so saving will drop your rating of it."
      } else if line.points > 0 {
        "{line.name} has been retired. Your saved response still counts, but to save a new one you'll need to move the {points} you gave it."
      } else {
        "{line.name} has been retired. Your rating of it counts until you save a new response."
      }
    </p>
  }
  if @mine.sheet.lines.is_empty() {
    <p class="empty">"There's nothing to rate yet. The manager lists the features first."</p>
  } else {
    <ResponseForm key={@withdrawals} mine={@mine} listed={@listed}/>
  }
}

view SavedNote(saved_at: Moment, is_counted: Bool, on.withdraw) {
  live decision = calls.deciding_on(saved_at)

  action withdraw() {
    skip if running

    detail = "Your ratings and points will be erased, and won't count in this round. Closed rounds keep their totals."
    if await dialog.confirm(
      "Withdraw your response?",
      detail,
      accept: "Withdraw it",
      is_destructive: true,
    ) {
      await Server.responses.withdraw(@decision.seen)
      await on.withdraw()
    }
  }

  <div class="row">
    <span class="status" class.success={is_counted}>
      <span>"Saved " <RelativeTime at={saved_at} is_past={true}/></span>
    </span>
    <button class="ghost small" on.click={withdraw()}>"Withdraw"</button>
  </div>
}

fn show_whether_counted(mine: MyResponse) {
  if mine.saved_round == mine.open_round {
    toasts.show("Thank you. Your response is counted.", kind: :success)
  } else if mine.saved_round is some(round) {
    toasts.show(
      "That was saved in Round {round}, which has since closed.",
      kind: :warning,
      duration: 15s,
    )
  } else {
    toasts.show("That was saved, but has since been withdrawn.", kind: :warning, duration: 15s)
  }
}

// This changes whenever the list of features or the member's saved answers do.
fn version_of(mine: MyResponse) -> Text {
  lines = (mine.sheet.lines + mine.retired).map(
    it => Text("{it.feature_id} {it.rating else 0} {it.points} {it.name}")
  )
  codec.hex(sha256.sha256("{mine.sheet.lines.size}\n{lines.join("\n")}"))
}

// No one version fits entries that were there as it changed, even if it then changes back.
const several_versions = "several"

view ResponseForm(mine: MyResponse, listed: List<Feature>) {
  var draft = Draft.of(mine.sheet)

  // The round that the member takes to be open. It moves on only as a Save tells them of a new one.
  var known_round = mine.open_round
  var is_new_round = false
  var has_changed = false

  live version = version_of(mine)
  live is_edited = form_state.is_dirty("response")
  live needs_change_notice = @has_changed
    and not notices.all.any(it => it.kind is :changed_elsewhere or it.code == "changed_elsewhere")

  live left = budget - @draft.lines.sum(typed_points)
  live gone = @draft.lines
    .map(line => Text(line.feature_id.text()))
    .filter(id => not mine.sheet.lines.any(line => line.feature_id == id))

  // Shows what's different in `latest`, which the member then knows of.
  fn tell_of_changes(meant: Int, latest: MyResponse) {
    @is_new_round = latest.open_round > meant
    if @is_new_round { @known_round = latest.open_round }

    noted = Text(@draft.typed_over.text())
    @has_changed = noted != "" and noted != version_of(latest)
    if @has_changed { @draft.typed_over.set(version_of(latest)) }
  }

  // Stet stops a Save for a change that the open form has seen, but forgets that at a reload.
  task note_version {
    restart on @draft, @is_edited, @version

    noted = Text(@draft.typed_over.text())
    if @draft.lines.value() == mine.sheet.lines {
      @draft.typed_over.set("")
    } else if @is_edited and noted != @version {
      @draft.typed_over.set(if noted == "" { @version } else { several_versions })
    }
  }

  // A draft keeps a row that's been edited, but one whose feature has gone could never be saved.
  task drop_gone_lines {
    restart on @gone

    for id in copy @gone {
      at = @draft.lines.find_where(line => line.feature_id.text() == id) else continue
      dropped = @draft.lines.remove(at)
      toasts.show(
        "{dropped.name.text()} was taken off the list. Any points on it are yours to spend again.",
        kind: :warning,
        duration: 15s,
      )
    }
  }

  fn save(round: Int, change: Edit<Sheet>) {
    if @has_changed { return }
    await Server.responses.save(round, change, _press: new_press()) catch refusal {
      // The page may not have heard of the new round, or of the change, until now.
      if refusal.code is some("new_round" | "changed_elsewhere") {
        tell_of_changes(round, await Server.responses.mine())
      }

      if refusal.code == "new_round" { return }
      fail refusal
    }

    // The reply may have come late, so this goes by how things stand now.
    show_whether_counted(await Server.responses.mine())
    router.push("/")
  }

  <form
    id="response"
    class="response"
    edits={edit @draft}
    key={1}
    on.submit={
      for edit line in @draft.lines { zero_if_blank(edit line) }

      // This comes first, so that one stop serves if Stet also stops the form as it's read.
      meant = @known_round
      tell_of_changes(meant, mine)
      await save(meant, form)
    }
  >
    <drafts.Autosave name="response"/>
    <ul class="lines">
      for i, line in @draft.lines {
        feature = listed.first_where(it => it.id == line.feature_id.text())
        <LineFields line={edit @draft.lines[i]} left={@left}>
          if feature is some(found) {
            <small class="muted">{found.wording.description}</small>
            if is_fixed_since_rated(found, mine) {
              <span class="badge success">"Fixed since you rated it"</span>
            }
          }
        </LineFields>
      }
    </ul>
    <p class="muted">
      "Saving replaces your earlier response. Other people, including the manager, are only shown the totals. The totals change as soon as you save, so someone watching them could work out what you said."
    </p>
    if @is_new_round or @needs_change_notice {
      <div class="stops stack">
        if @is_new_round {
          <p class="alert warning" role="alert">
            "That wasn't saved, because Round {@known_round} has started. Your entries are still here. Save again to count them in it."
          </p>
        }
        if @needs_change_notice {
          <p class="alert warning" role="alert">
            "That wasn't saved, because the features or your saved response have changed since you filled this in. Check it, and save again."
          </p>
        }
      </div>
    }
    <div class="save-bar">
      <Purse left={@left} has_refused_entry={@draft.lines.any(has_refused_points)}/>
      <button class="primary" disabled={@left != 0}>"Save response"</button>
    </div>
  </form>
}
