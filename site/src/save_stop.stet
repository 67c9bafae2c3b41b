// When a member's Save is stopped, and why. There are two reasons. Each stops one press, which
// tells them of it, so that they can look the form over and save again.
//
// - A round has started since they opened the form. The Save is still sent, for the round that they
//   meant, and the server refuses it.
// - The features or their saved answers have changed since they typed. The Save isn't sent. Stet
//   also stops it for a change that the open form has seen, but forgets that at a reload. So the
//   draft notes what its entries were typed over, and the note is restored with them.
import calls { Edit }
import codec
import editing { Draft }
import notices
import sha256
import ../../src/responses { MyResponse }
import ../../src/sheet { Sheet }

// What the latest Save found. `round` is the one that the member now takes to be open.
pub data SaveCheck { round: Int, is_new_round: Bool = false, has_changed: Bool = false }

// Checks a Save that's meant for `round`. The member is told what this finds, so the same change
// won't stop their next one.
pub fn check_save(edit draft: Draft<Sheet>, round: Int, latest: MyResponse) -> SaveCheck {
  version = version_of(latest)
  has_changed = typed_over(draft).differs_from(version)
  if has_changed { set_typed_over(edit draft, :one(version)) }
  SaveCheck {
    round: max(round, latest.open_round),
    is_new_round: latest.open_round > round,
    has_changed,
  }
}

// A Save that's stopped for a change still passes `form` to this. Stet makes its own stop as the
// form is read, and would otherwise stop the next press for the same change.
pub fn read_without_saving(_: Edit<Sheet>) {}

// Says why the latest Save was stopped, if it was.
pub view StopNotices(check: SaveCheck, ...div) {
  live stet_tells_of_change =
    notices.all.any(it => it.kind is :changed_elsewhere or it.code == "changed_elsewhere")
  live tells_of_change = check.has_changed and not @stet_tells_of_change

  if check.is_new_round or @tells_of_change {
    <div ...>
      if check.is_new_round {
        <p class="alert warning" role="alert">
          "That wasn't saved, because Round {check.round} has started. Your entries are still here. Save again to count them in it."
        </p>
      }
      if @tells_of_change {
        <p class="alert warning" role="alert">
          "That wasn't saved, because the features or your saved response have changed since you filled this in. Check it, and save again."
        </p>
      }
    </div>
  }
}

// ## What the entries were typed over

// It's `nothing` while there are no unsaved entries. No one version fits entries that were there as
// it changed, even if it then changes back, so they're typed over `several`.
type TypedOver = nothing | one(version: Text) | several

fn TypedOver.differs_from(self, version: Str) -> Bool {
  match self {
    :nothing => false
    :one(noted) => noted != version
    :several => true
  }
}

// Brings the draft's note up to date. `saved` is the sheet that the form now shows, at `version`.
pub fn note_typed_over(edit draft: Draft<Sheet>, is_edited: Bool, saved: Sheet, version: Str) {
  noted = typed_over(draft)
  if draft.lines.value() == saved.lines {
    set_typed_over(edit draft, :nothing)
  } else if is_edited and noted is :nothing {
    set_typed_over(edit draft, :one(version))
  } else if is_edited and noted.differs_from(version) {
    set_typed_over(edit draft, :several)
  }
}

// Drafts on members' devices hold these texts, so a change to them, or to `version_of`, would
// stop or let through the wrong Save after an upgrade.
fn typed_over(draft: Draft<Sheet>) -> TypedOver {
  match draft.typed_over.text() {
    "" => :nothing
    "several" => :several
    version => :one(version)
  }
}

fn set_typed_over(edit draft: Draft<Sheet>, noted: TypedOver) {
  draft.typed_over.set(match noted {
    :nothing => ""
    :several => "several"
    :one(version) => version
  })
}

// This changes whenever the list of features or the member's saved answers do.
pub fn version_of(mine: MyResponse) -> Text {
  lines = (mine.sheet.lines + mine.retired).map(
    it => Text("{it.feature_id} {it.rating else 0} {it.points} {it.name}")
  )
  codec.hex(sha256.sha256("{mine.sheet.lines.size}\n{lines.join("\n")}"))
}
