// Where a manager names the club, and says who may join.
import editing { Draft }
import widgets/toasts
import ../../share/press { new_press }
import ../../src/club
import ./layout { Field, Shell }

view SettingsScreen() at "/settings" in Shell {
  live saved = await Server.club.settings()
  var draft = Draft.of(@saved)

  <title>"Settings"</title>
  <h1>"Settings"</h1>
  <form
    class="card short-form"
    edits={edit @draft}
    key={1}
    on.submit={
      await Server.club.update(form, _press: new_press())
      toasts.show("The settings are saved.", kind: :success)
    }
  >
    <Field label="Club name" value={edit @draft.name} required/>
    <label>
      <input type="checkbox" role="switch" checked={edit @draft.anyone_may_join}/>
      "Anyone with the link can join"
    </label>
    <p class="muted">
      "While this is on, a stranger can respond, and so can a member's second email address. Turn it off to admit only the people that you invite."
    </p>
    <button class="primary">"Save"</button>
  </form>
}
