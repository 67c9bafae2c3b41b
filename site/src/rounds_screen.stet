// The closed rounds, and where a manager starts a new one.
import icons { Icon }
import locale
import widgets/dialog
import widgets/toasts
import ../../src/account
import ../../src/rounds
import ./layout { Shell }

view RoundsScreen() at "/rounds" in Shell {
  live listed = await Server.rounds.list()
  live me = await Server.account.me()

  // `closing` stays the round that they were asked about, even if another has opened since.
  action start_next(closing: Int) {
    skip if running

    detail: Text = "Round {closing} will close and keep its results, and Round {closing + 1} will open with no responses. This can't be undone."
    if await dialog.confirm(
      "Start a new round?",
      detail,
      accept: "Start Round {closing + 1}",
      is_destructive: true,
    ) {
      await Server.rounds.start_next(closing)
      toasts.show("Round {closing + 1} has started.", kind: :success)
    }
  }

  <title>"Rounds"</title>
  <header>
    <hgroup>
      <h1>"Rounds"</h1>
      <p><a href="/">"Round {@listed.open}"</a> " is open. Each round asks everyone afresh."</p>
    </hgroup>
    if @me.is_manager {
      <button class="primary" on.click={start_next(@listed.open)}>"Start a new round"</button>
    }
  </header>
  if @listed.closed.is_empty() {
    <div class="empty"><Icon name={icons.history}/><p>"No round has closed yet."</p></div>
  } else {
    <ul class="list rounds">
      for it in @listed.closed {
        <li>
          <div>
            <a href="/rounds/{it.round}">"Round {it.round}"</a>
            <small>"Closed on {locale.moment_date(it.closed_at)}"</small>
          </div>
          <span>{it.response_count.with_noun("response", "responses")}</span>
        </li>
      }
    </ul>
  }
}
