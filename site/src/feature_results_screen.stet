// One feature's results in the open round, and its history.
import ../../src/account
import ../../src/responses
import ../../src/results
import ./feature_figures { FeatureFigures }
import ./history { History }
import ./layout { Shell }
import ./response_status { response_status }

view FeatureResultsScreen(id: Text) at "/results/{id}" in Shell {
  live found = await Server.results.one(id)
  live mine = await Server.responses.mine()
  live me = await Server.account.me()

  // A response from an earlier round adds nothing to these figures.
  live own_line = if response_status(@mine) is :counted {
    (@mine.sheet.lines + @mine.retired).first_where(line => line.feature_id == id)
  } else {
    none
  }

  <title>{@found.detail.feature.wording.name}</title>
  <FeatureFigures detail={@found.detail} own_line={@own_line} may_post_news={@me.is_manager}/>
  <History feature_id={id} history={@found.history} open_round={@mine.open_round}/>
}
