// One feature's figures, with the sum that gives its score, for the open round or a closed one.
// `closed_round` is none for the open one.
import fields
import icons { Icon }
import extra/data_table
import ../../share/scale { rating_word, top_mark }
import ../../src/results { Detail }
import ../../src/sheet { Line }
import ../../src/tally { Band }
import ./figures { Bar, VerdictBadge, average_text }
import ./repair_news { RepairNews }

pub view FeatureFigures(
  detail: Detail,
  closed_round: Int? = none,
  own_line: Line? = none,
  may_post_news: Bool = false,
) {
  <header>
    <hgroup>
      <h1>{detail.feature.wording.name}</h1>
      <p class="row">
        if detail.verdict is some(verdict) {
          <VerdictBadge verdict={verdict}/>
        } else {
          <span class="badge">"Retired"</span>
        }
        {detail.feature.wording.description}
      </p>
    </hgroup>
    if closed_round is some(round) {
      <a class="button" href="/rounds/{round}"><Icon name={icons.arrow_left}/>"Round {round}"</a>
    } else {
      <a class="button" href="/"><Icon name={icons.arrow_left}/>"Repair list"</a>
    }
  </header>
  <dl class="stats">
    <div>
      <dt>"Place"</dt>
      <dd>
        if detail.place is some(place) { "{place}" } else { "–" }
      </dd>
    </div>
    <div><dt>"Score"</dt><dd>{detail.tally.score.with_commas()}</dd></div>
    <div><dt>"Points given"</dt><dd>{detail.tally.points.with_commas()}</dd></div>
    <div>
      <dt>"Average rating"</dt>
      <dd>{average_text(detail.tally.rating_total, detail.tally.raters) else "–"}</dd>
    </div>
  </dl>
  <div class="columns">
    <section class="wide">
      <hgroup>
        <h2>"How the score adds up"</h2>
        <p>"The points behind each rating, times how far it falls short of {top_mark}."</p>
      </hgroup>
      <Breakdown bands={detail.tally.bands}/>
      if own_line is some(own) and own.rating is some(rating) {
        shortfall = top_mark - rating
        <p class="muted">
          "You rated it {rating}, which is {shortfall} short, and gave it {own.points.with_noun("point", "points")}. That adds {own.points * shortfall}."
        </p>
      }
    </section>
    <RepairNews feature={detail.feature} is_manager={may_post_news}/>
  </div>
}

data Row { band: Band, shortfall: Int }

Row is fields.Fields

view Breakdown(bands: List<Band>) {
  live rows = bands.map(band => Row { band, shortfall: top_mark - band.rating })
  live most = bands.map(band => band.members).max() else 0
  live columns = [
    data_table.column("rating", "Rating", has_data: false),
    data_table.column("band.members", "Members", sortable: false),
    data_table.column("band.points", "Points", sortable: false),
    data_table.column("shortfall", "× Short", sortable: false),
    data_table.column("band.score", "= Score", sortable: false),
  ]
  live table = data_table.table(@rows, row => "{row.band.rating}", @columns)

  <data_table.Table table={@table} label="Score by rating" cards={false}>
    view cell(row, field) {
      if field == "rating" {
        <div class="rating-{row.band.rating}">
          "{row.band.rating} {rating_word(row.band.rating)}"
          <Bar value={row.band.members} most={@most}/>
        </div>
      } else {
        "{@table.cell_text(row, field)}"
      }
    }
  </data_table.Table>
}
