// How one feature has done in each round.
import fields
import extra/data_table
import ../../src/results { RoundFigures }
import ./figures { average_text }
import ./per_response { per_response_text }

data Row { round: Int, responses: Int, place: Text, score: Int, per_response: Text, average: Text }

Row is fields.Fields

fn row_for(it: RoundFigures) -> Row {
  Row {
    round: it.round,
    responses: it.response_count,
    place: if it.place is some(place) { "{place}" } else { "Retired" },
    score: it.score,
    per_response: per_response_text(it.score, it.response_count),
    average: average_text(it.rating_total, it.raters) else panic("each row has ratings"),
  }
}

pub view History(feature_id: Str, history: List<RoundFigures>, open_round: Int) {
  live rows = history.map(row_for)
  live columns = [
    data_table.column("round", "Round", has_data: false),
    data_table.column("responses", "Responses", sortable: false),
    data_table.column("place", "Place", sortable: false, numeric: true),
    data_table.column("score", "Score", sortable: false),
    data_table.column("per_response", "Per response", sortable: false, numeric: true),
    data_table.column("average", "Average rating", sortable: false, numeric: true),
  ]
  live table = data_table.table(@rows, row => "{row.round}", @columns)

  if history.is_empty() { return }
  <section class="history">
    <h2>"History"</h2>
    <data_table.Table table={@table} label="History by round">
      view cell(row, field) {
        if field != "round" {
          "{@table.cell_text(row, field)}"
        } else if row.round == open_round {
          "Round {row.round} (open)"
        } else {
          <a href="/rounds/{row.round}/{feature_id}">"Round {row.round}"</a>
        }
      }
    </data_table.Table>
    if history.size > data_table.Query {}.page_size { <data_table.Footer table={@table}/> }
  </section>
}
