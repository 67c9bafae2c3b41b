// The three things that someone should take away from the results.
import icons { Icon }
import ../../src/results { Entry }
import ./figures { summary }

pub view Highlights(entries: List<Entry>) {
  live leaders = entries.filter(entry => entry.place == 1 and entry.tally.score > 0)
  live others = entries.filter(entry => not @leaders.has(entry))
  live loudest = @others
    .filter(entry => entry.verdict is :gripe and entry.tally.complaints > 0)
    .max_by(entry => entry.tally.complaints)
  live valued =
    @others.filter(entry => entry.verdict is :valued).max_by(entry => entry.tally.points)

  <dl class="highlights">
    <div class="leader">
      <dt><Icon name={icons.wrench}/>"Fix first"</dt>
      if @leaders.first() is some(leader) {
        <dd class="name">{@leaders.map(entry => Text(entry.feature.wording.name)).join(", ")}</dd>
        <dd>
          if @leaders.size > 1 {
            "Tied, with a score of {leader.tally.score} each"
          } else {
            {summary(leader.tally)}
          }
        </dd>
      } else {
        <dd class="name">"Nothing, for now"</dd>
        <dd>"No points are on a current feature that falls short"</dd>
      }
    </div>
    if @loudest is some(entry) {
      <div class="verdict-gripe">
        <dt><Icon name={icons.megaphone}/>"Loud, but minor"</dt>
        <dd class="name">{entry.feature.wording.name}</dd>
        <dd>
          "{entry.tally.complaints} rated it poor or awful, but it has only {entry.tally.points.with_noun("point", "points")}"
        </dd>
      </div>
    }
    if @valued is some(entry) {
      <div class="verdict-valued">
        <dt><Icon name={icons.heart}/>"Keep it up"</dt>
        <dd class="name">{entry.feature.wording.name}</dd>
        <dd>{summary(entry.tally)}</dd>
      </div>
    }
  </dl>
}
