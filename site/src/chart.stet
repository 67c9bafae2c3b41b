// The chart of importance against satisfaction.
import ../../share/scale { liked_tenths, rating_word, ratings }
import ../../src/ranking { Verdict }
import ../../src/results { Entry }
import ./chart_layout { Area, Dot, Spot, dot_radius, place_dots, plot, ticks_up_to, x_of, y_of }
import ./figures { average_rating, summary, verdict_label }

fn spot_for(entry: Entry) -> Spot {
  rating = average_rating(entry.tally) else panic("only rated features are drawn")
  Spot { name: entry.feature.wording.name, rating, points: entry.tally.points }
}

pub view Chart(entries: List<Entry>) {
  live rated = entries.filter(entry => entry.tally.raters > 0)
  live ticks = ticks_up_to(entries.map(entry => entry.tally.points).max() else 0)
  live top_tick = @ticks.last() else 1
  live even_share = F64(entries.sum(entry => entry.tally.points)) / F64(max(1, entries.size))

  <section>
    <hgroup>
      <h2>"Importance against satisfaction"</h2>
      <p>"The quarters meet at an even share of the points, and halfway from okay to good."</p>
    </hgroup>
    <svg
      class="chart"
      viewBox="0 0 460 456"
      role="group"
      aria-label="Chart of points against average rating"
    >
      <Quarters x={x_of(F64(liked_tenths) / 10.0)} y={y_of(@even_share, @top_tick)}/>
      <Axes ticks={@ticks} top_tick={@top_tick}/>

      // The top of the list is drawn last, so that nothing covers it.
      for dot in place_dots(@rated.map(spot_for), @top_tick).reversed() key dot.spots[0] {
        <Marker dot={dot} entries={dot.spots.map(i => @rated[i])}/>
      }
    </svg>
  </section>
}

view Quarters(x: F64, y: F64) {
  <Quarter verdict={:problem} area={Area { ..plot, right: x, bottom: y }}/>
  <Quarter verdict={:valued} area={Area { ..plot, left: x, bottom: y }}/>
  <Quarter verdict={:gripe} area={Area { ..plot, right: x, top: y }}/>
  <Quarter verdict={:fine} area={Area { ..plot, left: x, top: y }}/>
}

// Its caption is just outside the plot, where no dot can cover it.
view Quarter(verdict: Verdict, area: Area) {
  live caption_y = if area.top == plot.top { plot.top - 11.0 } else { plot.bottom + 12.0 }

  <g class="quarter verdict-{verdict.name}">
    <rect
      x={area.left}
      y={area.top}
      width={area.right - area.left}
      height={area.bottom - area.top}
      rx="8"
    />
    <text x={(area.left + area.right) / 2.0} y={@caption_y}>{verdict_label(verdict)}</text>
  </g>
}

view Axes(ticks: List<Int>, top_tick: Int) {
  <g class="axes">
    for tick in ticks {
      <text class="points" x={plot.left - 6.0} y={y_of(F64(tick), top_tick)}>"{tick}"</text>
    }
    for rating in ratings {
      <text x={x_of(F64(rating))} y="423">"{rating} {rating_word(rating)}"</text>
    }
    <text class="title" x="254" y="446">"Satisfaction: average rating"</text>
    <text class="title" transform="translate(8 206) rotate(-90)">"Importance: points given"</text>
  </g>
}

view Marker(dot: Dot, entries: List<Entry>) {
  live first = entries[0]
  live description =
    entries.map(it => Text("{it.feature.wording.name}: {summary(it.tally)}")).join("; ")

  <g
    class="dot verdict-{@first.verdict.name}"
    role="img"
    tabindex="0"
    aria-label={@description}
    data-tip={@description}
  >
    <circle cx={dot.x} cy={dot.y} r={dot_radius}/>
    <text class="place" x={dot.x} y={dot.y}>"{@first.place}"</text>
    if dot.label is some(label) {
      <text class="label anchor-{label.anchor.name}" x={label.x} y={label.y}>{label.text}</text>
    }
  </g>
}
