// The parts of the response form.
import editing { Draft }
import icons { Icon }
import ../../share/scale { budget, rating_word, ratings }
import ../../src/sheet { Line }

// The points that Save would send. If the field refuses a number for being over the budget, this
// counts that too, so that the purse can say by how much.
pub fn typed_points(line: Draft<Line>) -> Int {
  if line.points.value() is some(points) { return points }
  number = line.points.text().trim().to_int() else return 0
  number.clamp(0, 999)
}

// A blank field isn't refused, since it counts as 0.
pub fn has_refused_points(line: Draft<Line>) -> Bool {
  line.points.value() is none and not line.points.text().is_blank()
}

pub fn zero_if_blank(edit line: Draft<Line>) {
  if line.points.text().is_blank() { line.points.set(0) }
}

// One feature's rating and points. `left` is how many points the member hasn't spent, and
// `children` goes under the name.
pub view LineFields(edit line: Draft<Line>, left: Int, children: view()) {
  live name = @line.name.text()
  live is_rated = @line.rating.value() is not none
  live points = typed_points(@line)

  // A browser's arrow keys move among the radio buttons that share a name.
  live group: HtmlName = "rating-{@line.feature_id.text()}"

  fn add_points(count: Int) { @line.points.set((@points + count).clamp(0, budget)) }

  fn clear() {
    @line.rating.set(none)
    @line.points.set(0)
  }

  <li class="line">
    <div class="line-title">
      <strong>{@name}</strong>
      children()
      if @points > 0 and not @is_rated {
        <small class="danger">"Rate this to give it points."</small>
      }
    </div>
    <div class="ratings" role="radiogroup" aria-label="Your rating of {@name}">
      <label class="unused">
        <input
          type="radio"
          name={@group}
          aria-label="{@name}: don't use"
          checked={not @is_rated}
          on.change={clear()}
        />
        "Don't use"
      </label>
      for rating in ratings {
        <label class="rating-{rating}">
          <input
            type="radio"
            name={@group}
            aria-label="{@name}: {rating}, {rating_word(rating)}"
            value={rating}
            checked={edit @line.rating}
          />
          <b>"{rating}"</b>
          {rating_word(rating)}
        </label>
      }
    </div>
    <div class="stepper" class.spent={@points > 0}>
      <small class="muted">"Points"</small>
      <button
        type="button"
        class="icon"
        aria-label="Take a point from {@name}"
        disabled={@points == 0}
        on.click={add_points(-1)}
      >
        <Icon name={icons.minus}/>
      </button>
      <input
        inputmode="numeric"
        aria-label="Points for {@name}"
        value={edit @line.points}
        on.blur={zero_if_blank(edit @line)}
      />
      <button
        type="button"
        class="icon"
        aria-label="Give a point to {@name}"
        disabled={not @is_rated or left <= 0}
        on.click={add_points(1)}
      >
        <Icon name={icons.plus}/>
      </button>
    </div>
  </li>
}

// The points that are left, as a row of coins.
pub view Purse(left: Int, has_refused_entry: Bool) {
  live needs_check = left == 0 and has_refused_entry

  <div class="purse">
    <strong role="status" class.danger={left < 0 or @needs_check}>
      if left > 0 {
        "{left.with_noun("point", "points")} left to spend"
      } else if left < 0 {
        "{left.abs().with_noun("point", "points")} too many"
      } else if @needs_check {
        "Check your points"
      } else {
        "All {budget} points spent"
      }
    </strong>
    <div class="coins" aria-hidden="true">
      for coin in 0..budget { <span class.unspent={coin < left}></span> }
    </div>
  </div>
}
