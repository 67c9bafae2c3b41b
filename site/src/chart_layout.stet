// Where things go on the chart, in the units of its viewBox.

pub data Area { left: F64, top: F64, right: F64, bottom: F64 }

pub const plot = Area { left: 52.0, top: 24.0, right: 456.0, bottom: 388.0 }
pub const dot_radius = 10.0

// The scales stop this far inside the plot, so that a dot at the end of one isn't cut off.
const inset = 18.0

// These estimate a label's size, since text can't be measured before it's drawn.
const letter_width = 6.8
const label_height = 15.0
const longest_label = 20

fn Area.around(x: F64, y: F64, width: F64, height: F64) -> Area {
  Area {
    left: x - width / 2.0,
    top: y - height / 2.0,
    right: x + width / 2.0,
    bottom: y + height / 2.0,
  }
}

fn Area.overlaps(self, other: Area) -> Bool {
  @left < other.right and other.left < @right and @top < other.bottom and other.top < @bottom
}

fn Area.contains(self, other: Area) -> Bool {
  @left <= other.left and other.right <= @right and @top <= other.top and other.bottom <= @bottom
}

pub fn x_of(rating: F64) -> F64 {
  plot.left + inset + (rating - 1.0) / 4.0 * (plot.right - plot.left - 2.0 * inset)
}

pub fn y_of(points: F64, top_tick: Int) -> F64 {
  plot.bottom - inset - points / F64(top_tick) * (plot.bottom - plot.top - 2.0 * inset)
}

// Returns from two to six round numbers that start at 0 and reach `most`.
pub fn ticks_up_to(most: Int) -> List<Int> {
  var power = 1
  while 50 * power < most { power *= 10 }
  step = power * ([1, 2, 5].first_where(it => 5 * it * power >= most) else 10)
  List.filled_by(max(1, most.ceil_div(step)) + 1, i => i * step)
}

pub data Spot { name: Text, rating: F64, points: Int }

// Features with the same figures share a dot, and `spots` has their positions in the list that was
// given. `label` is none if there's no room for one.
pub data Dot { x: F64, y: F64, spots: List<Int>, label: Label? = none }
pub data Label { text: Text, x: F64, y: F64, anchor: Anchor }
pub type Anchor = start | middle | end

// Earlier spots get first choice of where their label goes.
pub fn place_dots(spots: [Spot], top_tick: Int) -> List<Dot> {
  var dots = List<Dot>()
  for i, spot in spots {
    (x, y) = (x_of(spot.rating), y_of(F64(spot.points), top_tick))
    if dots.find_where(dot => dot.x == x and dot.y == y) is some(at) {
      dots[at].spots.push(i)
    } else {
      dots.push(Dot { x, y, spots: [i] })
    }
  }

  var taken = dots.map(dot => Area.around(dot.x, dot.y, 2.0 * dot_radius, 2.0 * dot_radius))
  for edit dot in dots {
    text = label_text(spots[dot.spots[0]].name, others: dot.spots.size - 1)
    dot.label = dot.possible_labels(text).first_where(label => {
      plot.contains(label.area()) and not taken.any(other => other.overlaps(label.area()))
    })

    if dot.label is some(label) { taken.push(label.area()) }
  }

  dots
}

fn Dot.possible_labels(self, text: Str) -> List<Label> {
  gap = dot_radius + 4.0
  rise = gap + label_height / 2.0 - 2.0
  [
    Label { text, x: @x + gap, y: @y, anchor: :start },
    Label { text, x: @x - gap, y: @y, anchor: :end },
    Label { text, x: @x, y: @y - rise, anchor: :middle },
    Label { text, x: @x, y: @y + rise, anchor: :middle },
    Label { text, x: @x - dot_radius, y: @y - rise, anchor: :start },
    Label { text, x: @x + dot_radius, y: @y - rise, anchor: :end },
    Label { text, x: @x, y: @y + rise + 5.0, anchor: :middle },
    Label { text, x: @x + dot_radius, y: @y + rise, anchor: :end },
  ]
}

fn label_text(name: Str, others: Int) -> Text {
  var text = ""
  for letter in name.chars {
    if text.char_count() < longest_label { text.push_char(letter) }
  }

  if text != name { text.add("…") }
  if others > 0 { text.add(" and {others} more") }
  text
}

fn Label.area(self) -> Area {
  width = letter_width * F64(@text.char_count())
  middle = match @anchor {
    :start => @x + width / 2.0
    :middle => @x
    :end => @x - width / 2.0
  }

  Area.around(middle, @y, width, label_height)
}
