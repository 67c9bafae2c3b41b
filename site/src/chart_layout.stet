// Where things go on the chart, in the units of its viewBox.

pub data Area { left: F64, top: F64, right: F64, bottom: F64 }

pub const plot = Area { left: 52.0, top: 24.0, right: 456.0, bottom: 388.0 }
pub const dot_radius = 10.0

// The scales stop this far inside the plot, so that a dot at the end of one isn't cut off.
const inset = 18.0

// These estimate a text's size, since it can't be measured before it's drawn. They allow for a wide
// font, so that a name doesn't reach further than was planned.
const label_height = 15.0
const longest_label = 20
const digit_width = 8.0
const digit_height = 9.0

table letter_width(letter: Char) -> F64 {
  ' ' or '\'' or '.' or 'I' or 'f' or 'i' or 'j' or 'l' or 'r' or 't' => 4.8
  'M' or 'W' or 'm' or 'w' => 12.5
  'a'..='z' or '0'..='9'   => 7.9
  '!'..='\u{52f}'          => 9.8  // To the end of Cyrillic.
  else                     => 13.0
}

// A name has to be this much nearer to its own dot than to another.
const clear_lead = 1.0

fn Area.around(x: F64, y: F64, width: F64, height: F64) -> Area {
  Area {
    left: x - width / 2.0,
    top: y - height / 2.0,
    right: x + width / 2.0,
    bottom: y + height / 2.0,
  }
}

fn Area.overlaps(self, other: Area) -> Bool {
  @left < other.right and other.left < @right and @top < other.bottom and other.top < @bottom
}

fn Area.contains(self, other: Area) -> Bool {
  @left <= other.left and other.right <= @right and @top <= other.top and other.bottom <= @bottom
}

fn Area.middle(self) -> Area {
  Area.around((@left + @right) / 2.0, (@top + @bottom) / 2.0, 0.0, 0.0)
}

// From its nearest point to the dot's center.
fn Area.distance_to(self, dot: Dot) -> F64 {
  across = max(0.0, max(@left - dot.x, dot.x - @right))
  down = max(0.0, max(@top - dot.y, dot.y - @bottom))
  (across * across + down * down).sqrt()
}

pub fn x_of(rating: F64) -> F64 {
  plot.left + inset + (rating - 1.0) / 4.0 * (plot.right - plot.left - 2.0 * inset)
}

pub fn y_of(points: F64, top_tick: Int) -> F64 {
  plot.bottom - inset - points / F64(top_tick) * (plot.bottom - plot.top - 2.0 * inset)
}

// Returns from two to six round numbers that start at 0 and reach `most`.
pub fn ticks_up_to(most: Int) -> List<Int> {
  var power = 1
  while 50 * power < most { power *= 10 }
  step = power * ([1, 2, 5].first_where(it => 5 * it * power >= most) else 10)
  List.filled_by(max(1, most.ceil_div(step)) + 1, i => i * step)
}

pub data Spot { name: Text, rating: F64, points: Int }

// Features with the same figures share a dot, and `spots` has their positions in the list that was
// given. `label` is none if there's no room for one, or it could be taken for another dot's.
pub data Dot { x: F64, y: F64, spots: List<Int>, label: Label? = none }
pub data Label { text: Text, x: F64, y: F64, anchor: Anchor }
pub type Anchor = start | middle | end

// Earlier spots are drawn on top, and get first choice of where their label goes.
pub fn place_dots(spots: [Spot], top_tick: Int) -> List<Dot> {
  dots = merge_spots(spots, top_tick)
  numbers = List.filled_by(dots.size, i => dots[i].legibility(on_top: dots[..i]))
  with_labels(dots, numbers, spots)
}

fn merge_spots(spots: [Spot], top_tick: Int) -> List<Dot> {
  var dots = List<Dot>()
  for i, spot in spots {
    (x, y) = (x_of(spot.rating), y_of(F64(spot.points), top_tick))
    if dots.find_where(dot => dot.x == x and dot.y == y) is some(at) {
      dots[at].spots.push(i)
    } else {
      dots.push(Dot { x, y, spots: [i] })
    }
  }

  dots
}

// How much of a dot's number shows. It's `hidden` once its middle is covered. If only its edge is,
// it's `doubtful`, since it may or may not be read.
type Legibility = clear | doubtful | hidden

fn Dot.legibility(self, on_top: [Dot]) -> Legibility {
  number = @number_area()
  if not is_covered(number, on_top) { return :clear }
  if is_covered(number.middle(), on_top) { :hidden } else { :doubtful }
}

// Only a dot whose number is clear gets a label, and that keeps away from the doubtful ones too.
fn with_labels(take dots: List<Dot>, numbers: [Legibility], spots: [Spot]) -> List<Dot> {
  var taken = dots.map(dot => Area.around(dot.x, dot.y, 2.0 * dot_radius, 2.0 * dot_radius))
  var maybe_legible = List<Dot>()
  for i, dot in dots {
    if numbers[i] is not :hidden { maybe_legible.push(dot) }
  }

  for i, number in numbers {
    if number is not :clear { continue }
    dot = copy dots[i]
    text = label_text(spots[dot.spots[0]].name, others: dot.spots.size - 1)
    rivals = maybe_legible.filter(it => it.spots != dot.spots)
    label = dot.find_room(text, taken, rivals) else continue
    taken.push(label.area())
    dots[i].label = label
  }

  dots
}

// The first label that's inside the plot, covers nothing, and can't be taken for a rival's.
fn Dot.find_room(self, text: Str, taken: [Area], rivals: [Dot]) -> Label? {
  @possible_labels(text).first_where(label => {
    area = label.area()
    plot.contains(area)
      and not taken.any(other => other.overlaps(area))
      and is_nearest(self, area, rivals)
  })
}

// Its number is its place on the repair list, which is at most its position there.
fn Dot.number_area(self) -> Area {
  Area.around(@x, @y, digit_width * F64("{@spots[0] + 1}".size), digit_height)
}

fn is_covered(area: Area, on_top: [Dot]) -> Bool {
  on_top.any(dot => area.distance_to(dot) < dot_radius)
}

// A reader may go by either the edge of a name or its middle.
fn is_nearest(dot: Dot, name: Area, rivals: [Dot]) -> Bool {
  [name, name.middle()].all(area => {
    rivals.all(rival => area.distance_to(dot) + clear_lead <= area.distance_to(rival))
  })
}

fn Dot.possible_labels(self, text: Str) -> List<Label> {
  gap = dot_radius + 4.0
  rise = gap + label_height / 2.0 - 2.0
  [
    Label { text, x: @x + gap, y: @y, anchor: :start },
    Label { text, x: @x - gap, y: @y, anchor: :end },
    Label { text, x: @x, y: @y - rise, anchor: :middle },
    Label { text, x: @x, y: @y + rise, anchor: :middle },
    Label { text, x: @x - dot_radius, y: @y - rise, anchor: :start },
    Label { text, x: @x + dot_radius, y: @y - rise, anchor: :end },
    Label { text, x: @x, y: @y + rise + 5.0, anchor: :middle },
    Label { text, x: @x + dot_radius, y: @y + rise, anchor: :end },
  ]
}

fn label_text(name: Str, others: Int) -> Text {
  var text = ""
  for letter in name.chars {
    if text.char_count() < longest_label { text.push_char(letter) }
  }

  if text != name { text.add("…") }
  if others > 0 { text.add(" and {others} more") }
  text
}

fn Label.area(self) -> Area {
  var width = 0.0
  for letter in @text.chars { width += letter_width(letter) }
  middle = match @anchor {
    :start => @x + width / 2.0
    :middle => @x
    :end => @x - width / 2.0
  }

  Area.around(middle, @y, width, label_height)
}
