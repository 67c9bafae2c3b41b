expect ticks_up_to(0) == [0, 1]
expect ticks_up_to(20) == [0, 5, 10, 15, 20]
expect ticks_up_to(51) == [0, 20, 40, 60]
expect ticks_up_to(4_200) == [0, 1_000, 2_000, 3_000, 4_000, 5_000]

fn spot(name: Str, rating: F64, points: Int) -> Spot { Spot { name, rating, points } }

test "features with the same figures share a dot" {
  dots = place_dots([spot("Wifi", 2.0, 0), spot("Pool", 2.0, 9), spot("Music", 2.0, 0)], 20)
  expect dots.map(dot => dot.label?.text else "") == ["Wifi and 1 more", "Pool"]
  expect dots[0].spots == [0, 2]
}

test "a label moves to stay in the plot, and off its neighbor" {
  dots =
    place_dots([spot("Opening hours", 5.0, 10), spot("Changing rooms and lockers", 4.0, 10)], 20)
  [hours, rooms] = dots.filter_map(dot => dot.label) else panic("there's room for both")
  expect plot.contains(hours.area()) and not hours.area().overlaps(rooms.area())
  expect rooms.text == "Changing rooms and l…" and rooms.anchor is :end
}

test "the scale starts at 0 and reaches the most points, in a few even steps" (most: u32) {
  ticks = ticks_up_to(most)
  expect 2 <= ticks.size <= 6 and ticks[ticks.size - 1] >= most and ticks[1] > 0
  for i, tick in ticks { expect tick == i * ticks[1] }
}

// These are few, so that dots often meet.
type HalfMarks = Int where 2 <= it <= 10
type FewPoints = Int where 0 <= it <= 20

test "each feature is on one dot, inside the plot, and no label covers anything" (
  figures: List<(HalfMarks, FewPoints)>,
) {
  spots = figures.map(((halves, points)) => spot("Opening hours", F64(halves) / 2.0, points))
  dots = place_dots(spots, 20)
  expect dots.flat_map(dot => dot.spots).sorted() == List.filled_by(spots.size, i => Int(i))
  expect dots.size == Set.of(figures).size

  circles = dots.map(dot => Area.around(dot.x, dot.y, 20.0, 20.0))
  expect circles.all(circle => plot.contains(circle))

  // Each half mark is 46 wide, from x = 70 for a 1. Each point is 16.4 high, from y = 370.
  for dot in dots {
    for (halves, points) in dot.spots.map(i => figures[i]) {
      expect (dot.x - (70.0 + 46.0 * F64(halves - 2))).abs() < 0.001
      expect (dot.y - (370.0 - 16.4 * F64(points))).abs() < 0.001
    }
  }

  labels = dots.filter_map(dot => dot.label?.area())
  for i, label in labels {
    expect plot.contains(label) and not circles.any(it => it.overlaps(label))
    expect not labels[..i].any(it => it.overlaps(label))
  }
}

test "a name is left off if its dot is hemmed in" {
  around = [spot("Pool", 2.0, 0), spot("Sauna", 1.0, 1), spot("Music", 1.0, 2)]
  expect place_dots([spot("Changing rooms", 1.0, 0)], 20)[0].label is not none
  expect place_dots([spot("Changing rooms", 1.0, 0)] + around, 20)[0].label is none
}

// ## Whose name is whose

// With a scale of 80, these put dots from a hair's breadth to a long name's length apart.
type CloseTenths = Int where 10 <= it <= 28

fn gap(area: Area, dot: Dot) -> F64 {
  across = dot.x - dot.x.clamp(area.left, area.right)
  down = dot.y - dot.y.clamp(area.top, area.bottom)
  (across * across + down * down).sqrt()
}

fn point(x: F64, y: F64) -> Area { Area.around(x, y, 0.0, 0.0) }

test "a name's own dot has its whole number on show, and is nearer than any other that's legible" (
  figures: List<(CloseTenths, FewPoints, Bool)>,
) {
  spots = figures.map(((tenths, points, is_long)) => {
    spot(if is_long { "Changing rooms" } else { "Pool" }, F64(tenths) / 10.0, points)
  })

  // Earlier dots are drawn on top. Nobody can read a number whose middle is covered.
  dots = place_dots(spots, 80)
  for i, dot in dots {
    name = dot.label?.area() else continue
    middle = point((name.left + name.right) / 2.0, (name.top + name.bottom) / 2.0)
    expect dots[..i].all(over => gap(Area.around(dot.x, dot.y, 7.0, 8.0), over) >= 10.0)
    for j, other in dots {
      if j == i or dots[..j].any(over => gap(point(other.x, other.y), over) < 10.0) { continue }
      expect gap(name, dot) < gap(name, other) and gap(middle, dot) < gap(middle, other)
    }
  }
}

test "a dot that's by itself has its name" (tenths: CloseTenths, points: FewPoints) {
  dots = place_dots([spot("Sauna", 5.0, 80), spot("Pool", F64(tenths) / 10.0, points)], 80)
  expect dots.map(dot => dot.label?.text else "") == ["Sauna", "Pool"]
}
