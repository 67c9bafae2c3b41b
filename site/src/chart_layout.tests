expect ticks_up_to(0) == [0, 1]
expect ticks_up_to(20) == [0, 5, 10, 15, 20]
expect ticks_up_to(51) == [0, 20, 40, 60]
expect ticks_up_to(4_200) == [0, 1_000, 2_000, 3_000, 4_000, 5_000]

fn spot(name: Str, rating: F64, points: Int) -> Spot { Spot { name, rating, points } }

test "features with the same figures share a dot" {
  dots = place_dots([spot("Wifi", 2.0, 0), spot("Pool", 2.0, 9), spot("Music", 2.0, 0)], 20)
  expect dots.map(dot => dot.label?.text else "") == ["Wifi +1", "Pool"]
  expect dots[0].spots == [0, 2]
}

test "a label moves to stay in the plot, and off its neighbor" {
  dots =
    place_dots([spot("Opening hours", 5.0, 10), spot("Changing rooms and lockers", 4.0, 10)], 20)
  [hours, rooms] = dots.filter_map(dot => dot.label) else panic("there's room for both")
  expect plot.contains(hours.area()) and not hours.area().overlaps(rooms.area())
  expect rooms.text == "Changing rooms and l…" and rooms.anchor is :end
}
