// The two scales that members answer on.

pub const budget = 20
pub const top_mark = 5

// A feature is liked if its average rating is at least 3.5.
pub const liked_tenths = 35

pub fn is_liked(rating_total: Int, raters: Int) -> Bool {
  10 * rating_total >= liked_tenths * raters
}

pub type Rating = Int where 1 <= it <= top_mark, "Choose a rating from 1 to 5."
pub type Points = Int where 0 <= it <= budget, "Give from 0 to 20 points."

pub const ratings: List<Rating> = [1, 2, 3, 4, 5]

pub table rating_word(rating: Rating) -> Str {
  1    => "Awful"
  2    => "Poor"
  3    => "Okay"
  4    => "Good"
  else => "Great"
}
