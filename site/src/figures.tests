test "every average reads 3.5 or more just when it's liked, and is otherwise rounded as usual" {
  for raters in 1..=200 {
    for rating_total in raters..=5 * raters {
      words = summary(Tally { feature_id: "showers", raters, rating_total })
      shown = (words.cut_text("rated ").1 else panic("it has an average")).cut(' ').0
      is_liked = 2 * rating_total >= 7 * raters
      expect (shown >= "3.5") == is_liked

      is_just_short = not is_liked and 100 * rating_total >= 345 * raters
      expect shown
        == if is_just_short { "3.4" } else { (F64(rating_total) / F64(raters)).to_fixed(1) }
    }
  }
}
