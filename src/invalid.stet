// Why the numbers that a caller gave don't describe a curve, a rate or a chain.
pub type Invalid =
  | negative(Int)
  | empty_period
  | period_too_long(Int)
  | not_from_zero
  | falls_at(Int)
  | no_stages

Invalid is Shown {
  fn text(self) -> Text {
    match self {
      :negative(number) => "{number} is negative, but it counts ticks or work"
      :empty_period => "a period has to last at least one tick"
      :period_too_long(period) => "the totals don't cover a whole period of {period} ticks"
      :not_from_zero => "the totals have to begin with 0, which is the work in no ticks"
      :falls_at(tick) => "the total for {tick} ticks is less than the one before it"
      :no_stages => "a chain needs at least one stage"
    }
  }
}

pub fn check_count(count: Int) fails Invalid {
  if count < 0 { fail :negative(count) }
}

pub fn check_period(ticks: Int) fails Invalid {
  check_count(ticks)
  if ticks == 0 { fail :empty_period }
}
