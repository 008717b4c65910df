// Sums and products are worked out in an i128, and come back through here to be stored.

// A count of ticks or of work that the answer depends on doesn't fit in an Int.
pub data Overflow {}

Overflow is Shown {
  fn text(self) -> Text { "the answer needs a count of ticks or work beyond 2^63 - 1" }
}

pub fn narrow(number: i128) -> Int fails Overflow { Int.of(number) else fail Overflow {} }
