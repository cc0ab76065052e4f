// The exact numbers of a list, and how pictures and messages write them.

pub type Km = Decimal(3)

// Cubic hectometres, or millions of cubic metres.
pub type Storage = Decimal(6)

// The minutes that a flood takes per km.
pub type Pace = Decimal(3)

// Writes an amount exactly, as in 1,204.5.
pub fn written<D: Decimal>(amount: D) -> Text {
  amount.text().without_trailing_zeros().with_commas()
}
