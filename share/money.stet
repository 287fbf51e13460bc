// Rents are whole dollars a month.

pub type Rent = Int
  where 1 <= it <= 1_000_000, "Enter a whole number of dollars, from 1 to 1,000,000."

pub fn dollars(amount: Int) -> Text { "${amount.with_commas()}" }
