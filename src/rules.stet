// The seat rules of one district.
import json { Json }

// Far more than any real district has. With these, a cross product of votes and a divisor fits in
// an Int, so no comparison is ever rounded.
pub const max_ballots = 1_000_000_000_000
pub const max_seats = 1000

pub type Votes = Int where 0 <= it <= max_ballots
pub type Seats = Int where 0 <= it <= max_seats
pub type SeatCount = Int where 1 <= it <= max_seats

pub type Percent = Decimal(2)
pub type Threshold = Percent where 0 <= it < 100

pub table Method        | title: Str {
  dhondt                | "D'Hondt"
  sainte_lague          | "Sainte-Laguë"
  modified_sainte_lague | "Modified Sainte-Laguë"
}

pub Method is Json

pub data Rules { method: Method, threshold: Threshold, seats: SeatCount }
