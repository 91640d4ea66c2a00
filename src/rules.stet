// The seat rules of one district.
import json { Json }

// Far more than any real district has. With these, a cross product of votes and a divisor fits in
// an Int, so no comparison is ever rounded.
pub const max_ballots = 1_000_000_000_000
pub const max_seats = 1000

pub type Votes = Int where 0 <= it <= max_ballots
pub type Seats = Int where 0 <= it <= max_seats
pub type SeatCount = Int where 1 <= it <= max_seats

pub type Percent = Decimal(2)
pub type Threshold = Percent where 0 <= it < 100

// The modified series 1.4, 3, 5, … is multiplied by this to make it whole, which keeps its order.
const modified_scale = 5

// `divisor` gives a method's series multiplied by its `scale`.
pub table Method        | title: Str              | scale: Int {
  dhondt                | "D'Hondt"               | 1
  sainte_lague          | "Sainte-Laguë"          | 1
  modified_sainte_lague | "Modified Sainte-Laguë" | modified_scale
}

pub Method is Json

pub data Rules { method: Method, threshold: Threshold, seats: SeatCount }

pub type Divisor = Int where 1 <= it <= 10 * max_seats + 5

// Returns what a party's votes are divided by to compete for one more seat, once it holds `held`.
pub fn Method.divisor(self, held: Seats) -> Divisor {
  match self {
    :dhondt => held + 1
    :sainte_lague => 2 * held + 1
    :modified_sainte_lague if held == 0 => 14 * modified_scale / 10
    :modified_sainte_lague => (2 * held + 1) * modified_scale
  }
}

// A fraction. The division is never done.
pub data Quotient { votes: Votes, divisor: Divisor }

pub fn Quotient.beats(self, other: Quotient) -> Bool {
  @votes * other.divisor > other.votes * @divisor
}

pub fn Rules.quotient(self, votes: Votes, held: Seats) -> Quotient {
  Quotient { votes, divisor: @method.divisor(held) }
}

// A threshold's units are hundredths of a percent.
const units_in_whole = 10_000

// Returns the fewest votes with which a party competes for seats when `total` have been counted.
// Exactly the threshold is enough, but no votes at all never is.
pub fn Rules.votes_to_compete(self, total: Votes) -> Votes {
  max((@threshold.units * total).ceil_div(units_in_whole), 1)
}

// Returns how many new votes a party needs to meet the threshold, given that they add to the total
// too. It's 0 or less if the party meets it already.
pub fn Rules.votes_short_of_threshold(self, votes: Votes, total: Votes) -> Int {
  share = @threshold.units
  (share * total - units_in_whole * votes).ceil_div(units_in_whole - share)
}
