// The seat rules as claims state them. Nothing here is built, and none of it calls the arithmetic
// that it's used to check.
import ./count { Count }
import ./rules { Method, Rules }

// The series are 1, 2, 3, … and 1, 3, 5, … and 1.4, 3, 5, …, the last of them times 5.
pub spec fn nth_divisor(method: Method, n: Int) -> Int {
  match method {
    :dhondt => n
    :sainte_lague => 2 * n - 1
    :modified_sainte_lague => if n == 1 { 7 } else { 5 * (2 * n - 1) }
  }
}

// Whether the nth quotient of `votes` is higher than the mth quotient of `other`.
pub spec fn is_higher(method: Method, votes: Int, n: Int, other: Int, m: Int) -> Bool {
  votes * nth_divisor(method, m) > other * nth_divisor(method, n)
}

// Whether a party has some votes, and at least the threshold's share of `total`.
pub spec fn qualifies(rules: Rules, votes: Int, total: Int) -> Bool {
  votes > 0 and votes * 100 * 100 >= rules.threshold.units * total
}

pub spec fn competes(rules: Rules, count: Count, party: Int) -> Bool {
  0 <= party < count.votes.size and qualifies(rules, count.votes[party], count.counted)
}

// Whether counting some or all of the uncounted ballots could turn `count` into `later`. Some of
// them may be spoiled, or may not exist.
pub spec fn can_follow(count: Count, later: Count) -> Bool {
  later.votes.size == count.votes.size
    and later.votes.sum() <= count.votes.sum() + count.uncounted
    and every party in 0..count.votes.size { later.votes[party] >= count.votes[party] }
}
