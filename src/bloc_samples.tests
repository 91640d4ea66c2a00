// A small election with blocs that the tests share.
import ./board { Board }
import ./election { Election }
import ./samples { Tens }

pub const harbour = `{"name": "Harbour", "seats": 5}`
pub const hill = `{"name": "Hill", "seats": 3, "parties": ["ASH", "OAK"]}`

pub const left = `{"name": "Left", "parties": ["ASH", "ELM"]}`
pub const centre = `{"name": "Centre", "parties": ["ELM", "OAK"]}`
pub const oak = `{"name": "Oak", "parties": ["OAK"]}`
pub const elm = `{"name": "Elm", "parties": ["ELM"]}`

// What a test may vary. Each district and bloc is given as its JSON.
pub data Town {
  threshold: Int = 0,
  districts: List<Text> = [harbour],
  blocs: List<Text> = [left, centre, oak],
}

pub fn Town.json(self) -> Text {
  """
    \{
      "name": "Town Council",
      "method": "dhondt",
      "threshold_percent": {@threshold},
      "parties": [
        \{"code": "ASH", "name": "Ash Party", "color": "red"},
        \{"code": "ELM", "name": "Elm Party", "color": "green"},
        \{"code": "OAK", "name": "Oak Party", "color": "blue"}
      ],
      "districts": [{@districts.join(", ")}],
      "blocs": [{@blocs.join(", ")}]
    }
    """
}

pub fn Town.election(self) -> Election {
  Election.parse(@json()) catch e { panic("the sample is invalid: {e.reason}") }
}

pub fn Town.board(self, lines: [Text]) -> Board { Board.new(@election()).with_feed(lines.join("")) }

pub fn two_districts() -> Town {
  Town { districts: [harbour, hill], blocs: [left, centre, oak, elm] }
}

fn report_line(district: Str, number: Int, votes: Str, uncounted: Int) -> Text {
  count = "\"votes\": \{{votes}}, \"uncounted\": {uncounted}"
  "\{\"district\": \"{district}\", \"number\": {number}, {count}}\n"
}

pub fn harbour_report(number: Int, uncounted: Int, votes: [Int; 3] = [44, 29, 37]) -> Text {
  named = "\"ASH\": {votes[0]}, \"ELM\": {votes[1]}, \"OAK\": {votes[2]}"
  report_line("Harbour", number, named, uncounted)
}

// A report from one of the two districts, for tests to generate. Its round numbers often tie.
pub data TownReport { is_harbour: Bool, votes: [Tens; 3], uncounted: Tens }

pub fn town_lines(reports: [TownReport]) -> List<Text> {
  List.filled_by(reports.size, at => {
    TownReport { is_harbour, votes, uncounted } = reports[at]
    if is_harbour {
      harbour_report(at + 1, 10 * uncounted, [10 * votes[0], 10 * votes[1], 10 * votes[2]])
    } else {
      named = "\"ASH\": {10 * votes[0]}, \"OAK\": {10 * votes[2]}"
      report_line("Hill", at + 1, named, 10 * uncounted)
    }
  })
}
