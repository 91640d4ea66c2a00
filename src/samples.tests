// The small election that the tests share, and its reports.
import ./blocs { BlocResult }
import ./board { Board }
import ./changes { Acknowledged }
import ./desk { Desk }
import ./election { Election }
import ./rules { Method }

pub const harbour = `{"name": "Harbour", "seats": 5}`
pub const hill = `{"name": "Hill", "seats": 3}`

// Its ballot leaves a party out, and isn't in the election's order.
pub const isles = `{"name": "Isles", "seats": 3, "parties": ["OAK", "ASH"]}`

pub const left = `{"name": "Left", "parties": ["ASH", "ELM"]}`
pub const centre = `{"name": "Centre", "parties": ["ELM", "OAK"]}`
pub const oak_alone = `{"name": "Oak", "parties": ["OAK"]}`
pub const elm_alone = `{"name": "Elm", "parties": ["ELM"]}`

// What a test may vary. Each district and bloc is given as its JSON.
pub data Town {
  method: Method = :dhondt,
  threshold: Int = 0,
  districts: List<Text> = [harbour],
  blocs: List<Text> = [left, centre, oak_alone],
}

pub const plain_town = Town { districts: [harbour, hill], blocs: [] }
pub const threshold_town = Town { threshold: 5, districts: [harbour, isles], blocs: [] }

pub const bloc_town = Town {
  districts: [harbour, isles],
  blocs: [left, centre, oak_alone, elm_alone],
}

// Returns the text of election.json, which leaves out `blocs` if there are none.
pub fn Town.json(self) -> Text {
  bloc_list = if @blocs.is_empty() { Text("") } else { ", \"blocs\": [{@blocs.join(", ")}]" }
  """
    \{
      "name": "Town Council",
      "method": "{@method.name}",
      "threshold_percent": {@threshold},
      "parties": [
        \{"code": "ASH", "name": "Ash Party", "color": "red"},
        \{"code": "ELM", "name": "Elm Party", "color": "green"},
        \{"code": "OAK", "name": "Oak Party", "color": "blue"}
      ],
      "districts": [{@districts.join(", ")}]{bloc_list}
    }
    """
}

pub fn Town.election(self) -> Election {
  Election.parse(@json()) catch e { panic("the sample is invalid: {e.reason}") }
}

pub fn Town.board(self, lines: [Text]) -> Board { Board.new(@election()).with_feed(lines.join("")) }

// Returns a desk that has read the lines, and has acknowledged nothing.
pub fn Town.desk(self, lines: [Text]) -> Desk {
  var fresh = Desk.new(@election(), Acknowledged {})
  fresh.read_feed(lines.join("").into_bytes())
  fresh
}

// Returns a line of the feed. If `uncounted` is none, the line leaves it out.
fn report_line(district: Str, number: Int, votes: [(Str, Int)], uncounted: Int?) -> Text {
  named = votes.map(((code, count)) => "\"{code}\": {count}").join(", ")
  figure = uncounted.map(ballots => ", \"uncounted\": {ballots}") else ""
  "\{\"district\": \"{district}\", \"number\": {number}, \"votes\": \{{named}}{figure}}\n"
}

// `votes` are ASH's, ELM's and OAK's.
pub fn full_report(district: Str, number: Int, votes: [Int; 3], uncounted: Int?) -> Text {
  named = [("ASH", votes[0]), ("ELM", votes[1]), ("OAK", votes[2])]
  report_line(district, number, named, uncounted)
}

pub fn harbour_report(number: Int, votes: [Int; 3] = [44, 29, 37], uncounted: Int?) -> Text {
  full_report("Harbour", number, votes, uncounted)
}

pub fn isles_report(number: Int, ash: Int, oak: Int, uncounted: Int?) -> Text {
  report_line("Isles", number, [("ASH", ash), ("OAK", oak)], uncounted)
}

// Returns a report's line with another field at its end, such as `"time": "21:04"`.
pub fn with_field(line: Str, field: Str) -> Text { "{line.trim().trim_suffix("}")}, {field}}\n" }

pub type Tens = Int where 0 <= it <= 6

// A report from Harbour or Isles, for tests to generate. Its round numbers often tie.
pub data AnyReport { is_harbour: Bool, votes: [Tens; 3], uncounted: Tens }

pub fn AnyReport.line(self, number: Int) -> Text {
  (ash, elm, oak) = (10 * @votes[0], 10 * @votes[1], 10 * @votes[2])
  if @is_harbour {
    return harbour_report(number, [ash, elm, oak], 10 * @uncounted)
  }

  isles_report(number, ash, oak, 10 * @uncounted)
}

// Returns the reports' lines, numbered from 1.
pub fn numbered(reports: [AnyReport]) -> List<Text> {
  List.filled_by(reports.size, at => reports[at].line(at + 1))
}

// Gives each bloc's name, seats/safe/at most and verdict.
pub fn outlooks(totals: [BlocResult]) -> List<Text> {
  totals.map(bloc => "{bloc.name} {bloc.seats}/{bloc.safe}/{bloc.at_most} {bloc.verdict.title}")
}
