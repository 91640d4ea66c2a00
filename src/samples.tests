// A small election that the tests share.
import ./board { Board }
import ./election { Election }

pub const election_json = """
  \{
    "name": "Test Assembly",
    "method": "dhondt",
    "threshold_percent": 5,
    "parties": [
      \{"code": "RED", "name": "Red Party", "color": "red"},
      \{"code": "GRN", "name": "Green Party", "color": "green"},
      \{"code": "BLU", "name": "Blue Party", "color": "blue"}
    ],
    "districts": [
      \{"name": "North", "seats": 5},
      \{"name": "Isles", "seats": 3, "parties": ["BLU", "RED"]}
    ]
  }
  """

pub fn small_election() -> Election {
  Election.parse(election_json) catch e { panic("the sample is invalid: {e.reason}") }
}

pub fn north(number: Int, red: Int, green: Int, blue: Int, uncounted: Int) -> Text {
  votes = "\{\"RED\": {red}, \"GRN\": {green}, \"BLU\": {blue}}"
  "\{\"district\": \"North\", \"number\": {number}, \"votes\": {votes}, \"uncounted\": {uncounted}}\n"
}

pub fn isles(number: Int, red: Int, blue: Int, uncounted: Int) -> Text {
  votes = "\{\"RED\": {red}, \"BLU\": {blue}}"
  "\{\"district\": \"Isles\", \"number\": {number}, \"votes\": {votes}, \"uncounted\": {uncounted}}\n"
}

// Returns a report's line with its `uncounted` left out.
pub fn without_figure(line: Str) -> Text { "{line.cut_text(`, "uncounted"`).0}}\n" }

// Returns a report's line with another field at its end, such as `"time": "21:04"`.
pub fn with_field(line: Str, field: Str) -> Text { "{line.trim().trim_suffix("}")}, {field}}\n" }

pub fn board_after(lines: [Text]) -> Board { Board.new(small_election()).with_feed(lines.join("")) }

pub type Tens = Int where 0 <= it <= 6

// A report for tests to generate. Its round numbers often tie.
pub data AnyReport { is_north: Bool, red: Tens, green: Tens, blue: Tens, uncounted: Tens }

pub fn AnyReport.line(self, number: Int) -> Text {
  if @is_north {
    return north(number, 10 * @red, 10 * @green, 10 * @blue, 10 * @uncounted)
  }

  isles(number, 10 * @red, 10 * @blue, 10 * @uncounted)
}
