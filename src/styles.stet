// The screen's colors. Nothing is told by color alone.
import extra/tui { Run, Style }
import ./election { Color, Election }

pub const strong = Style { bold: true }
pub const muted = Style { dim: true }
pub const attention = Style { color: :yellow, bold: true }
pub const alarm = Style { color: :red, bold: true }

table color_number(color: Color) -> u8 {
  :red    => 196
  :orange => 208
  :yellow => 220
  :green  => 40
  :teal   => 37
  :blue   => 33
  :purple => 135
  :pink   => 212
  :brown  => 130
  :gray   => 245
}

pub fn of_color(color: Color) -> Style { Style { color: :numbered(color_number(color)) } }

pub fn of_party(election: Election, code: Str) -> Style {
  party =
    election.parties.first_where(party => party.code == code) else panic("ballots were checked")
  of_color(party.color)
}

// Lists parties that are level, each in its color.
pub fn level_parties(election: Election, codes: [Text]) -> List<Run> {
  party_list(election, codes, "=")
}

pub fn party_list(election: Election, codes: [Text], separator: Str) -> List<Run> {
  var runs = List<Run>()
  for code in codes {
    if not runs.is_empty() { runs.push(Run { text: separator }) }
    runs.push(Run { text: code, style: of_party(election, code) })
  }

  runs
}
