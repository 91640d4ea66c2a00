// The page that shows how one district's seats were worked out.
import extra/term_ui as ui
import extra/tui { Style }
import ./election { Election }
import ./parliament { share_text }
import ./results { DistrictResult, PartyResult }
import ./rules { Method, Rules, Seats, Votes }
import ./styles

// If there isn't room for everything, it's the quotients that are cut short.
table Column | title: Str      | width: ui.Length {
  party      | "Party"         | :fit
  votes      | "Votes"         | :fit
  share      | "Share"         | :fit
  seats      | "Seats"         | :fit
  safe       | "Safe"          | :fit
  last       | "Last quotient" | :fill
  next       | "Next quotient" | :fill
}

// Returns the row of the party that's selected now.
pub fn show(election: Election, rules: Rules, district: DistrictResult, selected: Size) -> Size {
  ui.label("{district.name}, {district.seats.with_noun("seat", "seats")}", style: styles.strong)
  ui.text(progress_text(district))
  ui.text(
    last_seat_text(district),
    style: if district.tie is none { Style {} } else { styles.attention },
  )
  ui.separator()

  columns = Column.all.map(column => ui.TableColumn {
    title: column.title,
    width: column.width,
    align: if column is :party { :left } else { :right },
  })

  counted = district.report?.count.counted else 0
  ui.table_list("parties", columns, district.parties.size, selected, (row, at) => {
    result = district.parties[row]
    text = cell(rules, counted, result, Column.all[at])
    if at == 0 {
      ui.label(text, style: styles.of_party(election, result.party))
    } else {
      ui.label(text, align: :right)
    }
  })
}

fn progress_text(district: DistrictResult) -> Text {
  report = district.report else return "No report has come yet."
  left = if report.count.uncounted == 0 {
    Text("none")
  } else {
    "at most {report.count.uncounted.with_commas()}"
  }

  text = "Report {report.number}: {report.count.counted.with_commas()} counted, {left} uncounted."
  correction = report.last_correction else return text
  "{text} Report {correction.number} was a correction."
}

fn last_seat_text(district: DistrictResult) -> Text {
  if district.tie is some(tie) {
    return "{tie.parties.join(" and ")} are tied for {tie.seats.with_noun("seat", "seats")}."
  }

  last = district.last_seat else return "No party has the votes for a seat yet."
  held = if last.holders.size == 1 {
    "{last.holders[0]} has the last seat."
  } else {
    "{last.holders.join(" and ")} won the last seats with equal quotients."
  }

  gap = last.gap else return "{held} No other party stands."
  "{held} {last.challengers.join(" or ")} would pass with {gap.with_noun("more vote", "more votes")}."
}

fn cell(rules: Rules, counted: Votes, result: PartyResult, column: Column) -> Text {
  match column {
    :party => result.party
    :votes => result.votes.with_commas()
    :share => share_text(result.votes, counted)
    :seats => "{result.seats}"
    :safe => "{result.safe}"
    :last => if result.seats == 0 {
      ""
    } else {
      quotient_text(rules.method, result.votes, result.seats - 1)
    }
    :next if result.votes == 0 => ""
    :next if result.votes < rules.votes_to_compete(counted) => "below threshold"
    :next => quotient_text(rules.method, result.votes, result.seats)
  }
}

// The quotient is rounded down for reading. Seats never depend on this figure.
fn quotient_text(method: Method, votes: Votes, held: Seats) -> Text {
  divisor = method.divisor(held)
  hundredths = 100 * method.scale * votes / divisor
  unscaled = F64(divisor) / F64(method.scale)
  "{(hundredths / 100).with_commas()}.{(hundredths % 100).zero_pad(2)} (÷{unscaled})"
}

expect quotient_text(:dhondt, 10_000, 2) == "3,333.33 (÷3)"
expect quotient_text(:modified_sainte_lague, 100, 0) == "71.42 (÷1.4)"
expect quotient_text(:modified_sainte_lague, 100, 2) == "20.00 (÷5)"
