// The top of the screen: the chart, the parties' totals beside it and a legend below.
import extra/term_ui as ui
import extra/tui { Style }
import ./blocs { BlocResult }
import ./board { PartyTotal, Totals }
import ./chart { Standing }
import ./election { Election }
import ./styles

// The party table needs this many columns, and the chart can have the rest.
const table_columns = 44

pub fn show(
  election: Election,
  totals: Totals,
  bloc_results: [BlocResult],
  columns: Size,
  rows: Size,
) {
  benches = chart.benches(election, totals)
  chart_columns = max(min(4 * rows - 3, columns - table_columns), 0)
  ui.row(height: :fixed(rows), gap: 2, () => {
    ui.canvas(width: :fixed(chart_columns), (edit frame) => chart.draw(edit frame, benches))
    ui.column(width: :fill, () => party_table(election, totals, rows))
  })

  ui.row(gap: 2, () => {
    for standing in Standing.all {
      seats = benches.filter(bench => bench.standing == standing).sum(bench => bench.seats)
      style = if standing is :tied and seats > 0 { styles.attention } else { Style {} }
      ui.label("{standing.mark} {seats} {standing.title}", style: style)
    }

    ui.label(majority_text(totals), style: styles.strong, align: :right, width: :fill)
  })

  // The legend leaves too little room for a bloc's name, so this has a row of its own.
  if party_with_majority(totals) is none and bloc_majority_text(bloc_results) is some(text) {
    ui.text(text, style: styles.strong, align: :right)
  }
}

fn party_with_majority(totals: Totals) -> Text? {
  totals.parties.first_where(party => party.safe >= totals.majority)?.party
}

fn majority_text(totals: Totals) -> Text {
  winner = party_with_majority(totals) else return "Majority: {totals.majority} of {totals.seats}"
  "Safe majority: {winner}"
}

fn bloc_majority_text(bloc_results: [BlocResult]) -> Text? {
  first = try bloc_results.first_where(bloc => bloc.verdict is :safe_majority)
  others = bloc_results.count(bloc => bloc.verdict is :safe_majority) - 1
  if others == 0 { return "Safe majority: {first.name}" }
  "Safe majority: {first.name} and {others.with_noun("other bloc", "other blocs")}"
}

// Lists the largest parties first. Those that don't fit share the last row.
fn party_table(election: Election, totals: Totals, rows: Size) {
  party_row("Party", styles.muted, "Seats", "Safe", "Ties", "Votes", styles.muted)
  ranked = totals.parties.sorted_by(party => (-party.seats, -party.votes))
  all_votes = ranked.sum(party => party.votes)
  listed = if ranked.size < rows { ranked.size } else { max(rows - 2, 0) }
  for party in ranked[..listed] {
    sum_row(
      "{party.party} {party.name}",
      styles.of_party(election, party.party),
      [party],
      all_votes,
    )
  }

  others = ranked[listed..]
  if not others.is_empty() {
    sum_row(others.size.with_noun("other", "others"), Style {}, others, all_votes)
  }
}

fn sum_row(name: Str, style: Style, parties: [PartyTotal], all_votes: Int) {
  ties = parties.sum(party => party.ties)
  party_row(
    name,
    style,
    "{parties.sum(party => party.seats)}",
    "{parties.sum(party => party.safe)}",
    if ties > 0 { "{ties}" } else { "" },
    share_text(parties.sum(party => party.votes), all_votes),
    Style {},
  )
}

fn party_row(
  name: Str,
  name_style: Style,
  seats: Str,
  safe: Str,
  ties: Str,
  votes: Str,
  style: Style,
) {
  ui.row(() => {
    ui.label(name, style: name_style, width: :fill)
    ui.label(seats, style: style, align: :right, width: :fixed(6))
    ui.label(safe, style: style, align: :right, width: :fixed(6))
    ui.label(ties, style: style, align: :right, width: :fixed(5))
    ui.label(votes, style: style, align: :right, width: :fixed(7))
  })
}

// This rounds down, so that a party that's just under a threshold isn't shown at it.
pub fn share_text(votes: Int, total: Int) -> Text {
  tenths = votes.mul_div(1000, total, :down) else return ""
  "{tenths / 10}.{tenths % 10}%"
}
