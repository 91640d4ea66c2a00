// The page that lists the blocs, and the one that lists a bloc's open districts.
import extra/term_ui as ui
import extra/tui { Style }
import ./blocs { BlocResult, Figures, Verdict }
import ./board { Totals }
import ./election { Election }
import ./styles

// Returns the bloc that's selected now.
pub fn show_all(election: Election, totals: Totals, results: [BlocResult], selected: Size) -> Size {
  if results.is_empty() {
    ui.text("There are no blocs in this election.")
    ui.spacer()
    return 0
  }

  ui.row(gap: 2, () => {
    ui.label("Blocs", style: styles.strong, width: :fill)
    ui.label("● safe  ○ for now  · at most  | majority: {totals.majority} of {totals.seats}")
  })

  ui.list("blocs", results.size, selected, at => entry(election, totals, results[at]))
}

// The name and the parties wrap, so that neither is ever cut short.
fn entry(election: Election, totals: Totals, bloc: BlocResult) {
  ui.row(gap: 2, () => {
    ui.text(bloc.name, style: styles.strong, width: :fill)
    ui.label(totals_text(bloc, digits: "{totals.seats}".size))
    ui.label(bloc.verdict.title, style: verdict_style(bloc.verdict), width: :fixed(16))
  })

  ui.row(gap: 2, padding: (2, 0), () => {
    ui.styled_text(styles.party_list(election, bloc.parties, ", "), width: :fill)
    ui.label(bar(bloc, totals.seats), width: :fixed(bar_cells + 1))
  })
}

fn totals_text(bloc: BlocResult, digits: Size) -> Text {
  [("seats", bloc.seats), ("safe", bloc.safe), ("at most", bloc.at_most)]
    .map(((title, figure)) => "{title} " + "{figure}".pad_start(digits))
    .join("  ")
}

table verdict_style(verdict: Verdict) -> Style {
  :safe_majority                     => styles.strong
  :majority_for_now or :within_reach => Style {}
  :out_of_reach                      => styles.muted
}

const bar_cells = 40

// Each cell stands for the first seat in its share of the parliament. The one after the line is
// then the very seat that makes a majority, so rounding never carries a bar across.
fn bar(bloc: BlocResult, all_seats: Int) -> Text {
  var cells = ""
  for at in 0..bar_cells {
    if 2 * at == bar_cells { cells.add("|") }
    seat = at * all_seats / bar_cells + 1
    cells.add(
      if seat <= bloc.safe {
        "●"
      } else if seat <= bloc.seats {
        "○"
      } else if seat <= bloc.at_most {
        "·"
      } else {
        " "
      }
    )
  }

  cells
}

table Column | title: Str | width: ui.Length | align: ui.Align {
  name       | "District" | :fill            | :left
  seats      | "Seats"    | :fixed(7)        | :right
  safe       | "Safe"     | :fixed(7)        | :right
  at_most    | "At most"  | :fixed(9)        | :right
}

// Returns the row of the district that's selected now.
pub fn show_one(election: Election, totals: Totals, bloc: BlocResult, selected: Size) -> Size {
  entry(election, totals, bloc)
  ui.separator()

  districts = bloc.open_districts()
  if districts.is_empty() {
    ui.text("No district is still open for {bloc.name}.")
    ui.spacer()
    return 0
  }

  ui.label("{districts.size.with_noun("district", "districts")} still open", style: styles.strong)
  columns = Column.all.map(column => ui.TableColumn {
    title: column.title,
    width: column.width,
    align: column.align,
  })

  ui.table_list("open districts", columns, districts.size, selected, (row, at) => {
    column = Column.all[at]
    ui.label(cell(districts[row], column), align: column.align)
  })
}

fn cell(figures: Figures, column: Column) -> Text {
  match column {
    :name => figures.name
    :seats => "{figures.seats}"
    :safe => "{figures.safe}"
    :at_most => "{figures.at_most}"
  }
}
