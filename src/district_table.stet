// The table with a row for each district.
import extra/term_ui as ui
import extra/tui { Run, Style }
import ./count { Count }
import ./desk { Desk }
import ./styles

table Column | title: Str    | width: ui.Length | align: ui.Align {
  changed    | ""            | :fixed(1)        | :left
  name       | "District"    | :weighted(4)     | :left
  counted    | "Counted"     | :fit             | :right
  safe       | "Safe seats"  | :fit             | :right
  holder     | "Last seat"   | :weighted(2)     | :left
  challenger | "Challenger"  | :weighted(3)     | :left
  gap        | "Votes apart" | :fit             | :right
}

// Returns the row that's selected now.
pub fn show(desk: Desk, selected: Size) -> Size {
  board = desk.board
  columns = Column.all.map(column => ui.TableColumn {
    title: column.title,
    width: column.width,
    align: column.align,
  })

  ui.table_list("districts", columns, board.districts.size, selected, (row, at) => {
    column = Column.all[at]
    ui.styled_text(cell(desk, row, column), wraps: false, align: column.align)
  })
}

fn cell(desk: Desk, row: Size, column: Column) -> List<Run> {
  election = desk.board.election
  district = desk.board.districts[row]
  match column {
    :changed => if desk.has_changed(row) { run("!", styles.attention) } else { [] }
    :name => run(district.name)
    :counted => if district.report is some(report) {
      run(share_counted(report.count))
    } else {
      run("waiting", styles.muted)
    }
    :safe => run("{district.safe()} of {district.seats}", Style {
      bold: district.safe() == district.seats,
    })
    :holder => {
      if district.tie is some(tie) { return run("TIE for {tie.seats}", styles.attention) }
      styles.level_parties(election, district.last_seat?.holders else [])
    }
    :challenger => styles.level_parties(
      election,
      district.tie?.parties else district.last_seat?.challengers else [],
    )
    :gap => {
      if district.tie is not none { return run("tied", styles.attention) }
      if district.last_seat?.gap is some(gap) { run(gap.with_commas()) } else { [] }
    }
  }
}

fn run(text: Str, style: Style = Style {}) -> List<Run> { [Run { text, style }] }

// This rounds down, so that 100% means that no ballot is left.
fn share_counted(count: Count) -> Text {
  if count.uncounted == 0 { return "100%" }
  "{100 * count.counted / (count.counted + count.uncounted)}%"
}
