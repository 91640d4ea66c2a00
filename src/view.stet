// What the screen shows, and what each key does.
import extra/term_ui as ui
import ./app { App }
import ./board { Totals }
import ./district_page
import ./district_table
import ./parliament
import ./styles

// This runs again after every key or timer, so change the state only inside a handler.
pub fn show(edit app: App) {
  totals = app.board.totals()
  ui.row(gap: 2, () => {
    ui.label(app.board.election.name, style: styles.strong, width: :fill)
    ui.label("{totals.districts_reporting} of {app.board.districts.size} districts reporting")
  })

  ui.label(app.board.election.rules_text(), style: styles.muted)

  match app.page {
    :overview => overview(edit app, totals)
    :district(selected_party) => district(edit app, selected_party)
  }

  feed_status(app)
  if ui.is_pressed(:char('q'), help: "quit") { ui.quit() }
  ui.key_help()
}

fn overview(edit app: App, totals: Totals) {
  ui.with_size((columns, rows) => {
    parliament.show(app.board.election, totals, columns, rows: rows * 9 / 20)
    ui.separator()
    app.selected_district = district_table.show(app.board.value, app.selected_district)
  })

  if ui.is_pressed(:enter, help: "district") { app.page = :district(0) }
}

fn district(edit app: App, selected_party: Size) {
  election = app.board.election
  at = app.selected_district
  ui.separator()
  app.page = :district(
    district_page.show(
      election,
      election.districts[at].rules,
      app.board.districts[at],
      selected_party,
    )
  )
  if ui.is_pressed(:escape, help: "back") { app.page = :overview }
}

fn feed_status(app: App) {
  if app.feed_trouble is some(reason) {
    ui.text("Can't read the feed, so these figures may be old: {reason}", style: styles.alarm)
  } else if app.board.feed.unfinished_line is some(line) {
    ui.label("Waiting for the rest of line {line} of the feed.", style: styles.attention)
  }
}
