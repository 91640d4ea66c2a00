// What the screen shows, and what each key does.
import extra/term_ui as ui
import ./app { App }
import ./district_table
import ./parliament
import ./styles

// This runs again after every key or timer, so change the state only inside a handler.
pub fn show(edit app: App) {
  ui.with_size((columns, rows) => overview(edit app, columns, rows))
}

fn overview(edit app: App, columns: Size, rows: Size) {
  totals = app.board.totals()
  ui.row(gap: 2, () => {
    ui.label(app.board.election.name, style: styles.strong, width: :fill)
    ui.label("{totals.districts_reporting} of {app.board.districts.size} districts reporting")
  })

  ui.label(app.board.election.rules_text(), style: styles.muted)

  parliament.show(app.board.election, totals, columns, rows: rows * 2 / 5)
  ui.separator()
  app.selected = district_table.show(app.board.value, app.selected)
  feed_status(app)
  if ui.is_pressed(:char('q'), help: "quit") { ui.quit() }
  ui.key_help()
}

fn feed_status(app: App) {
  if app.feed_trouble is some(reason) {
    ui.text("Can't read the feed, so these figures may be old: {reason}", style: styles.alarm)
  } else if app.board.feed.unfinished_line is some(line) {
    ui.label("Waiting for the rest of line {line} of the feed.", style: styles.attention)
  }
}
