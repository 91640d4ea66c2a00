// What the screen shows, and what each key does.
import extra/term_ui as ui
import ./app { App, Command }
import ./bloc_pages
import ./board { Totals }
import ./desk { Desk }
import ./district_page
import ./district_table
import ./parliament
import ./review_page
import ./styles

const notice_time = 10s

// Returns the command that a key has just asked for, if any. This runs again after every key or
// timer, so change the state only inside a handler.
pub fn show(edit app: App) -> Command? {
  claim identical(app.desk, old app.desk)

  totals = app.desk.board.totals()
  heading(app.desk, totals)

  var command: Command? = none
  if app.page is not :overview { ui.separator() }
  match edit app.page {
    :overview => overview(edit app, totals)
    :district(selected_party) => {
      board = app.desk.board
      at = app.selected_district
      selected_party = district_page.show(
        board.election,
        board.election.districts[at].rules,
        board.districts[at],
        selected_party,
      )
    }
    :review(review) => {
      command = review_page.show(edit review)
      if review.changes.value != app.desk.changes.value {
        ui.label("Newer changes have come in. Press c to see them.", style: styles.attention)
      }
    }
    :blocs => bloc_list(edit app, totals)
    :bloc(selected_district) => {
      board = app.desk.board
      bloc = board.blocs[app.selected_bloc]
      selected_district = bloc_pages.show_one(board.election, totals, bloc, selected_district)
    }
  }

  if app.page is not :overview and ui.is_pressed(:escape, help: "back") {
    app.page = if app.page is :bloc(_) { :blocs } else { :overview }
  }

  // At 80 columns, a review has no room to list another key.
  offers_blocs = not app.desk.board.blocs.is_empty() and app.page is not :review(_)
  if ui.is_pressed(:char('b'), help: if offers_blocs { "blocs" } else { "" }) { app.page = :blocs }
  if ui.is_pressed(:char('c'), help: "changes") { app.open_review() }
  if ui.is_pressed(:char('s'), help: "save snapshot") { command = :save_snapshot }
  if ui.is_pressed(:char('q'), help: "quit") { ui.quit() }
  if command is not none { app.commands += 1 }

  restart_warning(app)
  feed_status(app)
  notice(edit app)
  ui.key_help()
  command
}

fn heading(desk: Desk, totals: Totals) {
  ui.row(gap: 2, () => {
    ui.label(desk.board.election.name, style: styles.strong, width: :fill)
    ui.label("{totals.districts_reporting} of {desk.board.districts.size} districts reporting")
  })

  changes = desk.changes.value
  ui.row(gap: 2, () => {
    ui.label(desk.board.election.rules_text(), style: styles.muted, width: :fill)
    if changes.any(change => change.withdraws_safe_seat()) {
      ui.label("SAFE SEAT WITHDRAWN", style: styles.alarm)
    }

    if changes.is_empty() {
      ui.label("No changes waiting", style: styles.muted)
    } else {
      ui.label("{changes.size.with_noun("change", "changes")} waiting", style: styles.attention)
    }
  })
}

fn overview(edit app: App, totals: Totals) {
  ui.with_size((columns, rows) => {
    board = app.desk.board
    parliament.show(board.election, totals, board.blocs, columns, rows: rows * 9 / 20)
    ui.separator()
    app.selected_district = district_table.show(app.desk, app.selected_district)
  })

  if ui.is_pressed(:enter, help: "district") { app.page = :district(0) }
}

fn bloc_list(edit app: App, totals: Totals) {
  board = app.desk.board
  app.selected_bloc = bloc_pages.show_all(board.election, totals, board.blocs, app.selected_bloc)
  if not board.blocs.is_empty() and ui.is_pressed(:enter, help: "open districts") {
    app.page = :bloc(0)
  }
}

fn restart_warning(app: App) {
  reason = app.restart_reason else return
  why = match reason {
    :folder_replaced => Text("its folder has been removed or replaced.")
    :election_changed => "election.json has changed."
    :unreadable(trouble) => "can't read {trouble}"
  }

  ui.text("This screen needs restarting: {why}", style: styles.alarm)
}

fn feed_status(app: App) {
  if app.feed_trouble is some(reason) {
    ui.text("Can't read the feed, so these figures may be old: {reason}", style: styles.alarm)
  } else if app.desk.board.feed.unfinished_line is some(line) {
    ui.label("Waiting for the rest of line {line} of the feed.", style: styles.attention)
  }
}

fn notice(edit app: App) {
  current = app.notice else return
  (text, style) = match current {
    :done(message) => (message, styles.strong)
    :failed(message) => (message, styles.alarm)
  }

  ui.text(text, style: style)

  // A new name is a new timer, so each notice gets its full time.
  if ui.after("{app.commands} {text}", notice_time) { app.notice = none }
}
