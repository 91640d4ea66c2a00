// The page where an editor reads changes and acknowledges them.
import extra/term_ui as ui
import extra/tui { Run }
import ./app { Command, Review }
import ./changes { Change }
import ./styles

pub fn show(edit review: Review) -> Command? {
  changes = review.changes
  count = changes.value.size
  ui.label("{count.with_noun("change", "changes")} to review", style: styles.strong)
  review.selected = ui.list("changes", count, review.selected, at => entry(changes.value[at]))

  if count == 0 { return none }
  if ui.is_pressed(:char('a'), help: "acknowledge") {
    return :acknowledge(review.selected, review.selected + 1)
  }

  if ui.is_pressed(:char('A'), help: "all") { return :acknowledge(0, count) }
  none
}

fn entry(change: Change) {
  var heading: List<Run> = [Run { text: change.subject(), style: styles.strong }]
  if change.withdraws_safe_seat() {
    heading.push(Run { text: "  SAFE SEAT WITHDRAWN", style: styles.alarm })
  }

  ui.styled_text(heading)
  ui.column(padding: (2, 0), () => ui.text(change.description()))
}
