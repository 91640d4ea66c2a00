// What the screen shows, and what each key does.
import extra/term_ui as ui
import extra/tui { Style }
import ./election { Election }

pub data App { election: Election, selected: Size = 0 }

const district_columns = [
  ui.TableColumn { title: "District" },
  ui.TableColumn { title: "Seats", width: :fixed(5), align: :right },
]

// This runs again after every key or timer, so change the state only inside a handler.
pub fn show(edit app: App) {
  ui.row(() => {
    ui.label(app.election.name, style: Style { bold: true }, width: :fill)
    ui.label(app.election.rules_text())
  })

  districts = app.election.districts
  app.selected = ui.table_list(
    "districts",
    district_columns,
    districts.size,
    app.selected,
    (row, column) => {
      district = districts[row]
      if column == 0 {
        ui.label(district.name)
      } else {
        ui.label("{district.rules.seats}", align: :right)
      }
    },
  )

  if ui.is_pressed(:char('q'), help: "quit") { ui.quit() }
  ui.key_help()
}
