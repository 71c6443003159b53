// The row of cards below the field, which has one for each cow.
import extra/term_ui as ui
import extra/tui { Style }
import ./app { App }
import ./field
import ./herd
import ./outlook { Stirred }

const faint = Style { dim: true }
const card_columns = 16

pub fn show(app: App) {
  ui.row(() => {
    for id in 0..herd.size { show_card(app, id) }
  })
}

// Says when a cow will step, what besides the grass will sway her, and what she stirred lately.
fn show_card(app: App, id: herd.Id) {
  cow = app.morning.herd.cows[id]
  thirst = if cow.is_drinking { "drinks" } else { cow.thirst().word }
  moods = [thirst, app.morning.herd.company(id).word].filter(word => not word.is_empty())
  style = Style { color: field.coats[id], bold: cow.steps_in == 1 }
  ui.column(width: :fixed(card_columns), () => {
    ui.label("{id + 1} {herd.names[id]} {"•".repeat(cow.steps_in)}", style: style)
    ui.label(if moods.is_empty() { "grazing" } else { moods.join(" ") }, style: faint)
    ui.label(stirs_row(app.outlook.stirred[id]), style: faint)
  })
}

// The word gives way to the counts, so that the card's last column stays blank.
fn stirs_row(stirred: [Stirred]) -> Text {
  counts = stirred.map(count => if count is some(n) { "{n}" } else { "?" }).join(" ")
  row = "stirs {counts}"
  if row.size < card_columns { row } else { counts }
}
