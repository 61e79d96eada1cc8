// Lays out the screen, and draws the queue and the lines above the chart.
import extra/term_ui as ui
import extra/tui { Run, Style }
import ./app { Action, App }
import ./chart
import ./collection { Object }
import ./days
import ./details
import ./dialogs
import ./keys
import ./palette
import ./standing
import ./subject { Subject }

const queue_columns = [
  ui.TableColumn { title: "Request", width: :at_most(14) },
  ui.TableColumn { title: "Object" },
  ui.TableColumn { title: "Venue" },
  ui.TableColumn { title: "Opens", width: :fixed(11), align: :right },
  ui.TableColumn { title: "Standing", width: :fixed(18) },
]

// The queue's usual share of the screen, and the rows for its headings and one request.
const queue_percent = 22
const min_queue_rows = 2

// A separator, the object's line and the legend.
const rows_above_chart = 3

// This runs again after every key, so the state changes only inside handlers.
pub fn show(edit app: App) -> Action? {
  // A notice lasts until the next key, which then goes on to its handler.
  ui.intercept_keys(_ => {
    app.notice = none
    false
  })

  ui.with_size((_, rows) => ui.column(padding: (1, 0), () => {
    title_line(app)
    queue_and_chart(edit app, rows * queue_percent / 100)
    details.show(app)
    notice_line(app)
  }))

  // The hints for a waiting request take all 80 columns.
  if app.dialog is none { ui.key_help() } else { ui.label("") }

  if app.dialog is none { keys.handle(edit app) } else { dialogs.show(edit app) }
}

fn title_line(app: App) {
  ui.row(() => {
    ui.label("How Much Light Is Left", style: Style { ..palette.proposed, bold: true })
    ui.spacer()
    ui.label("Today is {days.text(app.today)}", style: palette.muted)
  })
}

// These share the rows that the text below leaves. The queue gives some up, if that's enough for
// the chart.
fn queue_and_chart(edit app: App, usual_queue_rows: Size) {
  ui.with_size((_, rows) => {
    spare = rows - rows_above_chart - chart.wanted_rows
    queue(
      edit app,
      if spare < min_queue_rows { usual_queue_rows } else { min(spare, usual_queue_rows) },
    )
    if Subject.of(app) is some(subject) { object_chart(subject) }
  })
}

fn queue(edit app: App, rows: Size) {
  books = copy app.books
  requests = copy app.queue
  if requests.is_empty() { return ui.text("There are no requests in requests.csv.") }

  selected = ui.table_list(
    "queue",
    queue_columns,
    requests.size,
    app.selected,
    height: :fixed(rows),
    (row, column) => {
      request = requests[row]
      booking = books.current_booking(request)
      outcome = books.decision(request.id)?.outcome
      is_decided = outcome is not none
      style = if is_decided { palette.muted } else { palette.plain }
      match column {
        0 => ui.label(request.id, style: style)
        1 => {
          // An offer's standing names the object that it holds, so this is the one it replaces.
          object = if outcome == :offered { request.asked.object } else { booking.object }

          ui.label(books.object(object).title, style: style)
        }
        2 => ui.label(booking.venue, style: style)
        3 => ui.label(days.text(booking.showing.first), style: style, align: :right)
        else => {
          finding = standing.of_request(books.value, request, app.today)
          ui.label(
            finding.text,
            style: if is_decided and finding.is_good { style } else { finding.style() },
          )
        }
      }
    },
  )
  if selected != app.selected { app.select(selected) }
}

fn object_chart(subject: Subject) {
  Subject { lead, object, budget, showing, latest_close, .. } = subject
  ui.separator()
  ui.styled_text(
    [
      Run { text: lead, style: palette.proposed },
      Run { text: object.name(), style: palette.strong },
      Run { text: "  {object.care.allowance_text()}" },
      Run { text: "  {object.medium}", style: palette.muted },
    ],
    wraps: false,
  )
  ui.with_size((columns, rows) => if chart.has_room(budget, columns, rows - 1) {
    chart_legend(object)
    ui.canvas((edit frame) => chart.draw(edit frame, budget, showing, latest_close))
  })
}

fn chart_legend(object: Object) {
  ui.styled_text(
    [
      Run { text: "Light in the {object.care.period_text()} to each date:", style: palette.muted },
      Run { text: "  ■ shown or booked", style: palette.booked },
      Run { text: "  ◆ this one", style: palette.proposed },
      Run { text: "  ▲ over", style: palette.bad },
    ],
    wraps: false,
  )
}

fn notice_line(app: App) {
  notice = app.notice else return ui.label("")
  ui.text(notice.text, style: if notice.is_problem { palette.bad } else { palette.good })
}
