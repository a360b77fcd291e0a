// The Trends page, and the line about rising shapes on the Station page.
import extra/term_ui as ui
import extra/tui { Style }
import ./station { Station }
import ./trends { Trend }
import ./words

const alert_style = Style { color: :yellow, bold: true }

// One line for the main page, which is blank if no shape is rising.
pub fn rising_line(station: Station) {
  rising = station.history.trends().filter(trend => trend.is_rising()).map(trend => {
    "{trend.pattern.label()} {trend.earlier}→{trend.recent} (most on {usual_bolt(station, trend)})"
  })

  words.label(
    if rising.is_empty() { "" } else { " ▲ Rising: {rising.join("; ")}" },
    style: alert_style,
  )
}

fn usual_bolt(station: Station, trend: Trend) -> Str { station.plan.bolts[trend.usual_bolt].name }

const bar_count = 20
const tightenings_per_bar = 2 * trends.window / bar_count

const trend_columns = [
  ui.TableColumn { title: "Shape", width: :fixed(18) },
  ui.TableColumn { title: "Before", width: :fixed(6), align: :right },
  ui.TableColumn { title: "Now", width: :fixed(4), align: :right },
  ui.TableColumn { title: "", width: :fixed(8) },
  ui.TableColumn { title: "Oldest to newest", width: :fixed(bar_count) },
  ui.TableColumn { title: "Most on" },
]

// In fewer columns than this, the table's edge would cut through the counts.
const room_for_counts = 34

pub fn show(station: Station, edit picked: Size) {
  found = station.history.trends()
  compared = station.history.compared()
  title = "The last {compared.with_noun("tightening", "tightenings")}, and the {compared} before"
  words.panel(title, padding: (1, 0), () => {
    if found.is_empty() { return ui.text("No faults, and no curves near a limit.") }
    ui.with_size((room, _) => {
      shown = if room < room_for_counts { trend_columns[..1] } else { trend_columns[..] }
      picked = ui.table_list("trends", shown, found.size, picked, (row, column) => {
        trend_cell(station, found[row], column)
      })
    })
  })
}

fn trend_cell(station: Station, trend: Trend, column: Size) {
  style = if trend.is_rising() { alert_style } else { Style {} }
  match column {
    0 => ui.label(trend.pattern.label(), style: style)
    1 => ui.label("{trend.earlier}", style: style, align: :right)
    2 => ui.label("{trend.recent}", style: style, align: :right)
    3 => ui.label(if trend.is_rising() { "▲ rising" } else { "" }, style: style)
    4 => ui.sparkline(bars(trend), style: style)
    else => words.label(usual_bolt(station, trend), style: style)
  }
}

fn bars(trend: Trend) -> List<Size> {
  List.filled_by(bar_count, bar => {
    trend.ages.count(age => age / tightenings_per_bar == bar_count - 1 - bar)
  })
}
