// Canvases, labels and titles cut text off anywhere, and part of a name or a number reads as
// another one. So any line that has one, and may not fit, goes through here.
import extra/term_ui as ui
import extra/tui { Frame, Style }
import ./limits { Degrees }

// Writes a line of text, or as much of it as fits before the frame's right edge.
pub fn put(edit frame: Frame, column: Int, row: Int, text: Str, style: Style) {
  claim if tui.display_width(text) <= old frame.columns - column {
    any Frame.put(_, x, y, shown, _) returned _ { x == column and y == row and shown == text }
  }

  frame.put(column, row, fit(text, frame.columns - column), style)
}

pub fn label(text: Str, style: Style = Style {}) {
  ui.with_size(height: :fixed(1), (columns, _) => ui.label(fit(text, columns), style: style))
}

// Wraps like `ui.text`, but if it runs out of rows, no ellipsis lands on the last digit in view.
pub fn paragraph(text: Str, style: Style) {
  ui.with_size(height: :fit, (columns, _) => {
    rows = wrap(text, columns)
    ui.canvas(height: :fixed(rows.size), (edit frame) => {
      for at, row in rows { frame.put(0, at, row, style) }
    })
  })
}

pub fn wrap(text: Str, columns: Int) -> List<Text> {
  rows = tui.wrap([tui.Run { text }], max(columns, 1))
  rows.map(row => Text(row.map(run => run.text).join("").trim_end()))
}

const border_columns = 2

// A panel that fills the room that it's given. A `notice` is never cut. It ends the title if that
// fits, and otherwise gets the first rows.
pub fn panel(title: Str, notice: Str? = none, padding: (Size, Size) = (0, 0), children: fn()) {
  whole: Text = if notice is some(text) { "{title}, {text}" } else { title }
  ui.with_size((columns, _) => {
    // The title has a space on each side.
    inside = columns - border_columns
    shown = fit(whole, inside - 2)
    ui.panel(shown, width: :fill, height: :fill, padding: padding, () => {
      if shown != whole and notice is some(text) {
        for row in wrap("({text})", inside - 2 * padding.0) { label(row, Style { bold: true }) }
      }

      children()
    })
  })
}

const number_chars = ascii_set("0123456789.,")

// Returns as many whole words as there's room for, with an ellipsis if any are left out. Only a
// first word that's too long is ever split, and then not in a number.
pub fn fit(text: Str, columns: Int) -> Text {
  if tui.display_width(text) <= columns { return text }
  shortened = tui.truncate(text, max(columns, 0))
  kept = shortened.strip_suffix("…") else return shortened
  if kept.cut_last(' ') is (whole_words, some(_)) and not whole_words.is_blank() {
    return "{whole_words} …"
  }

  "{kept.trim_end_chars(number_chars)}…"
}

expect fit("redo B1 B12", 11) == "redo B1 B12"
expect fit("redo B1 B12", each(9, 10)) == "redo B1 …"
expect fit("feeds/line-4.txt: denied", 8) == "feeds/l…"
expect fit("M10x1.25 clamp", each(5..=8)) == "M10x…"
expect fit(" Subframe", 5) == " Sub…"
expect fit("redo", each(0, -5)) == ""

// This isn't rounded, since a bolt with a hundredth of a degree to go isn't out yet.
pub fn degrees(angle: Degrees) -> Text { "{angle.text().without_trailing_zeros()}°" }
