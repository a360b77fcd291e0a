// A canvas cuts text off without a sign, and part of a name or a number reads as another one.
import extra/tui { Frame, Style }
import ./limits { Degrees }

// Writes a line of text, or as much of it as fits before the frame's right edge.
pub fn put(edit frame: Frame, column: Int, row: Int, text: Str, style: Style) {
  claim if tui.display_width(text) <= old frame.columns - column {
    any Frame.put(_, x, y, shown, _) returned _ { x == column and y == row and shown == text }
  }

  frame.put(column, row, fit(text, frame.columns - column), style)
}

// Returns as many whole words as there's room for, with an ellipsis if any are left out. Only a
// first word that's too long is ever split.
fn fit(text: Str, columns: Int) -> Text {
  if tui.display_width(text) <= columns { return text }
  shortened = tui.truncate(text, max(columns, 0))
  (whole_words, some(_)) = shortened.cut_last(' ') else return shortened
  "{whole_words} …"
}

expect fit("redo B1 B12", 11) == "redo B1 B12"
expect fit("redo B1 B12", each(9, 10)) == "redo B1 …"
expect fit("feeds/line-4.txt: denied", 8) == "feeds/l…"
expect fit("redo", each(0, -5)) == ""

// This isn't rounded, since a bolt with a hundredth of a degree to go isn't out yet.
pub fn degrees(angle: Degrees) -> Text { "{angle.text().without_trailing_zeros()}°" }
