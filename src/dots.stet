// Line drawing with Braille characters, each of which has two columns of four dots.
import extra/tui { Frame, Style }

data Cell { bits: u8 = 0, style: Style = Style {} }

pub type Dots { columns: Size, rows: Size, cells: List<Cell> }

// The bit for each dot of a cell, by row and then by column.
const dot_bits: [[u8; 2]; 4] = [[0x01, 0x08], [0x02, 0x10], [0x04, 0x20], [0x40, 0x80]]
const blank_braille: u32 = 0x2800

pub fn Dots.new(columns: Size, rows: Size) -> Dots {
  Dots { columns, rows, cells: List.filled(columns * rows, Cell {}) }
}

pub fn Dots.width(self) -> Int { @columns * 2 }

pub fn Dots.height(self) -> Int { @rows * 4 }

// A cell has only one style, so a dot in a new style replaces what the cell had. Dots that fall
// outside aren't drawn.
pub fn Dots.set(edit self, x: Int, y: Int, style: Style) {
  if not (0 <= x < @width() and 0 <= y < @height()) { return }
  edit cell = @cells[y / 4 * @columns + x / 2]
  if cell.style != style { cell = Cell { style } }
  cell.bits |= dot_bits[y % 4][x % 2]
}

// Sets every `spacing`th dot of a straight line.
pub fn Dots.line(edit self, from: (Int, Int), to: (Int, Int), style: Style, spacing: Int = 1) {
  require spacing > 0

  (across, down) = (to.0 - from.0, to.1 - from.1)
  steps = max(max(across.abs(), down.abs()), 1)
  for step in 0..=steps by spacing {
    @set(from.0 + across * step / steps, from.1 + down * step / steps, style)
  }
}

pub fn Dots.put(self, edit frame: Frame, left: Size) {
  for at, cell in @cells {
    if cell.bits == 0 { continue }
    char = Char.of(blank_braille + cell.bits) else panic("Braille has 256 characters")
    frame.put(left + at % @columns, at / @columns, "{char}", cell.style)
  }
}

test "a line is drawn in dots, and clipped at the edge" {
  var dots = Dots.new(2, 1), frame = Frame.new((2, 1))
  dots.line((0, 3), (9, -6), Style {})
  dots.put(edit frame, 0)
  expect frame.text().trim() == "⡠⠊"
}
