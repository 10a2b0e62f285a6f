// A picture made of braille dots. A cell has 2 by 4 of them, which makes them about square.
import extra/tui { Frame, Style }

pub const across = 2
pub const down = 4

const dot_bits: [[u8; across]; down] = [[0x01, 0x08], [0x02, 0x10], [0x04, 0x20], [0x40, 0x80]]

type Cell { bits: u8 = 0, style: Style = Style {} }

// `width` and `height` count dots.
pub type Dots { pub readonly width: Size, pub readonly height: Size, cells: List<Cell> }

pub fn Dots.new(columns: Size, rows: Size) -> Dots {
  Dots { width: columns * across, height: rows * down, cells: List.filled(columns * rows, Cell {}) }
}

// A cell has only one style, which is that of its latest dot. A dot that's outside is left out.
pub fn Dots.set(edit self, x: Int, y: Int, style: Style) {
  if not (0 <= x < @width and 0 <= y < @height) { return }
  edit cell = @cells[y / down * (@width / across) + x / across]
  cell = Cell { bits: cell.bits | dot_bits[y % down][x % across], style }
}

pub fn Dots.line(edit self, from: (Int, Int), to: (Int, Int), style: Style) {
  (x, y) = (to.0 - from.0, to.1 - from.1)
  steps = max(max(x.abs(), y.abs()), 1)
  for step in 0..=steps {
    rounded_x = (2 * x * step + steps).floor_div(2 * steps)
    rounded_y = (2 * y * step + steps).floor_div(2 * steps)
    @set(from.0 + rounded_x, from.1 + rounded_y, style)
  }
}

pub fn Dots.draw(self, edit frame: Frame, column: Int, row: Int) {
  columns = @width / across
  for index, cell in @cells {
    if cell.bits == 0 { continue }
    char = Char.of(0x2800 + u32(cell.bits)) else panic("every braille pattern is a character")
    frame.put(column + index % columns, row + index / columns, "{char}", cell.style)
  }
}

test "a line is drawn in braille, and cut off at the edge" {
  var dots = Dots.new(2, 1), frame = Frame.new((4, 1))
  dots.line((0, 0), (5, 5), Style {})
  dots.draw(edit frame, 1, 0)
  expect frame.text().trim_end() == " ⠑⢄"
}
