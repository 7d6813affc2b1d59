// The wall is a grid of slots, with a niche cut out of it for each turntable. Lengths are in the
// wall's own units, with y running down from its top left corner.
import shading { Vec2, vec2 }

pub const columns = 675
pub const shelves = 80
pub const slot_size = vec2(2, 9)
pub const size = vec2(columns, shelves) * slot_size

const niche_columns = 80
const niche_shelves = 10
pub const niche_size = vec2(niche_columns, niche_shelves) * slot_size

// The turntables, with the top left cell of each one's niche.
pub table Deck | title: Str | column: Int | shelf: Int {
  rose         | "Rose"     | 20          | 1
  amber        | "Amber"    | 105         | 69
  mint         | "Mint"     | 297         | 62
  azure        | "Azure"    | 490         | 69
  violet       | "Violet"   | 575         | 1
}

pub fn Deck.center(self) -> Vec2 { vec2(F32(@column), F32(@shelf)) * slot_size + niche_size / 2 }

fn Deck.covers(self, column: Int, shelf: Int) -> Bool {
  @column <= column < @column + niche_columns and @shelf <= shelf < @shelf + niche_shelves
}

fn is_slot(column: Int, shelf: Int) -> Bool {
  0 <= column < columns
    and 0 <= shelf < shelves
    and not Deck.all.any(deck => deck.covers(column, shelf))
}

// A record is known by the slot that it belongs in, so no two can share one.
pub type Record { pub readonly column: Int, pub readonly shelf: Int }

pub fn Record.in_cell(column: Int, shelf: Int) -> Record? {
  if is_slot(column, shelf) { Record { column, shelf } } else { none }
}

pub fn Record.under(point: Vec2) -> Record? {
  cell = point / slot_size
  Record.in_cell(try cell.x.floor().to_int(), try cell.y.floor().to_int())
}

pub fn Record.slot_center(self) -> Vec2 { (vec2(F32(@column), F32(@shelf)) + 0.5) * slot_size }

// Cells are numbered along each shelf, from the top shelf down.
pub fn Record.cell(self) -> Int { @shelf * columns + @column }

// Whether a point is at least `margin` from the edges of the wall and from every niche.
pub fn is_open_at(point: Vec2, margin: F32) -> Bool {
  is_inside(point, size / 2, size / 2 - margin)
    and not Deck.all.any(deck => is_inside(point, deck.center(), niche_size / 2 + margin))
}

fn is_inside(point: Vec2, center: Vec2, half_size: Vec2) -> Bool {
  offset = (point - center).abs()
  offset.x < half_size.x and offset.y < half_size.y
}
