// The survey area: a grid of cells, one kilometer apart, with a height in meters at each.

pub const columns = 60
pub const rows = 40
pub const cell_count = columns * rows

// Orbiters have measured the summit, so even the surveyor knows that no ground is higher.
pub const max_height = 2000

pub type Column = Int where 0 <= it < columns
pub type Row = Int where 0 <= it < rows
pub type Height = Int where 0 <= it <= max_height

// x grows to the east, and y to the south.
pub data Cell { x: Column, y: Row }

pub table Heading | dx: Int | dy: Int {
  north           | 0       | -1
  east            | 1       | 0
  south           | 0       | 1
  west            | -1      | 0
}

// Returns none outside the survey area.
pub fn cell_at(x: Int, y: Int) -> Cell? { Cell { x: try Column.of(x), y: try Row.of(y) } }

pub fn Cell.index(self) -> Size { @y * columns + @x }

pub fn Cell.neighbor(self, heading: Heading) -> Cell? { cell_at(@x + heading.dx, @y + heading.dy) }

// Whether there are at least `margin` cells between this one and every edge.
pub fn Cell.is_inland(self, margin: Size) -> Bool {
  margin <= @x < columns - margin and margin <= @y < rows - margin
}

pub fn Cell.distance(self, other: Cell) -> F64 {
  F64((@x - other.x).pow(2) + (@y - other.y).pow(2)).sqrt()
}

// Every cell, in the order of their indexes.
pub const cells: List<Cell> =
  List.filled_by(cell_count, i => Cell { x: i % columns, y: i / columns })

pub data Terrain { heights: List<Height> } where heights.size == cell_count

pub fn Terrain.level(height: Height) -> Terrain {
  Terrain { heights: List.filled(cell_count, height) }
}

pub fn Terrain.at(self, cell: Cell) -> Height { @heights[cell.index()] }

pub fn Terrain.set(edit self, cell: Cell, height: Height) { @heights[cell.index()] = height }

// Whether no ground is higher than this cell.
pub fn Terrain.is_summit(self, cell: Cell) -> Bool { @heights.all(height => height <= @at(cell)) }

expect Cell { x: 0, y: 0 }.neighbor(:west) is none
expect Cell { x: 3, y: 5 }.neighbor(:north) == Cell { x: 3, y: 4 }

test "a cell is listed at its index" (cell: Cell) { expect cells[cell.index()] == cell }
