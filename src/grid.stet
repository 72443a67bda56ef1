// The valley's square cells. They're numbered row by row, from the northwest corner.

pub type Side = north | east | south | west
pub type Extent = Int where 1 <= it <= 2000
pub type CellMeters = Int where 50 <= it <= 100_000

// `walls` are the edges where mountains stop the lower air.
pub data Grid { columns: Extent, rows: Extent, cell_m: CellMeters, walls: List<Side> = [] }

// Where air goes when it leaves a cell by each side, in the order of `Side`. It's the cell itself
// at a wall, and none at an open edge.
pub type Exits = [u32?; 4]

pub fn Grid.cell_count(self) -> Size { @columns * @rows }

pub fn Grid.cell_area_m2(self) -> F64 { F64(@cell_m * @cell_m) }

// Columns and rows count from 1, as they do in the input.
pub fn Grid.cell_at(self, column: Int, row: Int) -> Size? {
  if not (1 <= column <= @columns and 1 <= row <= @rows) { return none }
  (row - 1) * @columns + column - 1
}

pub fn Grid.column_and_row(self, cell: Size) -> (Int, Int) {
  (cell % @columns + 1, cell / @columns + 1)
}

pub fn Grid.has_north_or_south_wall(self) -> Bool { @walls.any(side => side is :north | :south) }

pub fn Grid.has_east_or_west_wall(self) -> Bool { @walls.any(side => side is :east | :west) }

pub fn Grid.lower_exits(self) -> List<Exits> { @exits(@walls) }

// The upper air passes over the walls.
pub fn Grid.upper_exits(self) -> List<Exits> { @exits([]) }

fn Grid.exits(self, walls: [Side]) -> List<Exits> {
  var exits: List<Exits> = List.filled(@cell_count(), [none; 4])
  for cell in 0..exits.size {
    for side in Side.all { exits[cell][Int(side)] = @exit(cell, side, walls) }
  }

  exits
}

fn Grid.exit(self, cell: Size, side: Side, walls: [Side]) -> u32? {
  (column, row) = @column_and_row(cell)
  neighbor = match side {
    :north => @cell_at(column, row - 1)
    :east => @cell_at(column + 1, row)
    :south => @cell_at(column, row + 1)
    :west => @cell_at(column - 1, row)
  }

  if neighbor is some(next) { u32(next) } else if walls.has(side) { u32(cell) } else { none }
}

test "a wall turns back the lower air, and not the upper" {
  grid = Grid { columns: 3, rows: 2, cell_m: 100, walls: [:north] }
  expect grid.lower_exits()[0] == [0, 1, 3, none]
  expect grid.upper_exits()[0] == [none, 1, 3, none]
  expect grid.lower_exits()[5] == [2, none, none, 4]
}

test "cells are found by column and row" {
  grid = Grid { columns: 3, rows: 2, cell_m: 100 }
  expect grid.cell_at(1, 2) == 3
  expect grid.column_and_row(3) == (1, 2)
  expect grid.cell_at(each(0, 4), 1) is none
  expect grid.cell_at(1, each(0, 3)) is none
}
