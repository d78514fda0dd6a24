// A plate seen through graph paper, with a cell for each square millimeter.
import ./dish { Morsel, plate_radius }
import ./plating { Dab, Plating }
import ./point { Point, point }

// The grid is a little wider than the plate, so every cell on the plate has four neighbors.
const side = 284
const middle = 142.0

pub type Cell = off_plate | bare | food | sauce

pub type Grid { cells: List<Cell> }

// A patch of sauce that touches no other. Its area is in square millimeters.
pub data Island { center: Point, area: Int }

pub fn Grid.new(plating: Plating) -> Grid {
  var grid = Grid { cells: List.filled(side * side, Cell.off_plate) }
  grid.stamp(Point {}, plate_radius, :off_plate, :bare)
  for morsel in plating.dish.morsels() { grid.stamp(morsel.at, morsel.radius, :bare, :food) }
  for splash in plating.splashes {
    for disc in splash.strokes.flat_map(stroke => stroke.discs()) {
      grid.stamp(disc.at, disc.radius, :bare, :sauce)
    }
  }

  grid
}

pub fn Grid.count(self, kind: Cell) -> Size { @cells.count(cell => cell == kind) }

pub fn Grid.islands(self) -> List<Island> {
  // No sauce is missed, or counted in two patches.
  claim result.sum(island => island.area) == @count(:sauce)

  var unvisited = @cells.map(cell => cell == :sauce), islands = List<Island>()
  for index in 0..unvisited.size {
    invariant islands.sum(island => island.area) + unvisited.count(it => it) == @count(:sauce)
    invariant every earlier in 0..index { not unvisited[earlier] }

    if unvisited[index] { islands.push(flood(edit unvisited, index)) }
  }

  islands
}

// Within a disc, this turns every cell of one kind into another.
fn Grid.stamp(edit self, center: Point, radius: F64, from: Cell, to: Cell) {
  for row in line_at(center.y - radius)..=line_at(center.y + radius) {
    for column in line_at(center.x - radius)..=line_at(center.x + radius) {
      index = row * side + column
      if @cells[index] == from and center_of(index).distance_to(center) <= radius {
        @cells[index] = to
      }
    }
  }
}

fn flood(edit unvisited: [Bool], start: Int) -> Island {
  proved require 0 <= start < unvisited.size and unvisited[start]
  claim result.area == (old unvisited).count(it => it) - unvisited.count(it => it)
  claim every i in 0..unvisited.size {
    if unvisited[i] { (old unvisited)[i] and i != start }
  }

  var frontier: List<Int> = [start], total = Point {}, area = 0
  unvisited[start] = false
  while frontier.pop() is some(index) {
    decreases frontier.size + unvisited.count(it => it)
    invariant area + frontier.size + unvisited.count(it => it) == (old unvisited).count(it => it)
    invariant every i in 0..unvisited.size {
      if unvisited[i] { (old unvisited)[i] and i != start }
    }

    total += center_of(index)
    area += 1
    for neighbor in [index - 1, index + 1, index - side, index + side] {
      if unvisited[neighbor] {
        unvisited[neighbor] = false
        frontier.push(neighbor)
      }
    }
  }

  Island { center: total / F64(area), area }
}

// The row or column that a coordinate falls in, or the nearest one.
fn line_at(coordinate: F64) -> Int { (coordinate + middle).floor().to_int_clamped(0, side - 1) }

fn center_of(index: Int) -> Point {
  point(F64(index % side) + 0.5 - middle, F64(index / side) + 0.5 - middle)
}
