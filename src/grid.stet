import ./space { Bounds, Position }

// A value for each cell of a box.
pub type Grid<T> { pub readonly bounds: Bounds, layers: List<List<List<T>>> }
  claim @layers.size == @bounds.high.z - @bounds.low.z + 1
  claim every layer in @layers { layer.size == @bounds.high.y - @bounds.low.y + 1 }
  claim every layer in @layers {
    every row in layer { row.size == @bounds.high.x - @bounds.low.x + 1 }
  }

pub fn Grid.filled_by<T: Plain>(bounds: Bounds, value_at: pure fn(Position) -> T) -> Grid<T> {
  claim result.bounds == bounds
  claim every p: Position {
    if bounds.has(p) { identical(result.at(p), value_at(p)) }
  }

  Bounds { low, high } = bounds
  layers = List.filled_by(high.z - low.z + 1, z => {
    List.filled_by(high.y - low.y + 1, y => {
      List.filled_by(high.x - low.x + 1, x => {
        value_at(Position { x: low.x + x, y: low.y + y, z: low.z + z })
      })
    })
  })

  Grid { bounds, layers }
}

pub fn Grid.at<T: Plain>(self, p: Position) -> T {
  require @bounds.has(p)

  @layers[p.z - @bounds.low.z][p.y - @bounds.low.y][p.x - @bounds.low.x]
}

pub fn Grid.set<T: Plain>(edit self, p: Position, value: T) {
  require @bounds.has(p)
  claim @bounds == old @bounds
  claim identical(@at(p), value)
  claim every other: Position {
    if @bounds.has(other) and other != p { identical(@at(other), (old self).at(other)) }
  }

  @layers[p.z - @bounds.low.z][p.y - @bounds.low.y][p.x - @bounds.low.x] = value
}

pub proof fn same_cells<T: Plain>(a: Grid<T>, b: Grid<T>) {
  require a.bounds == b.bounds
  require every p: Position {
    if a.bounds.has(p) { identical(a.at(p), b.at(p)) }
  }

  claim identical(a, b)

  low = a.bounds.low
  prove every z in 0..a.layers.size { identical(a.layers[z], b.layers[z]) } by {
    prove every y in 0..a.layers[z].size { identical(a.layers[z][y], b.layers[z][y]) } by {
      prove every x in 0..a.layers[z][y].size {
        identical(a.layers[z][y][x], b.layers[z][y][x])
      } by {
        p = Position { x: low.x + x, y: low.y + y, z: low.z + z }
        prove identical(a.at(p), b.at(p))
      }
    }
  }
}

test "each cell keeps its own value" {
  bounds = Bounds { low: Position { x: -2, y: 1, z: 0 }, high: Position { x: 1, y: 3, z: 1 } }
  changed = each(bounds.positions())
  var grid = Grid.filled_by(bounds, p => p.x + 10 * p.y + 100 * p.z)
  grid.set(changed, -1)
  for p in bounds.positions() {
    expect grid.at(p) == if p == changed { -1 } else { p.x + 10 * p.y + 100 * p.z }
  }
}
