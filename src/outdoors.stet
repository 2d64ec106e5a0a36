// Tells outdoor air from enclosed air.
//
// Picture the weather as a cube two blocks wide, which slides in from beyond the map wherever it
// fits. The air that it fills or touches is outdoors. So it reaches into a hole that's one block
// wide, but not into the room behind it.
import ./building { Building }
import ./grid { Grid }
import ./search { Search }
import ./space { Direction, Position }

const cube_width = 2

pub type Outdoors { filled: Grid<Bool> }

pub fn Outdoors.new(building: Building) -> Outdoors {
  // A cube is known by its lowest corner. The margin lets it pass all around the map.
  corners = building.cells.bounds.widened(cube_width)
  cubes = Search(corners, [corners.high], (corner, direction) => {
    cube_at(corner.step(direction)).all(p => building.at(p) is :air)
  })

  var filled = Grid.filled_by(corners.widened(cube_width), _ => false)
  for corner in corners.positions() {
    if not cubes.has_reached(corner) { continue }
    for p in cube_at(corner) { filled.set(p, true) }
  }

  Outdoors { filled }
}

fn cube_at(corner: Position) -> [Position; 8] {
  east = corner.step(:east)
  south = corner.step(:south)
  southeast = east.step(:south)
  [
    corner,
    east,
    south,
    southeast,
    corner.step(:up),
    east.step(:up),
    south.step(:up),
    southeast.step(:up),
  ]
}

// Whether the weather fills a cell of the map, or one that's next to the map.
pub fn Outdoors.fills(self, p: Position) -> Bool { @filled.bounds.has(p) and @filled.at(p) }

pub fn Outdoors.touches(self, p: Position) -> Bool {
  @fills(p) or Direction.all.any(direction => @fills(p.step(direction)))
}

// Whether the weather touches a cell's underside, and no other.
pub fn Outdoors.only_touches_underside(self, p: Position) -> Bool {
  not @fills(p) and Direction.all.all(side => @fills(p.step(side)) == (side == :down))
}

// Whether each cell of the map is air that the weather can't touch.
pub fn Outdoors.enclosed_air(self, building: Building) -> Grid<Bool> {
  claim result.bounds == building.cells.bounds
  claim every p: Position {
    if result.bounds.has(p) and result.at(p) { building.at(p) is :air }
  }

  Grid.filled_by(building.cells.bounds, p => building.at(p) is :air and not @touches(p))
}

// It's only for the claims, since it finds all of the outdoors again.
internal fn is_enclosed(building: Building, p: Position) -> Bool {
  enclosed = Outdoors(building).enclosed_air(building)
  enclosed.bounds.has(p) and enclosed.at(p)
}
