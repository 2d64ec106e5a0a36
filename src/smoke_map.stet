// Where smoke can go next, in a form that's quick to search again for each of many rooms.
import ./airflow { Airflow }
import ./grid { Grid }
import ./layout { Layout }
import ./search { Search }
import ./smoke
import ./space { Compass, Direction, Position }

// All of a room's air that's joined on one level, or else a single passage or exit.
type Stop {
  is_exit: Bool,
  onward: List<StopNumber> = [],  // With those on the shortest ways out last.
}

type StopNumber = Size

pub type SmokeMap { stops: List<Stop>, numbers: Grid<StopNumber?> }

// `shortest` leads from each passage to the nearest exit that its smoke can get to.
pub fn SmokeMap.new(layout: Layout, airflow: Airflow, shortest: Search) -> SmokeMap {
  bounds = layout.building.cells.bounds.widened(1)
  var map = SmokeMap { stops: [], numbers: Grid.filled_by(bounds, _ => none) }
  cells = bounds.positions().filter(p => smoke.passes_smoke(layout, p))
  for p in cells {
    if map.number_at(p) is none { map.add_stop(layout, p) }
  }

  for p in cells {
    for direction in Direction.all {
      if smoke.can_move(layout, airflow, p, direction) { map.link(p, p.step(direction)) }
    }
  }

  for p in cells {
    if shortest.step_back(p) is some(next) { map.link(p, next) }
  }

  map
}

fn SmokeMap.number_at(self, p: Position) -> StopNumber? {
  if @numbers.bounds.has(p) { @numbers.at(p) } else { none }
}

fn SmokeMap.add_stop(edit self, layout: Layout, first: Position) {
  number = @stops.size
  @stops.push(Stop { is_exit: smoke.is_exit(layout, first) })
  @numbers.set(first, number)
  if layout.room_at(first) is none { return }
  var waiting: List<Position> = [first]
  while waiting.pop() is some(from) {
    for side in Compass.all {
      to = from.step(side.direction)
      if layout.room_at(to) is none or @number_at(to) is not none { continue }
      @numbers.set(to, number)
      waiting.push(to)
    }
  }
}

fn SmokeMap.link(edit self, from: Position, to: Position) {
  number = @number_at(from) else panic("smoke is only followed from a stop")
  next = @number_at(to) else return
  edit onward = @stops[number].onward
  if next != number and onward.last() != next { onward.push(next) }
}

// The stops that smoke is known to get out from, or not to, while some places are plugged.
pub type Trial { map: read SmokeMap, gets_out: Map<StopNumber, Bool> }

// `outlets` are the cells that smoke can only leave from because of the plugs.
pub fn SmokeMap.plugged(self, plugs: Set<Position>, outlets: [Position]) -> Trial {
  var gets_out = Map<StopNumber, Bool>()
  for number in outlets.filter_map(p => @number_at(p)) { gets_out[number] = true }
  for number in plugs.keys().filter_map(p => @number_at(p)) { gets_out[number] = false }
  Trial { map: self, gets_out }
}

// Searches depth first, so the smoke keeps to the shortest ways until it meets a plug.
pub fn Trial.has_way_out(edit self, starts: [Position]) -> Bool {
  var came_from = Map<StopNumber, StopNumber?>(), waiting = List<(StopNumber, StopNumber?)>()
  for start in starts.filter_map(p => @map.number_at(p)) { waiting.push((start, none)) }
  while waiting.pop() is some((number, from)) {
    known = @gets_out.get(number)
    if known == false or came_from.has(number) { continue }
    came_from[number] = from
    if known == true or @map.stops[number].is_exit {
      var passed: StopNumber? = number
      while passed is some(on_way) {
        @gets_out[on_way] = true
        passed = came_from[on_way]
      }

      return true
    }

    for next in @map.stops[number].onward { waiting.push((next, number)) }
  }

  for number, _ in came_from { @gets_out[number] = false }
  false
}
