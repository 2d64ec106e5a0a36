// Foresees whether a mend would make a room a whole degree better, once every room had settled
// again.
import ./airflow { Airflow, Speed }
import ./envelope
import ./layout { Layout, RoomNumber }
import ./space { Position }
import ./survey { Survey }
import ./warmth { Balance, Temperatures, Unrounded, degree, slack }

pub type Goal = warmer | cooler

pub fn Goal.prefers(self, temperature: Int, over: Int) -> Bool {
  match self {
    :warmer => temperature > over
    :cooler => temperature < over
  }
}

fn Goal.is_met_at(self, temperature: Unrounded, room: Survey) -> Bool {
  @prefers(warmth.rounded(temperature), over: room.temperature)
}

// To settle more rooms than this for every mend of each would take too long.
const most_rooms_to_settle = 100

// The work that crowded rooms may spend on one mend each. A step passes heat along one link.
const steps_for_all_rooms = 10_000_000
const steps_for_own_cell = 30
const steps_to_follow_wind = 10  // What it costs for one cell.

pub type Forecast {
  layout: read Layout,
  airflow: read Airflow,
  pub readonly rooms: [Survey],
  pub readonly outside: Temperatures,
  is_crowded: List<Bool>,  // Whether each room is one of too many to settle, joined as neighbors.
  shared_steps: Size = steps_for_all_rooms,
}

pub fn Forecast.new(
  layout: Layout,
  airflow: Airflow,
  rooms: [Survey],
  outside: Temperatures,
  most_rooms: Size = most_rooms_to_settle,
) -> Forecast {
  var is_crowded = List.filled(rooms.size, false), is_seen = List.filled(rooms.size, false)
  for first in 0..rooms.size {
    if is_seen[first] { continue }
    is_seen[first] = true
    var joined: List<RoomNumber> = [first], index = 0
    while joined.get(index) is some(number) {
      for link in rooms[number].balance.to_rooms {
        if not replace(edit is_seen[link.room], true) { joined.push(link.room) }
      }

      index += 1
    }

    for number in joined { is_crowded[number] = joined.size > most_rooms }
  }

  Forecast { layout, airflow, rooms, outside, is_crowded }
}

// What a mend adds to the balance of each room that it touches.
type Changes = Map<RoomNumber, Balance>

pub fn Forecast.is_cooler_unheated(self, room: Survey) -> Bool {
  if room.balance.watts == 0 { return false }
  @helps(room, Map.of_pairs([(room.number, Balance { watts: -room.balance.watts })]), :cooler)
}

pub fn Forecast.is_worth_mending(self, room: Survey, blocks: Set<Position>, goal: Goal) -> Bool {
  if blocks.is_empty() { return false }
  var changes = @changes_to_walls(blocks)

  // A room that stays alone will lie between these two, and following the wind again is slow.
  if room.neighbors.is_empty() {
    var own = @balance_with(changes, room.number)
    if own.to_rooms.is_empty() {
      helps_in_draft = goal.is_met_at(own.alone(@outside), room)
      own.add_draft(-Int(room.strongest_draft()))
      if helps_in_draft == goal.is_met_at(own.alone(@outside), room) { return helps_in_draft }
    }
  }

  most_cells = if @is_crowded[room.number] {
    @effort_for(room) / steps_to_follow_wind
  } else {
    none
  }

  speeds = @airflow.speeds_once_plugged(@layout, blocks, most_cells) else {
    // If no room can be colder than the air, weaker drafts can only warm them.
    return goal is :warmer and @outside.air <= @outside.ground and @helps(room, changes, goal)
  }

  for number, speed in @drafts_after(speeds) {
    edit change = changes.get_or_insert(number, Balance {})
    change.add_draft(Int(speed) - @rooms[number].strongest_draft())
  }

  @helps(room, changes, goal)
}

// That includes the heaters which would be set to work by plugging their holes.
fn Forecast.changes_to_walls(self, blocks: Set<Position>) -> Changes {
  var changes = Map<RoomNumber, Balance>()
  for face in envelope.faces_through(@layout, blocks) {
    edit change = changes.get_or_insert(face.room, Balance {})
    if face.before is some(before) { change.add_faces(before, -1) }
    if face.after is some(after) { change.add_faces(after, 1) }
  }

  for number, edit change in changes {
    change.watts = @rooms[number].in_holes.sum(item => Int(item.heat) * Int(blocks.has(item.at)))
  }

  changes
}

// The strongest draft in each room that has one of these cells, if they had these speeds.
fn Forecast.drafts_after(self, speeds: Map<Position, Speed>) -> Map<RoomNumber, Speed> {
  var strongest = Map<RoomNumber, Speed>()
  for p, speed in speeds {
    number = @layout.room_at(p) else continue
    edit fastest = strongest.get_or_insert_by(number, () => {
      @rooms[number].drafts.first_where(draft => not speeds.has(draft.inlet))?.speed else 0
    })

    fastest = max(fastest, speed)
  }

  strongest
}

fn Forecast.balance_with(self, changes: Changes, number: RoomNumber) -> Balance {
  change = changes.get(number) else return @rooms[number].balance
  @rooms[number].balance.plus(change)
}

fn Forecast.helps(self, room: Survey, changes: Changes, goal: Goal) -> Bool {
  joined = @joined_to(room, changes) else return @surely_helps(room, changes, goal)
  if joined.size == 1 { return goal.is_met_at(joined[0].alone(@outside), room) }

  // The next judgement will settle the rooms in another order, with other rounding errors.
  settled = warmth.settle(joined, @outside)[0]
  goal.is_met_at(settled - slack / 2, room) and goal.is_met_at(settled + slack / 2, room)
}

// The changed balances of a room and of all that it's then joined to, numbered afresh from it.
// Returns none if any of them is crowded.
fn Forecast.joined_to(self, room: Survey, changes: Changes) -> List<Balance>? {
  var numbers = Map.of_pairs([(room.number, ())]), joined = List<Balance>()
  while joined.size < numbers.size {
    number = numbers.key_at(joined.size)
    if @is_crowded[number] { return none }
    var balance = @balance_with(changes, number)
    for edit link in balance.to_rooms { link.room = numbers.position_or_insert(link.room, ()) }
    joined.push(balance)
  }

  joined
}

// How many steps a crowded room may spend on one mend.
fn Forecast.effort_for(self, room: Survey) -> Int {
  @shared_steps / @rooms.size + steps_for_own_cell * room.cells.size
}

// Holds the room just past the degree that it has to reach, and asks whether it has heat to spare
// there, or cold if that's the goal.
//
// The mend leaves some other rooms with a surplus or a lack too. Once they'd all settled, anything
// from none to all of each would have come to this room. So the answer is sure if it's the same
// either way. Until it is, this settles the worst of them, one at a time, which passes their
// surplus on to this room, to the outside and to further rooms.
fn Forecast.surely_helps(self, room: Survey, changes: Changes, goal: Goal) -> Bool {
  (sign, target) = match goal {
    :warmer => (1.0, degree * (room.temperature + 1) + degree / 100)
    :cooler => (-1.0, degree * room.temperature - degree / 100)
  }

  var surplus = Map.of_pairs([(room.number, 0.0)])  // The room's own stays first.
  for number, change in changes {
    own = @rooms[number].unrounded
    surplus[number] = sign * change.surplus(own, @outside, other => @rooms[other].unrounded)
  }

  unchanged = Balance {}
  rise = sign * F64(target - room.unrounded) / F64(degree)
  warm(edit surplus, room, changes.get(room.number) else unchanged, rise)

  var effort = @effort_for(room)
  loop {
    var to_spare = 0.0, lacking = 0.0
    for i in 1..surplus.size {
      to_spare += max(surplus.value_at(i), 0.0)
      lacking += max(-surplus.value_at(i), 0.0)
    }

    if surplus.value_at(0) > lacking { return true }
    if surplus.value_at(0) <= -to_spare { return false }

    effort_before = effort
    notable = (to_spare + lacking) / F64(surplus.size)
    for i in 1..surplus.size {
      heat = surplus.value_at(i)
      if heat.abs() < notable { continue }
      other = @rooms[surplus.key_at(i)]
      change = changes.get(other.number) else unchanged
      steps = 1 + other.balance.to_rooms.size + change.to_rooms.size
      if steps > effort { continue }
      effort -= steps
      warm(
        edit surplus,
        other,
        change,
        heat / F64(other.balance.conductance() + change.conductance()),
      )
    }

    if effort == effort_before { return false }
    effort -= surplus.size  // A hall may have very many neighbors to look through each time.
  }
}

// A room that's warmer by `rise` loses more, and its neighbors gain their part of that.
fn warm(edit surplus: Map<RoomNumber, F64>, room: Survey, change: Balance, rise: F64) {
  surplus[room.number] -= rise * F64(room.balance.conductance() + change.conductance())
  for link in room.balance.to_rooms {
    surplus.get_or_insert(link.room, 0.0) += rise * F64(link.conductance)
  }

  for link in change.to_rooms {
    surplus.get_or_insert(link.room, 0.0) += rise * F64(link.conductance)
  }
}
