// Foresees whether a mend would make a room a whole degree better, once every room had settled
// again.
import ./airflow { Airflow, Speed }
import ./envelope
import ./layout { Layout, RoomNumber }
import ./space { Position }
import ./survey { Survey }
import ./warmth { Balance, Link, Temperatures, Unrounded, slack }

pub type Goal = warmer | cooler

pub fn Goal.prefers(self, temperature: Int, over: Int) -> Bool {
  match self {
    :warmer => temperature > over
    :cooler => temperature < over
  }
}

fn Goal.is_met_at(self, temperature: Unrounded, room: Survey) -> Bool {
  @prefers(warmth.rounded(temperature), over: room.temperature)
}

pub data Forecast {
  layout: read Layout,
  airflow: read Airflow,
  rooms: [Survey],
  outside: Temperatures,
}

// What a mend adds to the balance of each room that it touches.
type Changes = Map<RoomNumber, Balance>

pub fn Forecast.is_cooler_unheated(self, room: Survey) -> Bool {
  if room.balance.watts == 0 { return false }
  @helps(room, Map.of_pairs([(room.number, Balance { watts: -room.balance.watts })]), :cooler)
}

pub fn Forecast.is_worth_mending(self, room: Survey, blocks: Set<Position>, goal: Goal) -> Bool {
  if blocks.is_empty() { return false }
  var changes = @changes_to_walls(blocks)

  // A room that stays alone will lie between these two, and following the wind again is slow.
  var own = @balance_with(changes, room.number)
  if own.to_rooms.is_empty() {
    helps_in_draft = goal.is_met_at(own.alone(@outside), room)
    own.add_draft(-Int(room.strongest_draft()))
    if helps_in_draft == goal.is_met_at(own.alone(@outside), room) { return helps_in_draft }
  }

  for number, speed in @drafts_after(@airflow.speeds_once_plugged(@layout, blocks)) {
    edit change = changes.get_or_insert(number, Balance {})
    change.add_draft(Int(speed) - @rooms[number].strongest_draft())
  }

  @helps(room, changes, goal)
}

// That includes the heaters which would be set to work by plugging their holes.
fn Forecast.changes_to_walls(self, blocks: Set<Position>) -> Changes {
  var changes = Map<RoomNumber, Balance>()
  for face in envelope.faces_through(@layout, blocks) {
    edit change = changes.get_or_insert(face.room, Balance {})
    if face.before is some(before) { change.add_faces(before, -1) }
    if face.after is some(after) { change.add_faces(after, 1) }
  }

  for number, edit change in changes {
    change.watts = @rooms[number].in_holes.sum(item => Int(item.heat) * Int(blocks.has(item.at)))
  }

  changes
}

// The strongest draft in each room that has one of these cells, if they had these speeds.
fn Forecast.drafts_after(self, speeds: Map<Position, Speed>) -> Map<RoomNumber, Speed> {
  var strongest = Map<RoomNumber, Speed>()
  for p, speed in speeds {
    number = @layout.room_at(p) else continue
    edit fastest = strongest.get_or_insert_by(number, () => {
      @rooms[number].drafts.first_where(draft => not speeds.has(draft.inlet))?.speed else 0
    })

    fastest = max(fastest, speed)
  }

  strongest
}

fn Forecast.balance_with(self, changes: Changes, number: RoomNumber) -> Balance {
  change = changes.get(number) else return @rooms[number].balance
  @rooms[number].balance.plus(change)
}

fn Forecast.helps(self, room: Survey, changes: Changes, goal: Goal) -> Bool {
  joined = @joined_to(room, changes)
  if joined.size == 1 { return goal.is_met_at(joined[0].alone(@outside), room) }

  // The next judgement will settle the rooms in another order, with other rounding errors.
  settled = warmth.settle(joined, @outside)[0]
  goal.is_met_at(settled - slack / 2, room) and goal.is_met_at(settled + slack / 2, room)
}

// The changed balances of a room and of all that it's then joined to, numbered afresh from it.
fn Forecast.joined_to(self, room: Survey, changes: Changes) -> List<Balance> {
  var numbers = Map.of_pairs([(room.number, ())]), joined = List<Balance>()
  while joined.size < numbers.size {
    var balance = @balance_with(changes, numbers.key_at(joined.size))
    for edit link in balance.to_rooms { link.room = numbers.position_or_insert(link.room, ()) }
    joined.push(balance)
  }

  joined
}
