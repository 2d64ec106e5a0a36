// The temperatures that the rooms settle at, and how those feel.
import ./airflow { Speed }
import ./envelope { Face }
import ./layout { RoomNumber }
import ./network { Network, Wire }

pub type Celsius = i16 where it >= -273

pub data Temperatures { air: Celsius, ground: Celsius }

// A temperature before it's rounded down, in trillionths of a degree.
pub type Unrounded = i128

pub const degree: Unrounded = 1_000_000_000_000

// Rooms with neighbors are settled to well within this, and then raised by it. So one that belongs
// at a whole degree isn't rounded down to the next.
pub const slack: Unrounded = degree / 100_000_000

pub fn rounded(temperature: Unrounded) -> Int { Int(temperature.floor_div(degree)) }

// Conductances are in mW/K, and whole numbers, so the order of a sum can't change a verdict.
const surface_insulation = 2  // The still air on any surface, so that a hole's loss is finite.
const conductance_per_speed = 50
const conductance_per_leak = 500

fn conductance(face: Face) -> Int {
  10_000.ceil_div(face.insulation + surface_insulation) + conductance_per_leak * Int(face.leak)
}

// What heats a room, and its conductance to all that's around it. It can also be a change in those,
// and then any of them may be negative.
pub data Balance {
  watts: Int = 0,
  to_air: Int = 0,
  to_ground: Int = 0,
  to_rooms: List<Link> = [],  // A room may have several of these, which add up.
}

pub data Link { room: RoomNumber, conductance: Int }

pub fn Balance.new(faces: [Face], draft: Speed, watts: Size) -> Balance {
  claim result.watts == watts

  var balance = Balance { watts }
  for face in faces { balance.add_faces(face, 1) }
  balance.add_draft(draft)
  balance.to_rooms = merged(take balance.to_rooms)
  balance
}

// A count of -1 takes a face away.
pub fn Balance.add_faces(edit self, face: Face, count: Int) {
  added = count * conductance(face)
  match face.surroundings {
    :air => @to_air += added
    :ground => @to_ground += added
    :room(room) => @to_rooms.push(Link { room, conductance: added })
  }
}

pub fn Balance.add_draft(edit self, speed: Int) { @to_air += conductance_per_speed * speed }

pub fn Balance.conductance(self) -> Int {
  @to_air + @to_ground + @to_rooms.sum(link => link.conductance)
}

pub fn Balance.plus(self, change: Balance) -> Balance {
  Balance {
    watts: @watts + change.watts,
    to_air: @to_air + change.to_air,
    to_ground: @to_ground + change.to_ground,
    to_rooms: merged(@to_rooms + change.to_rooms),
  }
}

// One link for each room, in the order of their numbers.
fn merged(take links: List<Link>) -> List<Link> {
  links.sort_by(link => link.room)
  links
    .chunks_by(link => link.room)
    .map(same => Link { room: same[0].room, conductance: same.sum(link => link.conductance) })
}

// How many mW more a room gets than it loses, at these temperatures.
pub fn Balance.surplus(
  self,
  own: Unrounded,
  outside: Temperatures,
  of_room: fn(RoomNumber) -> Unrounded,
) -> F64 {
  var heat = degree * 1000 * @watts
    + (degree * outside.air - own) * @to_air
    + (degree * outside.ground - own) * @to_ground
  for link in @to_rooms { heat += (of_room(link.room) - own) * link.conductance }
  F64(heat) / F64(degree)
}

// The temperature at which a room without neighbors loses as much heat as it's given. It's exact.
pub fn Balance.alone(self, outside: Temperatures) -> Unrounded {
  require @watts >= 0 and @to_air >= 0 and @to_ground >= 0 and @to_air + @to_ground > 0

  // A room is never colder than all that's around it, and only a heater makes it warmer than that.
  claim result >= degree * min(outside.air, outside.ground)
  claim if @watts == 0 { result <= degree * max(outside.air, outside.ground) }

  heat = @watts * 1000 + @to_air * outside.air + @to_ground * outside.ground
  (degree * heat).floor_div(@to_air + @to_ground)
}

// The temperatures at which every room loses as much heat as it's given. Any two rooms have to
// agree on the conductance between them.
pub fn settle(rooms: [Balance], outside: Temperatures) -> List<Unrounded> {
  claim result.size == rooms.size
  claim are_within_bounds(result, rooms, outside)

  var settled = solve(rooms, outside)
  for number, room in rooms {
    settled[number] = if room.to_rooms.is_empty() {
      room.alone(outside)
    } else {
      settled[number] + slack
    }
  }

  within_bounds(settled, rooms, outside)
}

// The solver works in floats. So what its answer leaves over is worked out exactly, and solved for
// again, until that makes no difference.
fn solve(rooms: [Balance], outside: Temperatures) -> List<Unrounded> {
  claim result.size == rooms.size

  var wires = List<Wire>(), found = List.filled(rooms.size, Unrounded(0))
  for from, room in rooms {
    for link in room.to_rooms {
      if link.room < from { continue }
      wires.push(Wire { from, to: link.room, conductance: F64(link.conductance) })
    }
  }

  network = Network(rooms.map(room => F64(room.to_air + room.to_ground)), wires)
  loop {
    left_over = List.filled_by(rooms.size, number => {
      rooms[number].surplus(found[number], outside, other => found[other])
    })

    rises = network.rises(left_over).map(unrounded)
    for number, rise in rises { found[number] += rise }
    if rises.all(rise => rise.abs() < slack / 10) { return found }
  }
}

fn unrounded(degrees: F64) -> Unrounded {
  whole = degrees.to_int() else panic("no heater is that strong")
  fraction = ((degrees - F64(whole)) * F64(degree)).to_int() else panic("it's less than a degree")
  degree * whole + fraction
}

// No room is colder than both the air and the ground, and one without a heater is no warmer than
// the warmest of the air, the ground and its neighbors.
pub spec fn are_within_bounds(found: [Unrounded], rooms: [Balance], outside: Temperatures) -> Bool {
  found.size == rooms.size and every number, room in rooms {
    found[number] >= degree * min(outside.air, outside.ground)
      and (room.watts != 0
        or found[number] <= degree * max(outside.air, outside.ground)
        or any link in room.to_rooms {
          link.room < found.size and found[number] <= found[link.room]
        })
  }
}

// The true temperatures are within those bounds, so this only takes away rounding errors. One of
// those could put a closet a whole degree above the room around it, once both were rounded down.
fn within_bounds(found: [Unrounded], rooms: [Balance], outside: Temperatures) -> List<Unrounded> {
  require found.size == rooms.size
  claim are_within_bounds(result, rooms, outside)

  var bounded = found.map(own => max(own, degree * min(outside.air, outside.ground)))
  loop {
    lowered = List.filled_by(rooms.size, number => {
      at_most_warmest(bounded[number], rooms[number], bounded, outside)
    })

    if lowered == bounded { return bounded }
    bounded = lowered
  }
}

fn at_most_warmest(
  own: Unrounded,
  room: Balance,
  found: [Unrounded],
  outside: Temperatures,
) -> Unrounded {
  claim result == own or degree * max(outside.air, outside.ground) <= result < own
  claim room.watts != 0
    or result <= degree * max(outside.air, outside.ground)
    or any link in room.to_rooms { link.room < found.size and result <= found[link.room] }

  if room.watts != 0 { return own }
  var warmest = degree * max(outside.air, outside.ground)
  for link in room.to_rooms { warmest = max(warmest, found[link.room]) }
  min(own, warmest)
}

pub type Comfort = freezing | cold | chilly | warm | hot

pub table comfort(temperature: Int) -> Comfort {
  ..0    => :freezing
  0..10  => :cold
  10..18 => :chilly
  18..28 => :warm
  else   => :hot
}
