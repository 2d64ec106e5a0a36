// Finds how much warmer some extra heat makes each room, when they all pass heat to each other.
//
// That's a system of linear equations, with up to a million unknowns, and with conductances that
// may be a billion times apart. Letting each room settle in turn would take far too many rounds.
// So this uses conjugate gradients, preconditioned by Kyng and Sachdeva's approximate elimination,
// which takes a few dozen rounds whatever the walls are made of.
import random

const tolerance = 1e-11  // In degrees.

// A way for heat to pass between two rooms.
pub data Wire { from: Size, to: Size, conductance: F64 }

pub type Network {
  to_outside: List<F64>,  // Each room's conductance to all that isn't a room.
  wires: List<Wire>,
  pivots: List<F64>,   // All of each room's conductance, when it was eliminated.
  shares: List<Wire>,  // Their wires then, in that order, each as a fraction of its pivot.
}

// Each room has to lose heat to the outside, if only by way of others.
pub fn Network.new(take to_outside: List<F64>, take wires: List<Wire>) -> Network {
  // A random order keeps the rooms' wires few. The seed is fixed, so a site always has one verdict.
  var rng = random.new(0), rooms = List.filled_by(to_outside.size, room => room)
  rng.shuffle(edit rooms)
  var turns = List.filled(rooms.size, 0)
  for turn, room in rooms { turns[room] = turn }

  var left = Remainder { turns, to_outside, wires: List.filled(rooms.size, List<Wire>()) }
  for wire in wires { left.add(wire) }

  var pivots = List.filled(rooms.size, 0.0), shares = List<Wire>()
  for room in rooms {
    star = merged(replace(edit left.wires[room], []))
    total = left.to_outside[room] + star.sum(wire => wire.conductance)
    pivots[room] = total
    for wire in star {
      shares.push(Wire { ..wire, conductance: wire.conductance / total })
    }

    left.bypass(star, total, edit rng)
  }

  Network { to_outside, wires, pivots, shares }
}

// The rooms that are still to be eliminated. A wire is kept by the end whose turn comes first.
type Remainder { turns: List<Int>, to_outside: List<F64>, wires: List<List<Wire>> }

fn Remainder.add(edit self, wire: Wire) {
  if @turns[wire.from] < @turns[wire.to] {
    @wires[wire.from].push(wire)
  } else {
    @wires[wire.to].push(Wire { ..wire, from: wire.to, to: wire.from })
  }
}

// Makes one wire of all those to the same room, and puts the weakest first.
fn merged(take wires: List<Wire>) -> List<Wire> {
  wires.sort_by(wire => wire.to)
  wires
    .chunks_by(wire => wire.to)
    .map(same => Wire { ..same[0], conductance: same.sum(wire => wire.conductance) })
    .sorted_by(wire => wire.conductance)
}

// Joins a room's neighbors to each other, in place of the room. To be exact would take a wire for
// each pair, so each neighbor gets just one, to a stronger neighbor that's drawn by its strength.
fn Remainder.bypass(edit self, star: [Wire], total: F64, edit rng: random.Rng) {
  var from_here = List.filled(star.size + 1, 0.0)
  for i, wire in reverse star { from_here[i] = from_here[i + 1] + wire.conductance }

  for i, wire in star {
    share = wire.conductance / total
    @to_outside[wire.to] += share * @to_outside[wire.from]
    if i == star.size - 1 { break }
    stronger = from_here[i + 1]
    drawn = rng.float() * stronger
    other = i + 1 + from_here[i + 2..].partition_point(rest => rest > drawn)
    @add(Wire { from: wire.to, to: star[other].to, conductance: share * stronger })
  }
}

// The rise in each room's temperature at which it loses the heat that it's given.
pub fn Network.rises(self, take heat: List<F64>) -> List<F64> {
  var rises = List.filled(heat.size, 0.0), direction = List.filled(heat.size, 0.0)
  var error_before = 1.0
  loop {
    estimate = @rough_rises(copy heat)
    if estimate.all(rise => rise.abs() < tolerance) { return rises }
    error = dot(estimate, heat)
    for room, edit part in direction { part = estimate[room] + part * error / error_before }
    error_before = error

    lost = @losses(direction)
    step = error / dot(direction, lost)
    if not step.is_finite() { panic("every room loses heat to the outside") }
    for room in 0..heat.size {
      rises[room] += step * direction[room]
      heat[room] -= step * lost[room]
    }
  }
}

// What the rises would be if the elimination had been exact.
fn Network.rough_rises(self, take heat: List<F64>) -> List<F64> {
  for share in @shares { heat[share.to] += share.conductance * heat[share.from] }
  var rises = heat
  for room, pivot in @pivots { rises[room] /= pivot }
  for share in reverse @shares { rises[share.from] += share.conductance * rises[share.to] }
  rises
}

fn Network.losses(self, rises: [F64]) -> List<F64> {
  var lost = List.filled_by(rises.size, room => @to_outside[room] * rises[room])
  for wire in @wires {
    flow = wire.conductance * (rises[wire.from] - rises[wire.to])
    lost[wire.from] += flow
    lost[wire.to] -= flow
  }

  lost
}

fn dot(a: [F64], b: [F64]) -> F64 {
  var total = 0.0
  for i, x in a { total += x * b[i] }
  total
}
