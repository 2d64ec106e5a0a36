// Chooses the blocks to blame for the faces of a room that don't insulate enough.
import ./envelope { Face }
import ./failures { Failure }
import ./layout { Layout }
import ./space { Position }
import ./survey { Survey }

pub data InsulationBlame { layout: read Layout, vents_in_use: Frozen<Set<Position>> }

// `least` is the insulation that each face needs.
pub fn InsulationBlame.failures(self, room: Survey, least: Size) -> List<Failure> {
  claim result.is_empty() == every face in room.faces { face.insulation >= least }

  var poor = List<Face>(), thin = List<Face>(), to_mend = List<Position>()
  for face in room.faces {
    if face.insulation >= least { continue }
    if @blocks_to_mend(room, face, least) is some(blocks) {
      poor.push(face)
      to_mend.extend(blocks)
    } else {
      thin.push(face)
    }
  }

  var failures = List<Failure>()
  if poor.min_by(face => face.insulation) is some(weakest) {
    failures.push(Failure.blaming(:poorly_insulated(weakest.insulation, least), to_mend))
  }

  if thin.min_by(face => face.insulation) is some(weakest) {
    innermost = thin.map(face => face.block)
    failures.push(Failure.blaming(:too_thin(weakest.insulation, least), innermost))
  }

  failures
}

// A block or a hole on a face's line, and what mending it would add to the face's insulation.
type Layer { block: Position, gain: Int }

// The innermost layer if mending that is enough, or else as many layers as it takes, from the
// weakest. A vent that's in use is only among them if the face can't do without mending it. Returns
// none if the face is too thin to reach `least`.
fn InsulationBlame.blocks_to_mend(self, room: Survey, face: Face, least: Int) -> List<Position>? {
  lacking = least - face.insulation
  is_innermost_enough = envelope.gain(@layout, face.block) >= lacking
  if is_innermost_enough and not @vents_in_use.has(face.block) { return [face.block] }

  var layers =
    envelope.layers(@layout, face).map(p => Layer { block: p, gain: envelope.gain(@layout, p) })

  // Once a hole is plugged, the face's line goes on behind it. If that leads back into the room,
  // the face has no insulation to meet, so the plug is all that it takes.
  if edit layers.last_where(layer => @layout.at(layer.block) is :outdoors) is some(hole) {
    behind = envelope.insulation_behind(@layout, room.number, hole.block, face.outward)
      else return [hole.block]
    hole.gain += behind
  }

  layers.retain(layer => layer.gain > 0)
  layers.sort_by(layer => -layer.gain)
  blocks = if is_innermost_enough { [face.block] } else { try enough_of(layers, lacking) }
  if not blocks.any(p => @vents_in_use.has(p)) { return blocks }
  enough_of(layers.filter(layer => not @vents_in_use.has(layer.block)), lacking) else blocks
}

// As many of the first layers as it takes to make up what a face lacks, or none if they fall short.
fn enough_of(layers: [Layer], lacking: Int) -> List<Position>? {
  var gained = 0, blocks = List<Position>()
  for layer in layers {
    blocks.push(layer.block)
    gained += layer.gain
    if gained >= lacking { return blocks }
  }

  none
}
