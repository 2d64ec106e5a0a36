// Chooses the blocks to blame for the faces of a room that don't insulate enough.
import ./envelope { Face }
import ./failures { Failure }
import ./layout { Layout }
import ./space { Position }
import ./survey { Survey }

pub data InsulationBlame { layout: read Layout, vents_in_use: Frozen<Set<Position>> }

// `least` is the insulation that each face needs.
pub fn InsulationBlame.failures(self, room: Survey, least: Size) -> List<Failure> {
  claim result.is_empty() == every face in room.faces { face.insulation >= least }

  var poor = List<Face>(), thin = List<Face>(), to_mend = List<Position>()
  for face in room.faces {
    if face.insulation >= least { continue }
    if @blocks_to_mend(room, face, least) is some(blocks) {
      poor.push(face)
      to_mend.extend(blocks)
    } else {
      thin.push(face)
    }
  }

  var failures = List<Failure>()
  if poor.min_by(face => face.insulation) is some(weakest) {
    failures.push(Failure.blaming(:poorly_insulated(weakest.insulation, least), to_mend))
  }

  if thin.min_by(face => face.insulation) is some(weakest) {
    innermost = thin.map(face => face.block)
    failures.push(Failure.blaming(:too_thin(weakest.insulation, least), innermost))
  }

  failures
}

// A block or a hole on a face's line, and what mending it would add to the face's insulation.
type Layer { block: Position, gain: Int }

// Returns none if the face is too thin to reach `least`.
fn InsulationBlame.blocks_to_mend(self, room: Survey, face: Face, least: Int) -> List<Position>? {
  lacking = least - face.insulation
  if not @vents_in_use.has(face.block) and envelope.gain(@layout, face.block) >= lacking {
    return [face.block]
  }

  var layers =
    envelope.layers(@layout, face).map(p => Layer { block: p, gain: envelope.gain(@layout, p) })
  if edit layers.last_where(layer => @layout.at(layer.block) is :outdoors) is some(hole) {
    hole.gain += envelope.insulation_behind(@layout, room.number, hole.block, face.outward)
      else lacking
  }

  blocks = try enough_of(layers, face, lacking)
  if not blocks.any(p => @vents_in_use.has(p)) { return blocks }

  // A flue that's in use is only blamed if the face can't do without mending it.
  enough_of(layers.filter(layer => not @vents_in_use.has(layer.block)), face, lacking) else blocks
}

// The innermost layer if that makes up what a face lacks, or else as many as it takes, from the
// weakest.
fn enough_of(layers: [Layer], face: Face, lacking: Int) -> List<Position>? {
  if layers.any(layer => layer.block == face.block and layer.gain >= lacking) {
    return [face.block]
  }

  var gained = 0, blocks = List<Position>()
  for layer in layers.filter(layer => layer.gain > 0).sorted_by(layer => -layer.gain) {
    blocks.push(layer.block)
    gained += layer.gain
    if gained >= lacking { return blocks }
  }

  none
}
