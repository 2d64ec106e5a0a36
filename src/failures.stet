// Why a room doesn't count as a type, and what's to blame for it.
import ./furnishings { FurnishingNumber }
import ./space { Position }

pub type Reason =
  | too_small(cells: Int, least: Int)
  | too_large(cells: Int, most: Int)
  | lacks(kind: Text, count: Int, least: Int)
  | forbidden(kind: Text)
  | unroofed
  | poorly_insulated(weakest: Int, least: Int)
  | too_thin(weakest: Int, least: Int)  // Of the faces that better blocks wouldn't cure.
  | drafty(speed: Int, most: Int)
  | smoky
  | too_cold(temperature: Int, least: Int)
  | too_warm(temperature: Int, most: Int)

// No block is to blame for a room's size, for a furnishing that it lacks, or for a temperature that
// mending wouldn't change.
pub data Failure {
  reason: Reason,
  blocks: List<Position> = [],               // The blocks and holes to mend.
  furnishings: List<FurnishingNumber> = [],  // The furnishings to take away.
}

// Lists each block once, though several faces or fires may blame it.
pub fn Failure.blaming(take reason: Reason, blocks: [Position]) -> Failure {
  Failure { reason, blocks: Set.of(blocks).keys() }
}

pub spec fn is_to_be_filled(failures: [Failure], p: Position) -> Bool {
  any failure in failures { failure.reason is not :smoky and failure.blocks.has(p) }
}

// What's blamed for smoke is left out, since its mend may be a flue or a windbreak.
pub fn places_to_fill(failures: [Failure]) -> List<Position> {
  claim every p in result { is_to_be_filled(failures, p) }

  var places = List<Position>()
  for failure in failures {
    if failure.reason is not :smoky { places.extend(failure.blocks) }
  }

  places
}
