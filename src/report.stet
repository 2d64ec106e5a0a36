// What the judge finds.
import json { Json }
import ./drafts { Draft }
import ./furnishings { FurnishingNumber, Stray }
import ./room_types { Failure }
import ./smoke { Smoke }
import ./space { Position, Turns }
import ./warmth { Comfort }

pub data Report is Json { rooms: List<Room>, strays: List<Stray> }

pub data Room {
  verdict: Verdict,
  cells: List<Position>,
  furnishings: List<FurnishingNumber>,
  drafts: List<Draft>,  // With the strongest first.
  smoke: List<Smoke>,
  checks: List<Check>,  // One for each room type, in the order that they were given.
}

pub data Verdict { room_type: Text?, comfort: Comfort, temperature: Int }

// A room qualifies as the type if there are no failures.
pub data Check { room_type: Text, failures: List<Failure> }

pub fn Report.room_at(self, p: Position) -> read Room? {
  @rooms.first_where(room => room.cells.has(p))
}

// Sorts the rooms, their cells and the blamed blocks, so that their order doesn't follow the wind.
pub fn Report.sort(edit self) {
  for edit room in @rooms {
    room.cells.sort_by(reading_order)
    for edit check in room.checks {
      for edit failure in check.failures { failure.blocks.sort_by(reading_order) }
    }
  }

  @rooms.sort_by(room => reading_order(room.cells[0]))
}

fn reading_order(p: Position) -> (Int, Int, Int) { (p.z, p.y, p.x) }

pub fn Report.turned(self, turns: Turns) -> Report {
  Report {
    rooms: @rooms.map(room => room.turned(turns)),
    strays: @strays.map(stray => turned_stray(stray, turns)),
  }
}

fn Room.turned(self, turns: Turns) -> Room {
  Room {
    verdict: @verdict,
    cells: turned_all(@cells, turns),
    furnishings: @furnishings,
    drafts: @drafts.map(draft => turned_draft(draft, turns)),
    smoke: @smoke.map(smoke => Smoke { ..smoke, block: smoke.block.turned(turns) }),
    checks: @checks.map(check => check.turned(turns)),
  }
}

fn Check.turned(self, turns: Turns) -> Check {
  failures = @failures.map(failure => {
    Failure { reason: failure.reason, blocks: turned_all(failure.blocks, turns) }
  })

  Check { room_type: @room_type, failures }
}

fn turned_draft(draft: Draft, turns: Turns) -> Draft {
  Draft {
    speed: draft.speed,
    inlet: draft.inlet.turned(turns),
    path: turned_all(draft.path, turns),
  }
}

fn turned_stray(stray: Stray, turns: Turns) -> Stray {
  Stray {
    furnishing: stray.furnishing,
    reason: match stray.reason {
      :walled_in(block) => :walled_in(block.turned(turns))
      :outdoors(path) => :outdoors(turned_all(path, turns))
    },
  }
}

fn turned_all(positions: [Position], turns: Turns) -> List<Position> {
  positions.map(p => p.turned(turns))
}
