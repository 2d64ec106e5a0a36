// Turns a report, so that what was found in a north wind fits the site as it was given.
part of report

import ./space { Turns, undoing }

pub fn Report.turned(self, turns: Turns) -> Report {
  claim every p: Position {
    result.has_room_at(p) == @has_room_at(p.turned(undoing(turns)))
  }

  claim if @shares_no_cell() { result.shares_no_cell() }
  claim if @lists_cells_once() { result.lists_cells_once() }
  claim if @shares_no_furnishing() { result.shares_no_furnishing() }
  claim if @flues_are_blamed() { result.flues_are_blamed() }
  claim if @passes_heat_fairly() { result.passes_heat_fairly() }
  claim result.has_verdicts_of(self)

  Report {
    rooms: @rooms.map(room => room.turned(turns)),
    strays: @strays.map(stray => turned_stray(stray, turns)),
  }
}

fn Room.turned(self, turns: Turns) -> Room {
  claim every p: Position { result.cells.has(p) == @cells.has(p.turned(undoing(turns))) }
  claim has_no_repeats(result.cells) == has_no_repeats(@cells)

  Room {
    verdict: @verdict,
    cells: turned_all(@cells, turns),
    furnishings: @furnishings,
    drafts: @drafts.map(draft => turned_draft(draft, turns)),
    smoke: @smoke.map(smoke => Smoke { ..smoke, block: smoke.block.turned(turns) }),
    checks: @checks.map(check => check.turned(turns)),
    neighbors: @neighbors,
  }
}

fn Check.turned(self, turns: Turns) -> Check {
  claim if @flues_are_blamed() { result.flues_are_blamed() }

  failures = @failures.map(failure => {
    Failure { ..failure, blocks: turned_all(failure.blocks, turns) }
  })

  flues = @flues.map(flue => Flue { ..flue, blocks: turned_all(flue.blocks, turns) })
  Check { room_type: @room_type, failures, flues }
}

fn turned_draft(draft: Draft, turns: Turns) -> Draft {
  Draft {
    speed: draft.speed,
    inlet: draft.inlet.turned(turns),
    path: turned_all(draft.path, turns),
  }
}

fn turned_stray(stray: Stray, turns: Turns) -> Stray {
  Stray {
    furnishing: stray.furnishing,
    reason: match stray.reason {
      :walled_in(block) => :walled_in(block.turned(turns))
      :outdoors(path) => :outdoors(turned_all(path, turns))
      :faces_outdoors(path) => :faces_outdoors(turned_all(path, turns))
      :between_rooms(block) => :between_rooms(block.turned(turns))
    },
  }
}

fn turned_all(positions: [Position], turns: Turns) -> List<Position> {
  claim every p: Position { result.has(p) == positions.has(p.turned(undoing(turns))) }

  positions.map(p => p.turned(turns))
}
