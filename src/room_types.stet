// What a room needs to count as a type, and which of those requirements it fails.
import json { Json }
import ./airflow { Speed }
import ./blame { Blame }
import ./failures { Failure }
import ./furnishings { Furnishing }
import ./survey { Survey }
import ./warmth { Celsius }

pub data RoomType is Json {
  name: Text,
  min_cells: Size = 0,
  max_cells: Size? = none,
  needs: Map<Text, Size> = Map(),  // The least number of each kind of furnishing.
  forbids: List<Text> = [],
  needs_roof: Bool = true,
  min_insulation: Size = 0,  // Of every face.
  max_draft: Speed? = none,
  allows_smoke: Bool = false,
  min_temperature: Celsius? = none,
  max_temperature: Celsius? = none,
}

// `all` are the building's furnishings.
internal spec fn RoomType.is_met_by(self, room: Survey, all: [Furnishing]) -> Bool {
  @fits_size(room)
    and @has_furnishings(room, all)
    and @is_sheltered(room)
    and @fits_temperature(room)
}

spec fn RoomType.fits_size(self, room: Survey) -> Bool {
  room.cells.size >= @min_cells and if @max_cells is some(most) { room.cells.size <= most }
}

spec fn RoomType.has_furnishings(self, room: Survey, all: [Furnishing]) -> Bool {
  (every kind, least in @needs { count_in(room, all, kind) >= least })
    and every kind in @forbids { count_in(room, all, kind) == 0 }
}

spec fn count_in(room: Survey, all: [Furnishing], kind: Text) -> Int {
  room.furnishings.count(number => number < all.size and all[number].kind == kind)
}

spec fn RoomType.is_sheltered(self, room: Survey) -> Bool {
  (if @needs_roof { room.bare_ceilings.size == 0 })
    and (every face in room.faces { face.insulation >= @min_insulation })
    and (if @max_draft is some(most) {
      every draft in room.drafts { draft.speed <= most }
    })
    and (@allows_smoke or room.smoke.size == 0)
}

spec fn RoomType.fits_temperature(self, room: Survey) -> Bool {
  (if @min_temperature is some(least) { room.temperature >= least })
    and (if @max_temperature is some(most) { room.temperature <= most })
}

// Returns each requirement that a room fails. `furnishings` are all of the building's.
internal fn RoomType.failures(
  self,
  room: Survey,
  furnishings: [Furnishing],
  blame: Blame,
) -> List<Failure> {
  claim result.is_empty() == @is_met_by(room, furnishings)

  @size_failures(room)
    + @furnishing_failures(room, furnishings)
    + @shelter_failures(room, blame)
    + @temperature_failures(room, furnishings, blame)
}

fn RoomType.size_failures(self, room: Survey) -> List<Failure> {
  claim result.is_empty() == @fits_size(room)

  var failures = List<Failure>()
  cells = room.cells.size
  if cells < @min_cells {
    failures.push(Failure { reason: :too_small(cells, @min_cells) })
  }

  if @max_cells is some(most) and cells > most {
    failures.push(Failure { reason: :too_large(cells, most) })
  }

  failures
}

fn RoomType.furnishing_failures(self, room: Survey, all: [Furnishing]) -> List<Failure> {
  claim result.is_empty() == @has_furnishings(room, all)

  var failures = List<Failure>()
  for kind, least in @needs {
    count = room.furnishings.count(number => all[number].kind == kind)
    if count < least {
      failures.push(Failure { reason: :lacks(kind, count, least) })
    }
  }

  for kind in @forbids {
    found = room.furnishings.filter(number => all[number].kind == kind)
    if not found.is_empty() {
      failures.push(Failure { reason: :forbidden(kind), furnishings: found })
    }
  }

  failures
}

fn RoomType.shelter_failures(self, room: Survey, blame: Blame) -> List<Failure> {
  claim result.is_empty() == @is_sheltered(room)

  var failures = List<Failure>()
  if @needs_roof and not room.bare_ceilings.is_empty() {
    failures.push(Failure.blaming(:unroofed, room.bare_ceilings))
  }

  failures += blame.insulation.failures(room, @min_insulation)
  if @max_draft is some(most) {
    strong = room.drafts.filter(draft => draft.speed > most)
    if strong.first() is some(worst) {
      failures.push(Failure.blaming(:drafty(worst.speed, most), strong.map(draft => draft.inlet)))
    }
  }

  if not @allows_smoke and not room.smoke.is_empty() { failures.push(blame.smoke.failure(room)) }
  failures
}

fn RoomType.temperature_failures(
  self,
  room: Survey,
  all: [Furnishing],
  blame: Blame,
) -> List<Failure> {
  claim result.is_empty() == @fits_temperature(room)

  var failures = List<Failure>()
  if @min_temperature is some(least) and room.temperature < least {
    failures.push(blame.temperature.too_cold(room, least))
  }

  if @max_temperature is some(most) and room.temperature > most {
    failures.push(blame.temperature.too_warm(room, most, all))
  }

  failures
}
