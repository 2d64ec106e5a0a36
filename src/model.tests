// A slow and plain model of the rules in README.md and NOTES.md. It shares only data types with the
// library, and it doesn't turn the building, so it also checks that the rules are the same in every
// wind.
import ./building { Material }
import ./cabins {
  altered_grooved_hut, cabin, cabin_types, fitted_house, house, overhung_cabin, pillared_cabin,
  thick_walled, vented_cabin,
}
import ./drafts { Draft }
import ./failures { Reason }
import ./furnishings { Furnishing }
import ./neighbors { Neighbor }
import ./report { Check }
import ./room_types { RoomType }
import ./shelter
import ./site { Site }
import ./space { Position }

type Spot = (Int, Int, Int)

const types: List<RoomType> = cabin_types + [thick_walled]

const up: Spot = (0, 0, 1)
const down: Spot = (0, 0, -1)
const sides: List<Spot> = [(0, -1, 0), (1, 0, 0), (0, 1, 0), (-1, 0, 0)]
const steps: List<Spot> = sides + [up, down]

fn spot(p: Position) -> Spot { (p.x, p.y, p.z) }

fn plus(a: Spot, b: Spot) -> Spot { (a.0 + b.0, a.1 + b.1, a.2 + b.2) }

fn minus(a: Spot) -> Spot { (-a.0, -a.1, -a.2) }

fn box(low: Spot, high: Spot) -> List<Spot> {
  var spots = List<Spot>()
  for x in low.0..=high.0 {
    for y in low.1..=high.1 {
      for z in low.2..=high.2 { spots.push((x, y, z)) }
    }
  }

  spots
}

// The start, and all that it leads to.
fn closure(starts: [Spot], can_step: fn(Spot, Spot) -> Bool) -> Set<Spot> {
  var found = Set.of(starts), fresh = copy starts
  while fresh.pop() is some(from) {
    for step in steps {
      to = plus(from, step)
      if found.has(to) or not can_step(to, step) { continue }
      found.add(to)
      fresh.push(to)
    }
  }

  found
}

type Model {
  site: Site,
  map: Set<Spot>,
  blocks: Map<Spot, Material>,
  filled: Set<Spot> = Set(),
  enclosed: Set<Spot> = Set(),
  speeds: Map<Spot, Int> = Map(),
}

fn Model.new(site: Site) -> Model {
  var model = Model { site, map: Set(), blocks: Map() }
  for p in site.building.cells.bounds.positions() {
    model.map.add(spot(p))
    if site.building.cells.at(p) is :block(material) { model.blocks[spot(p)] = material }
  }

  high = site.building.cells.bounds.high
  room_to_move = Set.of(box((-3, -3, 0), (high.x + 3, high.y + 3, high.z + 3)))
  cubes = closure([(0, 0, high.z + 1)], (to, _) => {
    room_to_move.has(to) and box(to, plus(to, (1, 1, 1))).all(p => model.material(p) is none)
  })

  model.filled = Set.of(cubes.keys().flat_map(corner => box(corner, plus(corner, (1, 1, 1)))))
  model.enclosed = Set.of(model.map.keys().filter(p => {
    not model.blocks.has(p)
      and not model.filled.has(p)
      and steps.all(step => not model.filled.has(plus(p, step)))
  }))

  model.speeds = model.blow(Map())
  model
}

fn Model.is_ground(self, p: Spot) -> Bool { p.2 < @site.building.buried_layers and not @map.has(p) }

fn Model.material(self, p: Spot) -> Material? {
  if @is_ground(p) { @site.building.ground } else { @blocks.get(p) }
}

fn Model.is_outdoors(self, p: Spot) -> Bool { @material(p) is none and not @enclosed.has(p) }

fn Model.upwind(self) -> Spot { sides[Int(@site.wind.from)] }

fn Model.outdoor_speed(self, p: Spot, is_head_on: Bool) -> Int {
  var source = p
  while @map.has(source) and @is_outdoors(source) { source = plus(source, @upwind()) }
  is_exposed = @is_outdoors(source) and (source != p or @map.has(plus(p, minus(@upwind()))))
  Int(@site.wind.speed) * if is_head_on and is_exposed { 100 } else { 25 }
}

// The speed of the air that leaves `source`, which is one step from the cell that it enters.
fn Model.offer(self, speeds: Map<Spot, Int>, source: Spot, step: Spot) -> Int {
  if @is_outdoors(source) { return @outdoor_speed(source, step == @upwind()) }
  (speeds.get(source) else 0) * (if @enclosed.has(source) { 90 } else { 100 }) / 100
}

fn Model.leak(self, p: Spot) -> Int { Int(@material(p)?.leak else 100) }

// Raises each indoor cell's speed to the best that a neighbor offers, until nothing changes. The
// cells of `held` keep the speeds that they have there.
fn Model.blow(self, held: Map<Spot, Int>, has_wind: Bool = true) -> Map<Spot, Int> {
  open = @map.keys().filter(p => not @is_outdoors(p) and @leak(p) > 0 and not held.has(p))
  var speeds = copy held
  loop {
    before = copy speeds
    for p in open {
      offers = steps.map(step => {
        source = plus(p, step)
        if @is_outdoors(source) and not has_wind { 0 } else { @offer(before, source, step) }
      })

      speeds[p] = offers.sorted()[5] * @leak(p) / 100
    }

    if speeds == before { return speeds }
  }
}

// The best that each cell around a room offers it.
fn Model.offers(self, room: Set<Spot>, speeds: Map<Spot, Int>) -> Map<Spot, Int> {
  var best = Map<Spot, Int>()
  for cell in room {
    for step in steps {
      source = plus(cell, step)
      if room.has(source) { continue }
      best[source] = max(best.get(source) else 0, @offer(speeds, source, step))
    }
  }

  best
}

// The speeds that each cell around a room may be reported with, where 0 is no draft. That's its
// fastest air, unless that has been in the room, and then it's the air that has been in no room.
// There are two only if air that has been in the room ties with air that hasn't.
fn Model.inlets(self, room: Set<Spot>) -> Map<Spot, List<Int>> {
  fresh = @offers(room, @blow(Map.of(room.keys(), p => (p, 0))))
  returning = @offers(room, @blow(Map.of(room.keys(), p => (p, @speeds[p])), has_wind: false))
  direct = @offers(room, @blow(Map.of(@enclosed.keys(), p => (p, 0))))
  Map.of(fresh.keys(), p => {
    var allowed = List<Int>()
    if fresh[p] >= returning[p] { allowed.push(fresh[p]) }
    if fresh[p] <= returning[p] { allowed.push(direct[p]) }
    (p, allowed)
  })
}

// The speed that air has at the end of a path.
fn Model.speed_along(self, path: [Spot]) -> Int {
  var speed = 0
  for i in 1..path.size {
    // A draft that gets back outdoors is spent.
    if @is_outdoors(path[i]) and not @is_outdoors(path[i - 1]) { return 0 }
    step = plus(path[i - 1], minus(path[i]))
    speed = @offer(Map.of_pairs([(path[i - 1], speed)]), path[i - 1], step) * @leak(path[i]) / 100
  }

  speed
}

fn Model.front(self, item: Furnishing) -> Spot {
  p = spot(item.at)
  if not @blocks.has(p) { return p }
  if item.facing is some(side) { return plus(p, sides[Int(side)]) }
  largest = @largest_beside(p)
  if largest.first_where(q => q.2 != p.2) is some(above_or_below) { return above_or_below }
  first = largest.first() else return p
  if largest.all(q => @room_around(first).has(q)) { first } else { p }
}

// The cells that a block touches of its largest rooms, with any that's above it first.
fn Model.largest_beside(self, block: Spot) -> List<Spot> {
  touched = ([up, down] + sides).map(step => plus(block, step)).filter(q => @enclosed.has(q))
  most_cells = touched.map(q => @room_around(q).size).max()
  touched.filter(q => @room_around(q).size == most_cells)
}

fn Model.room_around(self, cell: Spot) -> Set<Spot> {
  closure([cell], (to, _) => @enclosed.has(to))
}

// The cells that a fire smokes as if it faced.
fn Model.faced(self, fire: Furnishing) -> List<Spot> {
  p = spot(fire.at)
  if not @blocks.has(p) or fire.facing is not none { return [@front(fire)] }
  @room_around(@front(fire)).keys().filter(cell => steps.has(plus(cell, minus(p))))
}

fn Model.vents(self, p: Spot) -> Bool {
  not @is_ground(p) and (@material(p)?.vents_smoke else true)
}

fn Model.is_way_out(self, p: Spot) -> Bool {
  @is_outdoors(p) and steps.filter(step => @filled.has(plus(p, step))) != [down]
}

fn Model.lets_smoke_in(self, to: Spot, step: Spot) -> Bool {
  is_blown_back = @is_way_out(to) and step == @upwind() and @outdoor_speed(to, true) >= 500
  step != down and not @is_way_out(plus(to, minus(step))) and @vents(to) and not is_blown_back
}

fn Model.smoke_from(self, starts: [Spot]) -> Set<Spot> {
  closure(starts.filter(p => @vents(p)), (to, step) => @lets_smoke_in(to, step))
}

// For each of a fire's shortest ways out, those of the places that lie on it, sorted.
fn Model.places_on_ways(self, fire: Furnishing, places: Set<Spot>) -> List<List<Spot>> {
  var ends = Set.of(@smoke_starts(fire).filter(p => @vents(p)).map(p => (p, List<Spot>())))
  var seen = Set<Spot>()
  loop {
    ways = ends.map(((p, passed)) => (p, if places.has(p) { passed + [p] } else { passed }))
    out = ways.filter(way => @is_way_out(way.0))
    if not out.is_empty() or ways.is_empty() { return out.map(way => way.1.sorted()) }
    seen.extend(ways.map(way => way.0))
    ends = Set.of(ways.flat_map(((p, passed)) => {
      steps
        .filter(step => not seen.has(plus(p, step)) and @lets_smoke_in(plus(p, step), step))
        .map(step => (plus(p, step), passed))
    }))
  }
}

fn Model.gets_out(self, starts: [Spot]) -> Bool { @smoke_from(starts).any(p => @is_way_out(p)) }

fn Model.smoke_starts(self, fire: Furnishing) -> List<Spot> {
  [plus(spot(fire.at), up)] + @faced(fire).map(cell => plus(cell, up))
}

// The numbers of the fires that serve a room, and whose smoke gets out.
fn Model.clear_fires(self) -> List<Int> {
  List.filled_by(@site.furnishings.size, number => number).filter(number => {
    fire = @site.furnishings[number]
    fire.smokes and @enclosed.has(@front(fire)) and @gets_out(@smoke_starts(fire))
  })
}

// Those of them whose smoke would be stuck if these places were filled with blocks that pass none.
fn Model.stopped_by(self, places: Set<Position>) -> List<Int> {
  clear = @clear_fires()
  if places.is_empty() or clear.is_empty() { return [] }
  var filled = copy @site
  for p in places {
    if @map.has(spot(p)) {
      filled.building.cells.set(p, :block(Material { insulation: 0 }))
    }
  }

  still_clear = Model(filled).clear_fires()
  clear.filter(number => not still_clear.has(number))
}

// Where smoke that can't get out hangs.
fn Model.haze(self, starts: [Spot]) -> Set<Spot> {
  closure(
    starts.filter(p => @vents(p)),
    (to, step) => step != down and @vents(to) and not @gets_out([to]),
  )
}

fn Model.is_smoky(self, room: Set<Spot>) -> Bool {
  @site.furnishings.any(fire => {
    above = @smoke_starts(fire)
    fire.smokes
      and @enclosed.has(@front(fire))
      and not @gets_out(above)
      and @haze(above + @faced(fire)).has_any(room)
  })
}

// A face's innermost block, and its insulation now and with every layer mended that can be
// improved. That's none if it would then lead back into the room.
data Wall { innermost: Spot, insulation: Int, mended: Int? }

fn Model.walls(self, room: Set<Spot>) -> List<Wall> {
  best = Int(@site.building.best_insulation)
  room.keys().flat_map(cell => steps.filter_map(step => {
    line = try @line(room, plus(cell, step), step)
    end = line[line.size - 1]
    replaced = line.sum(p => max(@insulation(p), if @blocks.has(p) { best } else { 0 }))
    var mended: Int? = replaced

    // The hole or the ground that it ends in can be plugged or lined, if that's next to a room.
    if @enclosed.has(plus(end, minus(step))) {
      behind: List<Spot>? = if @is_ground(end) { [] } else { @line(room, plus(end, step), step) }
      mended = behind.map(rest => replaced + best + rest.sum(p => @insulation(p)))
    }

    Wall { innermost: line[0], insulation: line.sum(p => @insulation(p)), mended }
  }))
}

// The cells on a straight line as far as the outside, or none if it comes back into the room.
fn Model.line(self, room: Set<Spot>, start: Spot, step: Spot) -> List<Spot>? {
  var p = start, line = List<Spot>()
  while not room.has(p) {
    line.push(p)
    if @is_outdoors(p) or @is_ground(p) { return line }
    p = plus(p, step)
  }

  none
}

fn Model.insulation(self, p: Spot) -> Int { Int(@material(p)?.insulation else 0) }

fn Wall.is_too_thin(self, least: Int) -> Bool { @mended is some(at_best) and at_best < least }

// What each face of a room, and its strongest draft, loses heat to: a conductance, and either a
// temperature outside or a cell of another room.
type Beyond = outside(Int) | cell(Spot)

fn Model.losses(self, room: Set<Spot>) -> List<(Int, Beyond)> {
  air = Beyond.outside(Int(@site.temperatures.air))
  through_faces = room.keys().flat_map(cell => steps.filter_map(step => {
    var p = plus(cell, step), between = List<Material>()
    while not @is_ground(p) and @material(p) is some(material) {
      between.push(material)
      p = plus(p, step)
    }

    if @is_ground(p) { between.push(@site.building.ground) }
    through = 10_000.ceil_div(between.sum(material => Int(material.insulation)) + 2)
    if room.has(p) { return none }
    if @is_ground(p) {
      return (through, Beyond.outside(Int(@site.temperatures.ground)))
    }

    if @is_outdoors(p) { return (through, air) }
    (through + 500 * between.map(material => Int(material.leak)).sorted()[0], Beyond.cell(p))
  }))

  through_faces + [(50 * room.map(p => @speeds[p]).sorted()[room.size - 1], air)]
}

// Each room's unrounded temperature, by Gaussian elimination. A row has a factor for each room's
// temperature, and then the heat that they add up to.
fn Model.settle(self, rooms: [Set<Spot>]) -> List<F64> {
  last = rooms.size
  var rows = List.filled(rooms.size, List.filled(last + 1, 0.0))
  for i, room in rooms {
    contents = @site.furnishings.filter(item => room.has(@front(item)))
    rows[i][last] = F64(contents.sum(item => Int(item.heat) * 1000))
    for (conductance, beyond) in @losses(room) {
      rows[i][i] += F64(conductance)
      match beyond {
        :outside(degrees) => rows[i][last] += F64(conductance * degrees)
        :cell(p) => {
          j = rooms.find_where(other => other.has(p)) else panic("it's in a room")
          rows[i][j] -= F64(conductance)
        }
      }
    }
  }

  for i in 0..last {
    pivot = rows[i].map(factor => factor / rows[i][i])
    for edit row in rows {
      row = List.filled_by(last + 1, j => row[j] - row[i] * pivot[j])
    }

    rows[i] = pivot
  }

  rows.map(row => row[last])
}

// Far more than the elimination's errors. It keeps a whole number from being rounded down.
const nudge = 1e-8

fn rounded_down(number: F64) -> Int { (number + nudge).floor().to_int() else panic("it's finite") }

fn Model.neighbors(self, rooms: [Set<Spot>], settled: [F64], own: Int) -> List<Neighbor> {
  losses = @losses(rooms[own])
  List.filled_by(rooms.size, room => room).filter_map(room => {
    shared = losses.filter(((_, beyond)) => beyond is :cell(p) and rooms[room].has(p))
    if shared.is_empty() { return none }
    watts = F64(shared.sum(loss => loss.0)) / 1000.0 * (settled[room] - settled[own])
    Neighbor { room, watts: rounded_down(watts.abs() + 0.5) * if watts < 0.0 { -1 } else { 1 } }
  })
}

data Measurements {
  size: Int,
  kinds: List<Text>,
  is_roofed: Bool,
  walls: List<Wall>,
  draft: Int,
  is_smoky: Bool,
  temperature: Int,
}

fn Model.measure(self, room: Set<Spot>, temperature: Int) -> Measurements {
  contents = @site.furnishings.filter(item => room.has(@front(item)))
  draft = room.map(p => @speeds[p]).sorted()[room.size - 1]
  is_roofed = room.all(p => {
    @blocks.any((q, material) => material.sheds_snow and q.0 == p.0 and q.1 == p.1 and q.2 > p.2)
  })

  Measurements {
    size: room.size,
    kinds: contents.map(item => item.kind),
    is_roofed,
    walls: @walls(room),
    draft,
    is_smoky: @is_smoky(room),
    temperature,
  }
}

// Every reason why the room isn't of a type.
fn Measurements.reasons(self, rules: RoomType) -> List<Reason> {
  var reasons = List<Reason>()
  if @size < rules.min_cells { reasons.push(:too_small(@size, rules.min_cells)) }
  if rules.max_cells is some(most) and @size > most { reasons.push(:too_large(@size, most)) }
  for kind, least in rules.needs {
    count = @kinds.count(other => other == kind)
    if count < least { reasons.push(:lacks(kind, count, least)) }
  }

  reasons += rules.forbids.filter(kind => @kinds.has(kind)).map(kind => Reason.forbidden(kind))
  if rules.needs_roof and not @is_roofed { reasons.push(:unroofed) }
  least_insulation = rules.min_insulation
  poor = @walls.filter(wall => not wall.is_too_thin(least_insulation)).map(wall => wall.insulation)
  if poor.min() is some(worst) and worst < least_insulation {
    reasons.push(:poorly_insulated(worst, least_insulation))
  }

  thin = @walls.filter(wall => wall.is_too_thin(least_insulation)).map(wall => wall.insulation)
  if thin.min() is some(worst) { reasons.push(:too_thin(worst, least_insulation)) }
  if rules.max_draft is some(most) and @draft > most { reasons.push(:drafty(@draft, most)) }
  if @is_smoky and not rules.allows_smoke { reasons.push(:smoky) }
  if rules.min_temperature is some(least) and @temperature < least {
    reasons.push(:too_cold(@temperature, least))
  }

  if rules.max_temperature is some(most) and @temperature > most {
    reasons.push(:too_warm(@temperature, most))
  }

  reasons
}

fn expect_drafts(model: Model, room: Set<Spot>, drafts: [Draft]) {
  reported = Map.of(drafts, draft => (spot(draft.inlet), Int(draft.speed)))
  expect reported.size == drafts.size
  expect drafts.map(draft => -Int(draft.speed)).is_sorted()
  for inlet, allowed in model.inlets(room) { expect allowed.has(reported.get(inlet) else 0) }
  for draft in drafts {
    expect draft.speed > 0
    expect Int(draft.speed) == model.speed_along(draft.path.map(spot))
  }
}

fn expect_agreement(site: Site, is_sorted: Bool = false) {
  model = Model(site)
  var report = shelter.judge(site, types)
  if is_sorted { report.sort() }
  rooms = report.rooms
  expect rooms.flat_map(room => room.cells.map(spot)).sorted() == model.enclosed.keys().sorted()

  spaces = rooms.map(room => Set.of(room.cells.map(spot)))
  settled = model.settle(spaces)
  for index, room in rooms {
    cells = room.cells.map(spot)
    expect Set.of(cells) == model.room_around(cells[0])
    expect_drafts(model, Set.of(cells), room.drafts)
    for number, item in site.furnishings {
      expect room.furnishings.has(number) == cells.has(model.front(item))
    }

    expected = model.measure(Set.of(cells), rounded_down(settled[index]))
    expect Int(room.drafts.first()?.speed else 0) == expected.draft
    expect room.smoke.is_empty() != expected.is_smoky
    expect room.verdict.temperature == expected.temperature
    expect room.neighbors == model.neighbors(spaces, settled, index)
    expect Int(room.verdict.comfort) == [0, 10, 18, 28].count(band => band <= expected.temperature)

    reasons = types.map(rules => expected.reasons(rules))
    expect room.checks.map(check => check.failures.map(failure => failure.reason)) == reasons
    expect room.verdict.room_type
      == reasons.find_where(found => found.is_empty()).map(i => types[i].name)
    for failure in room.checks.flat_map(check => check.failures) {
      :too_thin(_, least) = failure.reason else continue
      thin = expected.walls.filter(wall => wall.is_too_thin(least))
      expect Set.of(failure.blocks.map(spot)) == Set.of(thin.map(wall => wall.innermost))
    }
  }
}

test "the judge agrees with the model" (seed: u64) {
  expect_agreement(each(cabin(seed), house(seed)))
}

test "the judge agrees with the model on a fixed run of cabins" {
  set_time_limit(120s)
  for seed in 0..600 { expect_agreement(cabin(u64(seed))) }
}

test "the judge agrees with the model on a fixed run of houses" {
  set_time_limit(120s)
  for seed in 0..200 { expect_agreement(house(u64(seed)), is_sorted: seed % 2 == 0) }
}

test "the judge agrees with the model on furnishings that are built in between rooms" {
  set_time_limit(120s)
  for seed in 0..100 { expect_agreement(fitted_house(u64(seed))) }
}

test "the judge agrees with the model on fires in pillars, and on their flues" {
  set_time_limit(120s)
  var named = 0
  for seed in 0..300 {
    site = pillared_cabin(u64(seed))
    expect_agreement(site)
    named += expect_right_flues(site)
  }

  expect named >= 100
}

test "the judge agrees with the model on holes in overhangs, and on their flues" {
  set_time_limit(120s)
  var named = 0
  for seed in 0..300 {
    site = overhung_cabin(u64(seed))
    expect_agreement(site)
    named += expect_right_flues(site)
  }

  expect named >= 100
}

fn blamed_apart_from_smoke(check: Check) -> Set<Position> {
  others = check.failures.filter(failure => failure.reason is not :smoky)
  Set.of(others.flat_map(failure => failure.blocks))
}

// Rule 7.
fn expect_safe_advice(model: Model, check: Check) {
  blamed = blamed_apart_from_smoke(check)
  spared = Set.of(check.flues.flat_map(flue => flue.blocks))
  expect model.stopped_by(blamed.difference(spared)) == []
  for flue in check.flues {
    reach = model.smoke_from(model.smoke_starts(model.site.furnishings[flue.fire]))
    for p in flue.blocks {
      expect blamed.has(p) and reach.has(spot(p)) and model.gets_out([spot(p)])
    }
  }
}

fn expect_needed_flues(model: Model, check: Check) {
  blamed = blamed_apart_from_smoke(check)

  // By rule 7, a fire also needs one if it would be stuck once the others' places were spared.
  var needy = model.stopped_by(blamed)
  for _ in check.flues {
    spared = check.flues.filter(flue => needy.has(flue.fire)).flat_map(flue => flue.blocks)
    more = model.stopped_by(blamed.difference(Set.of(spared)))
    if more.is_empty() { break }
    needy += more
  }

  expect check.flues.map(flue => flue.fire) == needy.sorted()
  for flue in check.flues {
    allowed = model.places_on_ways(model.site.furnishings[flue.fire], Set.of(blamed.map(spot)))
    expect allowed.has(flue.blocks.map(spot).sorted())
  }
}

// Returns how many flues were named.
fn expect_right_flues(site: Site) -> Int {
  model = Model(site)
  checks = shelter.judge(site, types).rooms.flat_map(room => room.checks)
  for check in checks {
    expect_safe_advice(model, check)
    expect_needed_flues(model, check)
  }

  checks.sum(check => check.flues.size)
}

test "the flues agree with the model, and filling the rest stops up no fire" (seed: u64) {
  _ = expect_right_flues(each(vented_cabin(seed), altered_grooved_hut(seed)))
}

test "the flues agree with the model, and filling the rest stops up no fire, on a fixed run" {
  set_time_limit(120s)
  var named = 0
  for seed in 0..300 {
    named += expect_right_flues(vented_cabin(u64(seed)))
    named += expect_right_flues(altered_grooved_hut(u64(seed)))
  }

  expect named >= 500
}
