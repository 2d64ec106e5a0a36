// Puts a report into words.
import ./drafts { Draft }
import ./failures { Failure, Reason }
import ./flues { Flue }
import ./furnishings { FurnishingNumber, Stray }
import ./neighbors { Neighbor }
import ./plan { Plan }
import ./report { Check, Report, Room }
import ./room_types { RoomType }
import ./smoke { Smoke }
import ./space { Direction, Position }

const shown_per_material = 6

pub fn lines(report: Report, plan: Plan, room_types: [RoomType]) -> List<Text> {
  wind = plan.site.wind
  outside = plan.site.temperatures
  var out: List<Text> = [
    "Wind from the {wind.from} at {wind.speed} m/s, air {outside.air} °C, ground {outside.ground} °C",
  ]

  if report.rooms.is_empty() { out += ["", "No air is enclosed, so there are no rooms."] }
  for index, room in report.rooms { out += [""] + room_lines(index + 1, room, plan, room_types) }
  if not report.strays.is_empty() {
    out += [""] + report.strays.map(stray => stray_line(stray, plan))
  }

  out
}

fn room_lines(number: Int, room: Room, plan: Plan, room_types: [RoomType]) -> List<Text> {
  verdict = room.verdict
  var out: List<Text> = [
    "Room {number}: {verdict.room_type else "no type"}, {verdict.comfort} ({verdict.temperature} °C)",
    "  {room.cells.size.with_noun("cell", "cells")}, starting at {room.cells[0]}",
  ]

  if not room.furnishings.is_empty() {
    out.push("  Has {room.furnishings.map(item => furnishing(item, plan)).join(", ")}")
  }

  out += room.drafts.map(draft => "  {draft_line(draft, plan)}")
  out += room.smoke.map(smoke => "  {smoke_line(smoke, plan)}")
  out += room.neighbors.filter(other => other.watts != 0).map(other => "  {neighbor_line(other)}")
  for index, check in room.checks { out += check_lines(check, room_types[index], room, plan) }
  out
}

fn check_lines(check: Check, room_type: RoomType, room: Room, plan: Plan) -> List<Text> {
  if check.failures.is_empty() {
    return if room.verdict.room_type == check.room_type {
      []
    } else {
      ["  Would also count as {check.room_type}"]
    }
  }

  // A room with none of a type's furnishings isn't meant to be one, so its other failures are
  // noise.
  heading = "  Doesn't count as {check.room_type}:"
  needed = room_type.needs.keys().filter(kind => room_type.needs[kind] > 0)
  contents = room.furnishings.map(item => plan.site.furnishings[item])
  if not needed.is_empty() and not contents.any(item => needed.has(item.kind)) {
    return ["{heading} it has no {needed.join(" and no ")}"]
  }

  is_heated = contents.any(item => item.heat > 0) or room.neighbors.any(other => other.watts > 0)
  [heading]
    + check.failures.flat_map(failure => failure_lines(failure, is_heated, plan))
    + check.flues.map(flue => "    {flue_line(flue, plan)}")
}

fn flue_line(flue: Flue, plan: Plan) -> Text {
  "Use a flue at {positions(flue.blocks)}: the {furnishing(flue.fire, plan)} needs that way out"
}

fn failure_lines(failure: Failure, is_heated: Bool, plan: Plan) -> List<Text> {
  items = failure.furnishings.map(number => plan.site.furnishings[number])
  blocks = failure.blocks.group_by(p => block_name(p, plan))
  ["    - {reason_text(failure.reason, is_heated)}"]
    + blocks.map((name, places) => blame_line(name, places))
    + items
      .group_by(item => copy item.kind)
      .map((kind, same) => blame_line(kind, same.map(item => item.at)))
}

fn blame_line(name: Str, places: [Position]) -> Text { "        {name} at {positions(places)}" }

fn reason_text(reason: Reason, is_heated: Bool) -> Text {
  match reason {
    :too_small(cells, least) => "too small: {cells} of the {least} cells that it needs"
    :too_large(cells, most) => "too large: {cells} cells, over the limit of {most}"
    :lacks(kind, count, least) => "missing {kind}: it has {count}, and needs {least}"
    :forbidden(kind) => "no {kind} is allowed"
    :unroofed => "snow gets in from above"
    :poorly_insulated(weakest, least) =>
      "poorly insulated: {weakest} at worst, and it needs {least}"
    :too_thin(weakest, least) =>
      "too thin: {weakest} at worst, and it needs {least}, so build it thicker"
    :drafty(speed, most) => "drafty: {speed} cm/s, over the limit of {most}"
    :smoky => "smoky"
    :too_cold(temperature, least) if is_heated => "too cold: {temperature} °C, and it needs {least}"
    :too_cold(temperature, least) => "too cold: {temperature} °C with no heat, and it needs {least}"
    :too_warm(temperature, most) => "too warm: {temperature} °C, over the limit of {most}"
  }
}

fn block_name(p: Position, plan: Plan) -> Text { plan.material_at(p) else "hole" }

fn block(p: Position, plan: Plan) -> Text { "{block_name(p, plan)} at {p}" }

fn positions(all: [Position]) -> Text {
  shown = all.first_items(shown_per_material).map(p => "{p}").join(" ")
  if all.size > shown_per_material {
    "{shown} and {all.size - shown_per_material} more"
  } else {
    shown
  }
}

fn furnishing(number: FurnishingNumber, plan: Plan) -> Text {
  item = plan.site.furnishings[number]
  "{item.kind} at {item.at}"
}

fn draft_line(draft: Draft, plan: Plan) -> Text {
  "Draft of {draft.speed} cm/s through the {block(draft.inlet, plan)}: {route(draft.path)}"
}

fn smoke_line(smoke: Smoke, plan: Plan) -> Text {
  fate = match smoke.cause {
    :trapped => "is trapped under"
    :blown_back => "is blown back at"
    :drifts_in => "drifts in through"
    :in_floor => "rises out of"
  }

  "Smoke from the {furnishing(smoke.fire, plan)} {fate} the {block(smoke.block, plan)}"
}

fn neighbor_line(neighbor: Neighbor) -> Text {
  if neighbor.watts > 0 {
    "Gains {neighbor.watts} W from room {neighbor.room + 1}"
  } else {
    "Loses {-neighbor.watts} W to room {neighbor.room + 1}"
  }
}

fn stray_line(stray: Stray, plan: Plan) -> Text {
  why = match stray.reason {
    :walled_in(p) => "it's walled in by the {block(p, plan)}"
    :outdoors([_]) => "it's under the open sky"
    :outdoors(path) => "it's outdoors, with a way to the open sky {route(path)}"
    :faces_outdoors([_]) => "it faces the outdoors"
    :faces_outdoors(path) => "it faces the outdoors, with a way to the open sky {route(path)}"
    :between_rooms(_) => "it's between rooms of the same size, and needs a facing"
  }

  "The {furnishing(stray.furnishing, plan)} serves no room: {why}"
}

// Describes a path by its straight runs, as in "from (4,1,0), 2 west, 1 up".
fn route(path: [Position]) -> Text {
  steps = List.filled_by(path.size - 1, i => {
    Direction.all.first_where(direction => path[i].step(direction) == path[i + 1])
      else panic("a path is unbroken")
  })

  runs = steps.chunks_by(direction => direction).map(run => ", {run.size} {run[0]}")
  "from {path[0]}{runs.join("")}"
}
