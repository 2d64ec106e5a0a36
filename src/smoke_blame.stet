// Chooses what to blame for the smoke in a room.
import ./failures { Failure }
import ./furnishings { FurnishingNumber }
import ./space { Position }
import ./survey { Survey }

pub type SmokeBlame {
  obstacles: Map<FurnishingNumber, Position>,  // What keeps each stuck fire's smoke in.
}

pub fn SmokeBlame.new(rooms: [Survey]) -> SmokeBlame {
  stuck = rooms.flat_map(room => room.smoke.filter(own => own.cause is :trapped | :blown_back))
  SmokeBlame { obstacles: Map.of(stuck, own => (own.fire, own.block)) }
}

// Wherever a stuck fire's smoke hangs, the same block is blamed as in the fire's own room. But a
// fire that's set into another room's floor is blamed itself, since it smokes straight into that
// room.
pub fn SmokeBlame.failure(self, room: Survey) -> Failure {
  var blocks = List<Position>(), fires = List<FurnishingNumber>()
  for smoke in room.smoke {
    match smoke.cause {
      :trapped | :blown_back | :drifts_in => blocks.push(@obstacle_to(smoke.fire))
      :in_floor => fires.push(smoke.fire)
    }
  }

  Failure { ..Failure.blaming(:smoky, blocks), furnishings: fires }
}

fn SmokeBlame.obstacle_to(self, fire: FurnishingNumber) -> Position {
  @obstacles.get(fire) else panic("smoke only spreads from a fire that's stuck in its own room")
}
