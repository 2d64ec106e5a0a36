// The temperature that a room settles at, and how that feels.
import ./airflow { Speed }
import ./envelope { Face, Surroundings }

pub type Celsius = i16 where it >= -273

pub data Temperatures { air: Celsius, ground: Celsius }

internal fn Temperatures.of(self, surroundings: Surroundings) -> Celsius {
  match surroundings {
    :air => @air
    :ground => @ground
    :room(_) => panic("a face to the outside ends in no room")
  }
}

// Conductances are in mW/K, and whole numbers, so the order of a sum can't change a verdict.
const surface_insulation = 2  // The still air on any surface, so that a hole's loss is finite.
const conductance_per_speed = 50

fn conductance(face: Face) -> Int { 10_000.ceil_div(face.insulation + surface_insulation) }

// The temperature, rounded down, at which a room loses as much heat as it's given.
pub fn temperature(faces: [Face], draft: Speed, watts: Size, outside: Temperatures) -> Int {
  require not faces.is_empty()

  to_air = faces.filter(face => face.surroundings is :air).sum(conductance)
    + conductance_per_speed * Int(draft)
  to_ground = faces.filter(face => face.surroundings is :ground).sum(conductance)
  balance(to_air, to_ground, watts, outside)
}

fn balance(to_air: Size, to_ground: Size, watts: Size, outside: Temperatures) -> Int {
  require to_air + to_ground > 0

  // A room is never colder than all that's around it, and only a heater makes it warmer than that.
  claim result >= min(outside.air, outside.ground)
  claim if watts == 0 { result <= max(outside.air, outside.ground) }

  (watts * 1000 + to_air * outside.air + to_ground * outside.ground).floor_div(to_air + to_ground)
}

pub type Comfort = freezing | cold | chilly | warm | hot

pub table comfort(temperature: Int) -> Comfort {
  ..0    => :freezing
  0..10  => :cold
  10..18 => :chilly
  18..28 => :warm
  else   => :hot
}
