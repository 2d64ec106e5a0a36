import ./furnishings { Furnishing }
import ./room_types { Failure }
import ./samples { at, drawn }
import ./site { Wind }
import ./space { Compass }
import ./warmth { Temperatures }

const bedroom = RoomType {
  name: "bedroom",
  needs: Map.of_pairs([("bed", 1)]),
  max_draft: 100,
  min_temperature: 10,
}

const shed = RoomType { name: "shed" }

// It has a crack in its east wall.
fn cabin(wind_from: Compass) -> Site {
  Site {
    building: drawn("""
      #### #### ####
      #..c #..# #f##
      #..# #..# ####
      #### #### ####
      """),
    furnishings: [
      Furnishing { kind: "stove", at: at(1, 1, 0), heat: 550, smokes: true },
      Furnishing { kind: "bed", at: at(2, 2, 0) },
    ],
    wind: Wind { from: wind_from, speed: 8 },
    temperatures: Temperatures { air: -15, ground: 4 },
  }
}

test "a cabin is a bedroom while its crack is out of the wind" {
  report = judge(cabin(each(Compass.north, :south, :west)), [bedroom, shed])
  expect report.rooms.map(room => room.verdict)
    == [Verdict { room_type: "bedroom", comfort: :warm, temperature: 24 }]
}

test "a wind that blows at the crack makes it a shed, and the crack is blamed" {
  report = judge(cabin(:east), [bedroom, shed])
  room = report.room_at(at(2, 2, 1)) else panic("no room")
  expect room.verdict == Verdict { room_type: "shed", comfort: :cold, temperature: 5 }
  expect room.drafts.map(draft => draft.path) == [[at(4, 1, 0), at(3, 1, 0), at(2, 1, 0)]]
  expect room.checks[0].failures[0] == Failure { reason: :drafty(400, 100), blocks: [at(3, 1, 0)] }
  expect report.room_at(at(3, 1, 0)) is none
}

test "a room gets the first type that it meets, or none" {
  expect judge(cabin(:west), [shed, bedroom]).rooms[0].verdict.room_type == "shed"
  expect judge(cabin(:east), [bedroom]).rooms[0].verdict.room_type is none
  expect judge(cabin(:east), []).rooms[0].verdict.room_type is none
}
