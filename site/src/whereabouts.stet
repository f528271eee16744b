// Where everyone is at each hour of the day.
import random
import ./brief { Brief }
import ./household { Resident, bedroom_for, household }
import ./rules/kinds { Kind }
import ./rules/plan { Room }

pub table Hour | title: Str {
  afternoon    | "Afternoon"
  dinner       | "Dinner"
  midnight     | "Midnight"
}

// `room` is a position in the house's list of rooms.
pub data Presence { key resident: Resident, room: Size }

pub fn whereabouts(rooms: [Room], brief: Brief, hour: Hour) -> List<Presence> {
  var rng = random.new(brief.seed)
  var positions = List.filled_by(rooms.size, i => i).filter(i => rooms[i].kind != :nook)
  var everyone = List<Presence>()
  for resident in household(brief.dials) {
    rng.shuffle(edit positions)
    wanted = wanted_rooms(resident, hour)
    choices = positions.sorted_by(i => {
      company = everyone.count(other => other.room == i)
      (not wanted.has(rooms[i].kind), reluctance(company, is_asleep(resident, hour)))
    })

    everyone.push(Presence { resident, room: choices[0] })
  }

  everyone
}

pub fn is_asleep(resident: Resident, hour: Hour) -> Bool {
  hour == :midnight and resident.station != :creature
}

fn wanted_rooms(resident: Resident, hour: Hour) -> List<Kind> {
  match hour {
    :midnight if bedroom_for(resident.station) is some(kind) => [kind]
    :dinner if resident.station is :adult | :child => [:dining_room]
    :dinner => resident.haunts.filter(kind => kind != :dining_room)
    else => resident.haunts
  }
}

// By day people spread out. At night they fill one bedroom before they start on the next.
table reluctance(company: Int, is_bedtime: Bool) -> Int {
  1 | true => -1
  _ | _    => company
}
