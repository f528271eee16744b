// Puts the whole illustration together, from the back to the front.
import ../brief { Brief, Dials }
import ../household { Resident }
import ../rules/house { House }
import ../rules/plan { Room }
import ../whereabouts { Hour, whereabouts }
import ./bounds { frame_around }
import ./chimneys { chimney, fireplace }
import ./figure { Figure }
import ./furnishing { figure_of, furnish }
import ./grounds { garden, landscape }
import ./lighting { lighting_at, moon, shade_outdoors, shade_room, stars }
import ./residents { company_in }
import ./roofs { roofs }
import ./shaft { dumbwaiter }
import ./stairs { front_door, stair_figure }
import ./wallpaper { far_wall }
import ./walls { walls }

pub fn compose(house: House, brief: Brief, hour: Hour) -> List<Figure> {
  var figures = outdoors(house.rooms, brief.dials, hour)
  figures.append(structure(house, brief.dials, hour))
  everyone = whereabouts(house.rooms, brief, hour)
  for i, room in house.rooms {
    residents = everyone.filter(it => it.room == i).map(it => it.resident)
    figures.append(interior(room, house, residents, hour))
  }

  figures
}

fn outdoors(rooms: [Room], dials: Dials, hour: Hour) -> List<Figure> {
  lighting = lighting_at(hour)
  var figures = landscape(rooms, lighting.sky)
  if hour == :midnight { figures.push(stars(frame_around(rooms))) }
  figures.append(garden(rooms, dials.grandeur))
  figures.append(roofs(rooms, dials))
  figures.push(shade_outdoors(lighting))
  if hour == :midnight { figures.push(moon(frame_around(rooms))) }

  figures
}

fn structure(house: House, dials: Dials, hour: Hour) -> List<Figure> {
  var figures = house.rooms.map(room => far_wall(room, lighting_at(hour).sky))
  figures.append(walls(house.rooms))
  figures.append(house.flues.map(flue => chimney(flue, house.rooms, dials.eccentricity)))
  figures.append(house.rooms.filter(room => not has_fire_in_front(room)).filter_map(fireplace))
  figures.extend([dumbwaiter(house.shaft), front_door()])
  figures.append(house.stairs.map(stair => stair_figure(stair, dials.grandeur)))
  figures
}

// The main piece would hide a fireplace that splits its room.
fn has_fire_in_front(room: Room) -> Bool {
  room.fireplace is some(column) and room.is_split_by(column)
}

fn interior(room: Room, house: House, residents: [Resident], hour: Hour) -> List<Figure> {
  sky = lighting_at(hour).sky
  things = furnish(room, house)
  var figures = things.filter(it => not it.piece.is_table).map(it => figure_of(it, room, sky))
  if has_fire_in_front(room) and fireplace(room) is some(fire) { figures.push(fire) }

  tables = things.filter(it => it.piece.is_table).map(it => figure_of(it, room, sky))
  figures.append(company_in(room, house, residents, things, tables, hour))
  figures.push(shade_room(room, hour))
  figures
}
