// Puts the whole illustration together.
import ../rules/house { House }
import ./grounds { garden, landscape }
import ./roofs { roofs }
import ../brief { Dials }
import ./chimneys { chimney, fireplace }
import ./shaft { dumbwaiter }
import ./stairs { front_door, stair_figure }
import ./furnishing { figure_of, furnish }
import ./figure { Figure }
import ./wallpaper { far_wall }
import ./walls { walls }

pub fn compose(house: House, dials: Dials) -> List<Figure> {
  var figures = landscape(house.rooms, "#c5e2e6")
  figures.append(garden(house.rooms, dials.grandeur))
  figures.append(roofs(house.rooms, dials))
  figures.append(house.rooms.map(far_wall))
  figures.append(walls(house.rooms))
  figures.append(house.flues.map(flue => chimney(flue, dials.eccentricity)))
  figures.append(house.rooms.filter_map(fireplace))
  figures.extend([dumbwaiter(house.shaft), front_door()])
  figures.append(house.stairs.map(stair => stair_figure(stair, dials.grandeur)))
  for room in house.rooms {
    figures.append(furnish(room, house).map(placed => figure_of(placed, room)))
  }

  figures
}
