// Puts the whole illustration together.
import ../rules/house { House }
import ./figure { Figure }
import ./wallpaper { far_wall }
import ./walls { walls }

pub fn compose(house: House) -> List<Figure> {
  var figures = house.rooms.map(far_wall)
  figures.append(walls(house.rooms))
  figures
}
