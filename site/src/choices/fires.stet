// Whether the rooms of a house have the fireplaces that the storyteller asked for.
import ../brief { Wish }
import ../rules/plan { Room }
import ./clashes { Clash, clash }

pub table Fire | title: Str {
  yes          | "Yes"
  no           | "No"
}

// A room has a fireplace if she said Yes, and none if she said No. The kitchen has no such choice.
pub spec fn is_heated_as_asked(wishes: [Wish], rooms: [Room]) -> Bool {
  every wish in wishes {
    (if wish.kind == :kitchen { wish.fireplace is none })
      and (if wish.fireplace == Fire.yes {
        any room in rooms { room.wish == wish.id }
      })
      and (every room in rooms {
        if room.wish == wish.id {
          (if wish.fireplace == Fire.yes { room.fireplace is not none })
            and (if wish.fireplace == Fire.no { room.fireplace is none })
        }
      })
  }
}

// None stands for "Any", which is all that a room can have if it isn't listed.
pub fn fire_asked_of(room: Room, wishes: [Wish]) -> Fire? {
  wishes.first_where(wish => room.wish == wish.id)?.fireplace
}

pub fn Fire.fits(self, room: Room) -> Bool { (room.fireplace is not none) == (self == :yes) }

pub fn check_fires(wishes: [Wish], rooms: [Room]) fails Clash {
  claim succeeds == is_heated_as_asked(wishes, rooms)

  for wish in wishes {
    fire = wish.fireplace else continue
    if wish.kind == :kitchen { fail clash(:kitchen_range, [wish]) }
    if (fire == :yes and not rooms.any(room => room.wish == wish.id))
        or rooms.any(room => room.wish == wish.id and not fire.fits(room)) {
      fail clash(if fire == :yes { :no_hearth } else { :unwanted_fire }, [wish])
    }
  }
}
