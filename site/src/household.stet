// Who lives in the house.
import ./brief { Dial, Dials }
import ./rules/kinds { Kind }

pub type Station = adult | child | servant | creature

// Someone joins the household when their station's dial reaches `joins_at`. By day they're found in
// one of their `haunts`.
pub table Resident | role: Str | first_name: Str | station: Station | joins_at: Int
    | haunts: [Kind; 3] {
  lady        | "lady of the house" | "Cordelia"      | :adult    | 0 | [:library, :study, :parlor]
  husband     | "her husband"       | "Ambrose"       | :adult    | 1 | [:billiard_room, :study, :parlor]
  daughter    | "eldest daughter"   | "Hester"        | :child    | 2 | [:music_room, :observatory, :library]
  son         | "eldest son"        | "Barnaby"       | :child    | 2 | [:armory, :pantry, :nursery]
  grandmother | "grandmother"       | "Augusta"       | :adult    | 3 | [:conservatory, :seance_room, :parlor]
  grandfather | "grandfather"       | "Horatio"       | :adult    | 3 | [:observatory, :museum, :workshop]
  little_girl | "youngest daughter" | "Tibby"         | :child    | 4 | [:nursery, :aquarium, :ballroom]
  little_boy  | "youngest son"      | "Pip"           | :child    | 4 | [:nursery, :box_room, :landing]
  aunt        | "aunt"              | "Zenobia"       | :adult    | 5 | [:studio, :ballroom, :gallery]
  uncle       | "uncle"             | "Ignatius"      | :adult    | 5 | [:laboratory, :wine_cellar, :treasury]
  cook        | "cook"              | "Mrs. Dumpling" | :servant  | 2 | [:kitchen, :kitchen, :kitchen]
  maid        | "maid"              | "Elsie"         | :servant  | 3 | [:bedroom, :bathroom, :parlor]
  butler      | "butler"            | "Grimsby"       | :servant  | 4 | [:hall, :wine_cellar, :dining_room]
  gardener    | "gardener"          | "Old Tom"       | :servant  | 4 | [:conservatory, :workshop, :pantry]
  footman     | "footman"           | "Alfred"        | :servant  | 5 | [:dining_room, :gallery, :landing]
  laundress   | "laundress"         | "Nan"           | :servant  | 5 | [:laundry, :laundry, :servants_room]
  cat         | "cat"               | "Marmalade"     | :creature | 0 | [:kitchen, :bedroom, :dining_room]
  dog         | "dog"               | "Colonel"       | :creature | 1 | [:hall, :parlor, :dining_room]
  tortoise    | "tortoise"          | "Lightning"     | :creature | 2 | [:conservatory, :gallery, :landing]
  ghost       | "ghost"             | "Sir Percival"  | :creature | 3 | [:crypt, :seance_room, :box_room]
  ostrich     | "ostrich"           | "Duchess"       | :creature | 4 | [:ballroom, :music_room, :bedroom]
  crocodile   | "crocodile"         | "Snuggles"      | :creature | 5 | [:bathroom, :laundry, :aquarium]
}

table dial_for(station: Station) -> Dial {
  :adult or :child => :family
  :servant         => :wealth
  :creature        => :eccentricity
}

pub fn household(dials: Dials) -> List<Resident> {
  Resident.all.filter(resident => resident.joins_at <= dials.level(dial_for(resident.station)))
}

// Each of these rooms sleeps two.
pub table bedroom_for(station: Station) -> Kind? {
  :adult    => :bedroom
  :child    => :nursery
  :servant  => :servants_room
  :creature => none
}
