import ./brief { Brief, Dials }
import ./builder/builder { build }
import ./scene/bounds { frame_around }
import ./scene/scene { compose }
import ./views/illustration { Illustration }

const dials = Dials { wealth: 3, family: 3, eccentricity: 3, height: 2, grandeur: 3, clutter: 3 }

live house = build(Brief(1, dials, [:parlor, :library, :conservatory, :music_room])) catch _ {
  panic("the sample is sound")
}

view Page() {
  <main>
    <svg viewBox={frame_around(@house.rooms).view_box()} role="img" aria-label="A house, cut open">
      <Illustration figures={compose(@house, Brief(1, dials, []), :afternoon)}/>
    </svg>
  </main>
}
