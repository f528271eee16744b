// Houses to start from. A first visit opens on the manor.
import ./brief { Brief, Dials }
import ./tale { Tale }

pub table Example | title: Str              | blurb: Str {
  manor           | "Thistledown Manor"     | "A comfortable family, and one ghost."
  cottage         | "Widow’s End"           | "Bare walls, a thatched roof and a cat."
  townhouse       | "Nine, Pepper Street"   | "Tall, thin and mostly stairs."
  palace          | "Highmarch"             | "A country house, all ready for a murder."
  folly           | "The Professor’s Folly" | "Nothing has ever been thrown away."
}

pub fn Example.tale(self) -> Tale {
  Tale(@title, @brief()) catch _ { panic("every example can be built") }
}

// The titles are compared first, to save building the others.
pub fn is_example(tale: Tale) -> Bool {
  claim if result {
    any example: Example { example.tale() == tale }
  }

  Example.all.any(example => example.title == tale.title and example.tale() == tale)
}

fn Example.brief(self) -> Brief {
  match self {
    :manor => Brief(
      2,
      Dials { wealth: 3, family: 3, eccentricity: 3, height: 2, grandeur: 3, clutter: 3 },
      [:parlor, :library, :music_room, :conservatory, :observatory],
    )
    :cottage => Brief(1, Dials { height: 1, clutter: 2 }, [:parlor, :workshop])
    :townhouse => Brief(
      1,
      Dials { wealth: 2, family: 2, eccentricity: 1, height: 4, grandeur: 2, clutter: 2 },
      [:parlor, :study, :studio],
    )
    :palace => Brief(1, Dials { wealth: 5, family: 5, height: 3, grandeur: 5, clutter: 1 }, [
      :ballroom, :billiard_room, :library, :conservatory, :study, :parlor, :armory,
    ])
    :folly => Brief(
      1,
      Dials { wealth: 2, family: 1, eccentricity: 5, height: 2, grandeur: 1, clutter: 5 },
      [:laboratory, :seance_room, :workshop, :library, :library, :studio, :conservatory],
    )
  }
}
