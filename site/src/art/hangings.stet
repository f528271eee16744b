// Things for walls and ceilings, each drawn at its height above the floor.
import ./marks { Mark, box, disc, line, oval, row, shape, slab }
import ./piece { Piece }

const sash: List<Mark> = [
  slab(:white, 28, 46, 96),
  slab(:sky, 22, 49, 93),
  line(:white, 1.6, "M0 49v44M-11 64h22M-11 79h22"),
  slab(:white, 34, 43, 47),
]

const curtains: List<Mark> = [
  shape(:accent, "M-18 100h14q-1-24-11-36l2-26h-5zM18 100H4q1-24 11-36l-2-26h5z"),
  line(:brass, 2.0, "M-20 100h40M-18 64h3M18 64h-3"),
]

pub const bare_window = Piece { name: "a window", marks: sash }

pub const curtained_window = Piece { name: "a window", marks: sash + curtains }

pub const portrait = Piece {
  name: "an ancestor’s portrait",
  marks: [
    slab(:brass, 28, 62, 98),
    slab(:forest, 21, 66, 94),
    shape(:red, "M-9 66q0 12 9 12t9-12z"),
    oval(:white, 0, 78, 7, 3),
    disc(:white, 0, 86, 6),
    oval(:skin, 0, 84, 4, 5),
    line(:ink, 1.2, "M-1 85h0M2 85h0"),
  ],
}

pub const seascape = Piece {
  name: "a painting of a ship",
  marks: [
    slab(:brass, 38, 68, 96),
    slab(:cream, 32, 71, 93),
    slab(:blue, 32, 71, 77),
    shape(:oak, "M-9 80l3-4H7l4 4z"),
    shape(:white, "M0 81v10l8-10zM-2 81v8l-6-8z"),
  ],
}

pub const cameos = Piece {
  name: "a pair of silhouettes",
  marks: [
    oval(:white, -8, 86, 7, 9),
    oval(:white, 8, 72, 7, 9),
    shape(:ink, "M-11 80l2 4a3 3.5 0 1 0 2 0l2-4zM5 66l2 4a3 3.5 0 1 0 2 0l2-4z"),
  ],
}

pub const mirror = Piece {
  name: "a gilt mirror",
  marks: [
    disc(:brass, 0, 99, 4),
    oval(:brass, 0, 79, 13, 19),
    oval(:water, 0, 79, 10, 16),
    line(:white, 1.4, "M-5 79l7 9M-3 73l8 10"),
  ],
}

pub const antlers = Piece {
  name: "a stag’s head",
  marks: [
    shape(:walnut, "M-10 86h20V72L0 62l-10 10z"),
    line(:white, 2.0, "M-3 85q-12 4-13 18m3-9l-7 1m11-6l1 10M3 85q12 4 13 18m-3-9l7 1m-11-6l-1 10"),
    shape(:copper, "M-2 68l-4 12l-6 4l7 2H5l7-2l-6-4l-4-12z"),
    line(:ink, 1.8, "M-3 80h0M3 80h0M-1 69h2"),
  ],
}

pub const shield = Piece {
  name: "a shield and swords",
  marks: [
    line(:iron, 2.2, "M-16 64l32 36M16 64l-32 36M-15 72l7-6M15 72l-7-6"),
    shape(:red, "M-11 94h22q1-20-11-26q-12 6-11 26z"),
    line(:light, 3.0, "M-7 80l7 7l7-7"),
  ],
}

pub const pans = Piece {
  name: "copper pans",
  marks: [
    line(:iron, 2.0, "M-20 94h40M-13 94V80M2 94V82M14 94V84"),
    disc(:copper, -13, 73, 8),
    disc(:copper, 2, 77, 6),
    disc(:copper, 14, 80, 4),
  ],
}

pub const hams = Piece {
  name: "a ham and sausages",
  marks: [
    line(:ink, 0.9, "M-9 118V98M9 118V72"),
    shape(:brick, "M-11 102c0-10-9-14-7-22s16-8 18 0s-7 12-7 22z"),
    line(:red, 5.0, "M9 106v-5m0-6v-5m0-6v-5"),
  ],
}

pub const shelf = Piece {
  name: "a shelf of bottles",
  marks: [
    shape(:leaf, "M-15 76v10l2 3v5h3v-5l2-3V76z"),
    box(:white, -5, 76, 9, 11),
    shape(:blue, "M7 76v7l3 2v4h2v-4l3-2v-7z"),
    shape(:oak, "M-18 76h36v-3h-4v-6l-3 6h-22l-3-6v6h-4z"),
  ],
}

pub const tools = Piece {
  name: "a rack of tools",
  marks: [
    line(:oak, 3.0, "M-19 96h38M-12 95v-7M3 92V70M14 95v-8"),
    shape(:steel, "M-16 88h9l-3-26h-6zM-2 88h11v5H-2zM13 86h2V72h-2z"),
  ],
}

pub const washing = Piece {
  name: "a line of washing",
  marks: [
    line(:ink, 0.8, "M-25 102q25-8 50 0"),
    shape(:white, "M-20 100l8-1l3-2l3 1h8l2-10h-5V74h-16v14h-5z"),
    shape(:red, "M8 99h5V85l4-3l-2-4l-7 5z"),
  ],
}

pub const moon_chart = Piece {
  name: "a map of the moon",
  marks: [
    slab(:cream, 34, 66, 100),
    disc(:steel, 0, 83, 13),
    line(:shadow, 6.0, "M-5 87h0M4 77h1M6 88h0"),
  ],
}

pub const bunting = Piece {
  name: "bunting",
  marks: [
    shape(:red, "M-24 106l11-4l-8-9zM1 100l11 2l-4-12z"),
    shape(:light, "M-12 102l11-2l-7-10zM13 102l11 4l-3-13z"),
  ],
}

pub const lantern = Piece {
  name: "a lantern",
  marks: [
    disc(:glow, 0, 90, 28).flat(),
    shape(:iron, "M0 118v-12l-6-5H6l-6 5"),
    shape(:light, "M-5 101l2-11h6l2 11z"),
  ],
}

pub const chandelier = Piece {
  name: "a chandelier",
  marks: [
    oval(:glow, 0, 92, 44, 26).flat(),
    line(:oak, 2.8, chandelier_arms),
    line(:brass, 1.6, chandelier_arms),
    line(:white, 2.2, row(-16, 16, 8, 101, "v4") + "M-12 88v-2M0 86v-3M12 88v-2"),
    line(:flame, 2.0, row(-16, 16, 8, 107, "v1")),
  ],
}

const chandelier_arms = "M0 118V90M-16 100q1-9 16-9t16 9M-8 100q0-6 8-6t8 6"

// It's drawn for a top left corner at x = 0.
pub const cobweb = Piece {
  name: "cobwebs",
  marks: [
    line(
      :white,
      0.7,
      "M0 118l24-9M0 118l18-18M0 118l8-25M26 118l-5-8l-6-7l-8-7l-7-3M14 118l-2-5l-4-3l-4-4l-4-1M15 103V90",
    ),
    disc(:ink, 15, 89, 2),
  ],
}
