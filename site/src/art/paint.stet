// The paint box. Each color is written into the picture, so a saved copy needs no style sheet.

pub table Paint | color: Literal {
  // A palette may replace these five.
  main          | "#a8453f"
  accent        | "#3f7470"
  wood          | "#9a6a42"
  skin          | "#f0c6a0"
  sky           | "#c5e2e6"
  ink           | "#33262b"
  iron          | "#4d4b57"
  steel         | "#aeb7bf"
  stone         | "#b9ae9b"
  white         | "#fffaf0"
  cream         | "#f1e2bf"
  straw         | "#dcb76a"
  brass         | "#e0a938"
  copper        | "#c9743f"
  pine          | "#c9a070"
  oak           | "#8a5c39"
  walnut        | "#4f3630"
  brick         | "#b0614a"
  red           | "#c2423b"
  pink          | "#eba5a2"
  plum          | "#74436e"
  navy          | "#2f3d66"
  blue          | "#5688b5"
  water         | "#7cc4c6"
  mint          | "#9fd98b"
  leaf          | "#6a9a55"
  forest        | "#3e6b4a"
  grass         | "#8fb56b"
  hills         | "#aec9a8"
  earth         | "#6d5240"
  flame         | "#f58a2e"
  light         | "#ffe58a"
  // These let what's behind them show.
  glass         | "#e6f7f766"
  haze          | "#ffffffb0"
  shadow        | "#2a1a2026"
  // These name the patterns in patterns.stet.
  stripes       | "url(#stripes)"
  sprigs        | "url(#sprigs)"
  trellis       | "url(#trellis)"
  planks        | "url(#planks)"
  bricks        | "url(#bricks)"
  blocks        | "url(#blocks)"
  tiles         | "url(#tiles)"
  shingles      | "url(#shingles)"
  glow          | "url(#glow)"
}

// The colors that let one drawing of a sofa, or of a person, look different each time.
pub data Palette {
  main: Literal = Paint.main.color,
  accent: Literal = Paint.accent.color,
  wood: Literal = Paint.wood.color,
  skin: Literal = Paint.skin.color,
  sky: Literal = Paint.sky.color,
}

pub fn Palette.color(self, paint: Paint) -> Literal {
  match paint {
    :main => @main
    :accent => @accent
    :wood => @wood
    :skin => @skin
    :sky => @sky
    else => paint.color
  }
}
