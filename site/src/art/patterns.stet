// Wallpapers and masonry. They're translucent, so that each one works over any color.

const pale = "#ffffff45"
const dark = "#2a1a202e"

pub view Patterns() {
  <defs>
    <Tile id="stripes" width={14} height={14}>
      <path d="M0 0h5v14h-5zM9 0h1v14h-1z" fill={pale}/>
    </Tile>
    <Tile id="sprigs" width={20} height={20}>
      <path d="M5 2l2 3l-2 3l-2-3zM15 12l2 3l-2 3l-2-3z" fill="#ffffff70"/>
    </Tile>
    <Tile id="trellis" width={20} height={28}>
      <path
        d="M10 0C10 7 0 7 0 14S10 21 10 28C10 21 20 21 20 14S10 7 10 0"
        fill="none"
        stroke={pale}
      />
      <path d="M10 9l3 5l-3 5l-3-5z" fill="#ffe9b070"/>
    </Tile>
    <Tile id="planks" width={12} height={60}><path d="M1 0v60M6 20v7" stroke={dark}/></Tile>
    <Tile id="bricks" width={12} height={10}>
      <path d="M0 1h12M0 6h12M3 1v5M9 6v5" stroke={dark}/>
    </Tile>
    <Tile id="blocks" width={30} height={26}>
      <path d="M0 1h30M0 14h30M7 1v13M22 14v13" stroke={dark}/>
    </Tile>
    <Tile id="tiles" width={20} height={20}>
      <path d="M0 0h10v20h10v-10h-20z" fill="#3c78962e"/>
    </Tile>
    <Tile id="shingles" width={12} height={16}>
      <path d="M0 7q6-11 12 0M-6 15q6-11 12 0q6-11 12 0" fill="none" stroke={dark}/>
    </Tile>
    <radialGradient id="glow">
      <stop offset="0" stop-color="#ffdf80" stop-opacity="0.6"/>
      <stop offset="1" stop-color="#ffdf80" stop-opacity="0"/>
    </radialGradient>
  </defs>
}

view Tile(id: HtmlName, width: Int, height: Int, children: view()) {
  <pattern id={id} width={width} height={height} patternUnits="userSpaceOnUse">children()</pattern>
}
