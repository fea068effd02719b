// Everything that can be moved. Each stands on its origin, and a thing fits in 44 by 40.
import ../rules/house { Furniture }
import ../rules/things { Thing }
import ./fittings { Block, blue, brass, cream, green, oak, red, walnut }

pub view ThingIcon(thing: Thing) {
  <svg class="ink thing-icon" viewBox="-24 -42 48 46" aria-hidden="true">
    <ThingArt thing={thing}/>
  </svg>
}

pub view ThingArt(thing: Thing) {
  <g data-thing={thing.name}>
    match thing {
      :fiddle => <Fiddle/>
      :seeds => <Seeds/>
      :letters => <Letters/>
      :photograph => <Photograph/>
      :recipes => <RecipeTin/>
      :atlas => <Atlas/>
      :telescope => <Telescope/>
      :shell => <Seashell/>
      :radio => <Radio/>
      :toolbox => <Toolbox/>
      :clock => <MantelClock/>
      :paints => <Paintbox/>
      :tales => <FairyTales/>
      :matches => <Matchbox/>
    }
  </g>
}

pub view FurnitureArt(furniture: Furniture) {
  top = furniture.lift

  <g data-furniture={furniture.name}>
    match furniture {
      :stool => {
        <path
          d="M -10 -12 h 20 v 3 h -20 z M -10 {-top} h 5 L -10 0 h -4 z M 10 {-top} h -5 L 10 0 h 4 z"
          fill={oak}
        />
        <Block x={0} top={top} width={30} depth={7} color={red} round={3}/>
      }
      :ladder => {
        <Block x={0} top={20} width={30} depth={4} color={oak}/>
        <Block x={0} top={40} width={24} depth={4} color={oak}/>
        <path d="M -13 {-top} h 5 L -15 0 h -5 z M 13 {-top} h -5 L 15 0 h 5 z" fill={blue}/>
        <Block x={0} top={top} width={32} depth={6} color={oak} round={2}/>
      }
    }
  </g>
}

view Fiddle() {
  <g transform="translate(-5 -14) rotate(42)">
    <path
      d="M 0 -14 c 9 0 10 7 6 10 q -3 3 1 5 c 7 6 2 14 -7 14 s -14 -8 -7 -14 q 4 -2 1 -5 c -4 -3 -3 -10 6 -10 z"
      fill="#c9692f"
    />
    <path d="M -1.2 -27 h 2.4 l 0.6 24 h -3.6 z M -1.5 7 h 3 l -1.5 6 z" fill="#3d2e27"/>
    <circle cy="-29" r="2.8" fill="#c9692f"/>
    <path d="M -4 -25 h 8 M -4 1 q -2 3 -1 6 M 4 1 q 2 3 1 6"/>
    <path d="M 0 -25 v 32" stroke={cream} stroke-width="0.6"/>
  </g>
  <path d="M -15 -35 L 19 -1" stroke={walnut} stroke-width="1.6"/>
}

view Seeds() {
  <g transform="translate(-8 -1) rotate(-10)">
    <Block x={0} top={29} width={20} depth={28} color="#e5f0cf"/>
    <path d="M -3 -24 q 8 8 0 19 q -3 -10 0 -19" fill={green}/>
  </g>
  <g transform="translate(8 0) rotate(7)">
    <Block x={0} top={31} width={20} depth={30} color="white"/>
    <Block x={0} top={31} width={20} depth={6} color={green}/>
    <path d="M 0 -4 v -10 m 0 8 l 4 -3" stroke={green}/>
    <circle
      cy="-17"
      r="3.4"
      fill={brass}
      stroke="#dd6f94"
      stroke-width="4"
      stroke-dasharray="0.1 4.2"
    />
  </g>
}

view Letters() {
  <g transform="rotate(-9)"><Block x={1} top={30} width={34} depth={24} color="#cfe0ee"/></g>
  <Block x={0} top={24} width={38} depth={24} color="#f6e7c4"/>
  <Block x={12} top={21} width={8} depth={9} color={blue}/>
  <path d="M 0 -9 h 12 M 0 -5 h 8" stroke-width="0.8"/>
  <path
    d="M -8 -24 v 23 m 0 -13 c -10 -9 -10 5 0 0 c 10 -9 10 5 0 0"
    stroke={red}
    stroke-width="1.8"
  />
}

view Photograph() {
  <Block x={0} top={34} width={34} depth={34} color={brass} round={2}/>
  <Block x={0} top={30} width={26} depth={26} color="#eadfc8"/>
  <g fill="#7d6a58" stroke="none">
    <path d="M -4 -5 q 0 -15 4 -15 t 4 15 z M -11 -5 q 0 -9 3 -9 t 3 9 z M 5 -5 q 0 -8 3 -8 t 3 8 z"/>
    <circle cy="-23" r="3"/>
    <circle cx="-8" cy="-16.5" r="2.5"/>
    <circle cx="8" cy="-15.5" r="2.5"/>
  </g>
}

view RecipeTin() {
  <g transform="rotate(-8)"><Block x={-1} top={31} width={22} depth={16} color={cream}/></g>
  <g transform="rotate(7)"><Block x={1} top={28} width={22} depth={14} color="white"/></g>
  <Block x={0} top={21} width={34} depth={21} color="#e8a33d" round={3}/>
  <ellipse cy="-10.5" rx="11" ry="7" fill={cream}/>
  <path d="M 0 -6 c -9 -6 -3 -11 0 -6 c 3 -5 9 0 0 6" fill={red} stroke="none"/>
}

view Atlas() {
  <Block x={0} top={37} width={32} depth={37} color="#33608a" round={2}/>
  <path d="M -11 -37 v 37"/>
  <circle cx="2.5" cy="-21" r="10" fill="#a9dbe6"/>
  <path
    d="M -4 -27 l 6 -2 l 1 5 l -3 2 l 2 7 l -4 -3 z M 6 -25 l 5 1 v 6 l -3 3 z"
    fill={green}
    stroke="none"
  />
  <path d="M -4 -6 h 13" stroke={brass} stroke-width="2"/>
}

view Telescope() {
  <path d="M 0 -20 l -10 19 M 0 -20 l 10 19 M 0 -20 v 19" stroke-width="1.8"/>
  <g transform="translate(0 -23) rotate(-22)">
    <Block x={-15} top={3} width={12} depth={6} color={brass}/>
    <Block x={2} top={5} width={26} depth={10} color="#35506b"/>
    <Block x={17} top={6} width={6} depth={12} color={brass}/>
  </g>
  <circle cy="-19" r="2.4" fill={brass}/>
}

view Seashell() {
  <path
    d="M -21 -17 l 8 -4 l 2 -5 l 5 2 l 4 -6 l 5 5 q 14 4 18 21 q -12 6 -24 3 q -10 -4 -18 -16 z"
    fill="#fbe6cf"
  />
  <path d="M 19 -5 q -6 -15 -18 -12 q -4 14 18 12 z" fill="#ee9a9a"/>
  <path d="M -13 -21 q -2 5 -1 12 M -6 -24 q -4 10 -1 20" stroke-width="0.8"/>
}

view Radio() {
  <path d="M 10 -26 l 9 -12"/>
  <Block x={0} top={26} width={40} depth={26} color="#3f8f8b" round={6}/>
  <Block x={-7} top={21} width={18} depth={16} color={cream} round={3}/>
  <path d="M -13 -17 h 12 m -12 4 h 12 m -12 4 h 12" stroke-width="0.8"/>
  <circle cx="11" cy="-16" r="5" fill={brass}/>
  <path d="M 11 -16 l 2 -3 M 8 -6 h 6"/>
}

view Toolbox() {
  <path d="M -10 -16 l -4 -14" stroke={walnut} stroke-width="3.5"/>
  <path d="M -21 -30 l 13 -4 l 1.5 5 l -13 4 z" fill="#aab2b8"/>
  <path d="M -4 -19 v -7 h 14 v 7" stroke-width="2.2"/>
  <Block x={0} top={19} width={42} depth={19} color={red} round={2}/>
  <path d="M -21 -12 h 42"/>
  <Block x={0} top={15} width={6} depth={7} color="#d9dee1"/>
}

view MantelClock() {
  <path d="M -21 0 v -6 q 7 -2 7 -14 a 14 14 0 0 1 28 0 q 0 12 7 14 v 6 z" fill="#7a4630"/>
  <circle cy="-19" r="10.5" fill={cream} stroke={brass} stroke-width="2"/>
  <path d="M -4 -23 l 4 4 l 6 -5" stroke-width="1.5"/>
}

view Paintbox() {
  <path d="M 4 -22 l 11 -11" stroke={walnut} stroke-width="2.5"/>
  <path d="M 13 -34 q 2 -5 7 -4 q 0 6 -4 7 z" fill={blue}/>
  <Block x={0} top={24} width={38} depth={24} color="white" round={3}/>
  for i, hue in [5, 32, 50, 120, 205, 285] key i {
    <circle
      cx={i % 3 * 11 - 11}
      cy={i / 3 * 10 - 17}
      r="4"
      fill="hsl({hue} 65% 56%)"
      stroke="none"
    />
  }
}

view FairyTales() {
  <Block x={0} top={34} width={30} depth={34} color="#7b4a86" round={2}/>
  <path d="M -10 -34 v 34"/>
  <path
    d="M -6 -5 v -13 l 3 -7 l 3 7 v 4 h 5 v -2 l 3 -6 l 3 6 v 11 h -7 v -5 h -3 v 5 z"
    fill={brass}
    stroke="none"
  />
  <circle cx="6" cy="-28" r="2.4" fill={cream} stroke="none"/>
}

view Matchbox() {
  for lean in [-14, 12] {
    <g transform="rotate({lean})">
      <Block x={0} top={28} width={2} depth={18} color={cream}/>
      <ellipse cy="-29" rx="2.4" ry="3.2" fill={red}/>
    </g>
  }
  <Block x={0} top={19} width={30} depth={19} color="#f3cd52"/>
  <Block x={0} top={4} width={30} depth={4} color={walnut}/>
  <path d="M 0 -17 q 8 10 0 11 q -6 -1 -2 -6 q 2 -2 2 -5" fill={red} stroke="none"/>
}
