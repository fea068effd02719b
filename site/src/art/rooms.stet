// The four rooms, without anything that can be moved. Each surface is drawn from its row in the
// rules' table of shelves, so a shelf is exactly as high as it looks.
import ../rules/house { Room, Shelf }
import ./fittings {
  Block, Books, Casement, CeilingLamp, Cupboard, WallShelf, blue, brass, cream, green, oak, red,
  walnut,
}

pub const room_width = 360
pub const room_height = 270
pub const floor_depth = 14

table wall_color(room: Room) -> Literal {
  :bedroom => "#d9e5ee"
  :study   => "#dde3c8"
  :kitchen => "#f8e8b6"
  :parlor  => "#f2d8c8"
}

// The patterns that every drawing of a room refers to. The page draws this once.
pub view Wallpapers() {
  <svg class="definitions" aria-hidden="true">
    <pattern id="paper-bedroom" width="40" height="40" patternUnits="userSpaceOnUse">
      <path
        d="M 10 7 v 6 m -3 -3 h 6 M 30 30 h 0.1"
        stroke="white"
        stroke-width="1.6"
        stroke-linecap="round"
      />
    </pattern>
    <pattern id="paper-study" width="20" height="20" patternUnits="userSpaceOnUse">
      <rect width="9" height="20" fill="white" opacity="0.25"/>
    </pattern>
    <pattern id="paper-kitchen" width="24" height="24" patternUnits="userSpaceOnUse">
      <path d="M 0 1 h 24 M 1 0 v 24" stroke="white" opacity="0.5"/>
    </pattern>
    <pattern id="paper-parlor" width="36" height="44" patternUnits="userSpaceOnUse">
      <path
        d="M 9 16 v -9 m 0 6 l -3 -3 m 3 3 l 3 -3 M 27 38 v -9 m 0 6 l -3 -3 m 3 3 l 3 -3"
        stroke="#e2b7a2"
        stroke-linecap="round"
      />
    </pattern>
  </svg>
}

pub view RoomArt(room: Room) {
  <g stroke="none">
    <rect y={-room_height} width={room_width} height={room_height} fill={wall_color(room)}/>
    <rect class="paper-{room.name}" y={-room_height} width={room_width} height={room_height}/>
  </g>
  <rect x="-2" y="-10" width={room_width + 4} height="10" fill={cream} stroke-opacity="0.4"/>
  <rect x="-2" width={room_width + 4} height={floor_depth + 2} fill="#b98352"/>
  match room {
    :bedroom => <Bedroom/>
    :study => <Study/>
    :kitchen => <Kitchen/>
    :parlor => <Parlor/>
  }
}

view Bedroom() {
  <path d="M 0 -248 q 70 36 140 -4" stroke-width="0.8"/>
  for i, drop in [240, 233, 229, 231, 238] key i {
    <path
      d="M {14 + i * 24} {-drop - 2} l 14 {4 - i * 2} l -7 14 z"
      fill="hsl({i * 55} 48% 70%)"
      stroke-width="0.8"
    />
  }
  <Casement x={Shelf.bedroom_sill.x} sill={Shelf.bedroom_sill.height} curtain="#ecc46a"/>
  <WallShelf x={Shelf.over_bed.x} top={Shelf.over_bed.height} width={70}/>
  <Cupboard x={Shelf.wardrobe.x} top={Shelf.wardrobe.height} width={80} color="#8fa9c4"/>
  <Bed top={Shelf.bed.height}/>
  <Block
    x={Shelf.toy_chest.x}
    top={Shelf.toy_chest.height}
    width={44}
    depth={Shelf.toy_chest.height}
    color="#86b3a0"
  />
  <Block x={Shelf.toy_chest.x} top={Shelf.toy_chest.height} width={48} depth={7} color="#86b3a0"/>
  <circle cx={Shelf.toy_chest.x} cy="-14" r="6" fill={cream}/>
}

view Bed(top: Int) {
  <Block x={56} top={top} width={98} depth={20} color={cream} round={5}/>
  <Block x={24} top={top + 10} width={28} depth={12} color="white" round={6}/>
  <Block x={56} top={top - 18} width={98} depth={10} color={oak}/>
  <Block x={72} top={top} width={66} depth={34} color="#de8f7c" round={5}/>
  <path
    d="M 41 {17 - top} h 62 M 61 {2 - top} v 30 M 83 {2 - top} v 30"
    stroke={cream}
    stroke-dasharray="2 3"
  />
  <Block x={7} top={84} width={6} depth={84} color={oak} round={3}/>
  <Block x={107} top={58} width={6} depth={58} color={oak} round={3}/>
}

view Study() {
  <circle cx="200" cy="-200" r="30" fill={cream}/>
  <circle cx="200" cy="-200" r="25" fill="#cfe8ee"/>
  <path d="M 176 -200 h 48 M 200 -224 v 48" stroke={cream} stroke-width="3"/>
  <Block x={52} top={240} width={42} depth={32} color={oak}/>
  <Block x={52} top={236} width={34} depth={24} color={cream}/>
  <path d="M 38 -215 l 9 -13 l 7 9 l 5 -5 l 7 9" stroke={green}/>
  <WallShelf x={Shelf.over_desk.x - 16} top={Shelf.over_desk.height} width={96}/>
  <Books left={33} base={Shelf.over_desk.height} count={4}/>
  <Desk top={Shelf.desk.height}/>
  <Bookcase x={Shelf.bookcase_top.x} top={Shelf.bookcase_top.height}/>
}

view Desk(top: Int) {
  <Block x={132} top={top} width={6} depth={top} color={walnut}/>
  for drawer in 0..3 {
    <Block x={42} top={72 - drawer * 24} width={44} depth={24} color="#a5714a"/>
    <circle cx="42" cy={drawer * 24 - 60} r="2" fill={brass}/>
  }
  <Block x={78} top={top} width={126} depth={6} color={walnut}/>
  <path d="M 32 {-top - 1} h 16 m -8 0 v -24" stroke-width="2.5"/>
  <path d="M 24 {-top - 22} l 7 -16 h 18 l 7 16 z" fill="#9db596"/>
}

view Bookcase(x: Int, top: Int) {
  <Block x={x} top={top} width={92} depth={top} color={walnut}/>
  <Block x={x} top={top - 5} width={82} depth={top - 13} color="#d8bd98"/>
  for level in [48, 90, Shelf.low_bookshelf.height, Shelf.high_bookshelf.height] {
    <Block x={x} top={level} width={82} depth={4} color={walnut}/>
    <Books left={x + 27} base={level} count={2}/>
  }
  <Books left={x - 41} base={8} count={11}/>
  <Books left={x - 41} base={48} count={7}/>
  <Books left={x - 41} base={90} count={9}/>
}

view Kitchen() {
  <CeilingLamp x={112} color={red}/>
  <path d="M 16 -196 h 78" stroke-width="2.5"/>
  for i, size in [13, 10, 8] key i {
    <path d="M {30 + i * 27} -196 v 20" stroke-width="2.5" stroke-opacity="0.6"/>
    <circle cx={30 + i * 27} cy={size - 177} r={size} fill="#dba67c" stroke-opacity="0.6"/>
  }
  <Casement x={Shelf.kitchen_sill.x} sill={Shelf.kitchen_sill.height} curtain="#de8f7c"/>
  <Dresser x={Shelf.dresser.x} top={Shelf.dresser_top.height}/>
  <KitchenTable x={Shelf.kitchen_table.x} top={Shelf.kitchen_table.height}/>
  <Block
    x={Shelf.crate.x}
    top={Shelf.crate.height}
    width={42}
    depth={Shelf.crate.height}
    color={walnut}
  />
  for slat in 0..3 {
    <Block
      x={Shelf.crate.x}
      top={Shelf.crate.height - slat * 10}
      width={46}
      depth={7}
      color="#ddb67f"
    />
  }
}

view KitchenTable(x: Int, top: Int) {
  <Block x={x - 36} top={top} width={6} depth={top} color={oak}/>
  <Block x={x + 36} top={top} width={6} depth={top} color={oak}/>
  <path d="M {x - 44} {-top} h 88 l 3 22 h -94 z" fill="white"/>
  <path
    d="M {x - 43} {16 - top} h 87"
    stroke={red}
    stroke-width="4"
    stroke-dasharray="5 4"
    stroke-linecap="butt"
  />
}

view Dresser(x: Int, top: Int) {
  <Block x={x} top={top} width={84} depth={top} color="#86b3a0"/>
  <Block x={x} top={top - 8} width={74} depth={top - 20} color="#cfe2d6"/>
  <Block x={x} top={top} width={94} depth={7} color="#86b3a0"/>
  for plate in [-24, 0, 24] {
    <circle cx={x + plate} cy="-128" r="10" fill="white" stroke-opacity="0.5"/>
    <circle cx={x + plate} cy="-128" r="6" stroke={blue} stroke-opacity="0.6"/>
  }
  for level in [118, Shelf.dresser.height] {
    <Block x={x} top={level} width={74} depth={4} color="#86b3a0"/>
  }
  <Cupboard x={x} top={84} width={88} color="#86b3a0"/>
}

view Parlor() {
  <CeilingLamp x={196} color={brass}/>
  <Fireplace x={Shelf.mantel.x} top={Shelf.mantel.height}/>
  <WallShelf x={Shelf.alcove.x} top={Shelf.alcove.height} width={62}/>
  <WallShelf x={Shelf.ledge.x - 30} top={Shelf.ledge.height} width={124}/>
  <TrailingPlant x={48} base={Shelf.ledge.height}/>
  <Cupboard x={Shelf.cabinet.x} top={Shelf.cabinet.height} width={60} color="#a5714a"/>
  <Armchair x={Shelf.armchair.x} seat={Shelf.armchair.height}/>
}

view TrailingPlant(x: Int, base: Int) {
  <g transform="translate({x} {-base})">
    <path d="M -8 0 l -3 -16 h 22 l -3 16 z" fill="#d29a78"/>
    <path
      d="M 0 -19 q -20 -10 -17 56 M 2 -21 q 18 -6 14 38"
      stroke="#8fb07f"
      stroke-width="7"
      stroke-dasharray="1 8"
    />
  </g>
}

view Armchair(x: Int, seat: Int) {
  <path d="M {x - 28} -1 v -10 m 56 0 v 10" stroke-width="4"/>
  <Block x={x} top={98} width={58} depth={80} color="#a9b9c9" round={18}/>
  <Block x={x} top={seat - 10} width={64} depth={seat - 18} color="#8ba0b6" round={3}/>
  <Block x={x} top={seat} width={52} depth={12} color="#a9b9c9" round={4}/>
  <Block x={x - 31} top={60} width={14} depth={52} color="#8ba0b6" round={7}/>
  <Block x={x + 31} top={60} width={14} depth={52} color="#8ba0b6" round={7}/>
}

view Fireplace(x: Int, top: Int) {
  <rect x={x - 50} y="-272" width="100" height="272" fill="#e9c6b2" stroke-opacity="0.3"/>
  <ellipse cx={x} cy="-212" rx="22" ry="29" fill="#d9bd7c"/>
  <ellipse cx={x} cy="-212" rx="17" ry="24" fill="#e6efef"/>
  <path d="M {x - 8} -212 l 12 -14 m -8 22 l 12 -14" stroke="white" stroke-width="2"/>
  <Block x={x} top={top} width={84} depth={top} color={cream}/>
  <Block x={x} top={top - 16} width={60} depth={16} color={cream}/>
  <path d="M {x - 28} 0 v -56 a 28 26 0 0 1 56 0 v 56 z" fill="#5c4a42"/>
  <Block x={x} top={top} width={98} depth={7} color={walnut}/>
  for (across, up) in [(-8, 7), (8, 7), (0, 19)] key across {
    <circle cx={x + across} cy={-up} r="7" fill="#ddb67f"/>
  }
}
