// The sprites and their colors.
import ./customers { Customer }
import ./geometry { Point }
import ./picture { Ink }

pub table ink_of(letter: u8) -> Ink {
  'K'  => 16   // black
  'W'  => 231  // white
  'G'  => 250  // gray
  'D'  => 240  // dark gray
  'R'  => 160  // red
  'M'  => 88   // maroon
  'Y'  => 220  // gold
  'O'  => 208  // orange
  'H'  => 52   // dark hair
  'B'  => 130  // brown
  'S'  => 216  // skin
  'P'  => 211  // pink
  'T'  => 37   // teal
  'V'  => 133  // violet
  'L'  => 150  // pistachio
  'E'  => 40   // green
  'C'  => 230  // cream
  else => panic("a sprite has a letter with no color")
}

// The same color, a step darker. The terminal numbers a cube of colors from 16, six to a side, and
// its grays from 232.
pub fn in_shadow(ink: Ink) -> Ink {
  if ink >= 232 { return max(ink - 4, 232) }
  var darker = ink
  for step in [u8(36), 6, 1] {
    if (ink - 16) / step % 6 > 0 { darker -= step }
  }

  darker
}

const sky: [Ink; 8] = [17, 17, 17, 18, 18, 54, 54, 90]
const pavement_y = 32

// The height of the old town's domes and minarets in each column, in rows of the terminal.
const skyline = "22222222222222222222222222222222332272234455554432272233222334432226222333222222"

pub fn backdrop(at: Point) -> Ink {
  if at.y >= pavement_y {
    return if (at.x + at.y * 2) % 8 == 0 { 237 } else { 238 }
  }

  roof_y = pavement_y - 2 * Int(skyline[at.x] - '0')
  if at.y >= roof_y { 234 } else { sky[at.y / 4] }
}

pub const awning = """
  RRRWWWRRRWWWRRRWWWRRRWWWRRRWWWRRR
  RRRWWWRRRWWWRRRWWWRRRWWWRRRWWWRRR
  .R..W..R..W..R..W..R..W..R..W..R.
  """

pub const bell = """
  ..Y..
  .YYY.
  .YYY.
  YYYYY
  ..O..
  """

pub const seller = """
  ....RRRRR....
  ...YRRRRR....
  ...YRRRRR....
  ...HSSSSSS...
  ...HSKSSKS...
  ...SSSSSSS...
  ...SSHHHHH...
  ...SHHSSSHH..
  ....SSSSS....
  .....SSS.....
  ..WRRWWWRRW..
  .WWRYRWRYRWW.
  .WWRRRWRRRWW.
  .WWRYRWRYRWW.
  .WWRRRWRRRWW.
  .WWWYRWRYRWW.
  ..WWWWWRRR...
  ...YYYYYYY...
  ...YYYYYYY...
  """

pub const counter = """
  YYYYYYYYYYYYYYYYYYYYYYYY
  MMMMMMMMMMMMMMMMMMMMMMMM
  YMMMMMMMMMMMMMMMMMMMMMMY
  YMMMMMMMMMMMMMMMMMMMMMMY
  YMMMMMMMMMMMMMMMMMMMMMMY
  YMMMMMMMMMMMMMMMMMMMMMMY
  YMMMMMMMMMMMMMMMMMMMMMMY
  YMMMMMMMMMMMMMMMMMMMMMMY
  YYYYYYYYYYYYYYYYYYYYYYYY
  ..DDD..............DDD..
  ...D................D...
  """

pub const scoop = """
  .CCC.
  CWCCP
  CCCPP
  LLCPP
  .LLL.
  """

pub const napkin = """
  ..W..
  .WWW.
  WWWGW
  .WGW.
  ..W..
  """

pub const fallen_cone = "CO....\nCYOYOB\nCOYB.."

pub const open_hand = "SSS.\n..SS\n.SSS"
pub const spread_hand = "SS..\n..S.\nSSSS\n..SS\n.SS."
pub const fist = "SSS\nSSS\n.SS"

// Its fingers are outlined, to stand out against a cone.
pub const grasp = "HSSS\nSSSS\nHSSS\n.HH."

pub type Face = curious | intent | laughing | bored | furious

// F is the skin of the face, which flushes.
pub table face(expression: Face) -> Str {
  :curious  => "FFFFFFF\nFKFFKFF\nFFFFFFF\nFMFFFMF\nFFMMMFF\n.FFFFF."
  :intent   => "FFFFFFF\nKWFKWFF\nFFFFFFF\nFFMFFFF\nFFMFFFF\n.FFFFF."
  :laughing => "FFFFFFF\nFKFFKFF\nPFFFFPF\nFWWWWFF\nFMMMMFF\n.FMMFF."
  :bored    => "FFFFFFF\nKKFKKFF\nFFFFFFF\nFFFFFFF\nFMMMMFF\n.FFFFF."
  :furious  => "KFFFFKF\nFKFFKFF\nFFFFFFF\nFFKKFFF\nFKFFKFF\n.FFFFF."
}

// The hair is drawn over the face, from four pixels above it and two to its left. `stoop` is how
// much shorter than the others they are.
pub data Look { hair: Str, shirt: u8, trousers: u8, stoop: Int = 0 }

pub fn look(customer: Customer) -> Look {
  match customer {
    :granny => Look {
      hair: "......GG...\n.....GGGG..\n...GGGGG...\n..GGGGGGGG.\n........GG.\n.........G.",
      shirt: 'V',
      trousers: 'V',
      stoop: 2,
    }
    :tourist => Look {
      hair: "...........\n...CCCCC...\n...RRRRR...\nCCCCCCCCCCC\n........B..",
      shirt: 'T',
      trousers: 'C',
    }
    :child => Look {
      hair: "...........\nPP.......PP\nPBBBBBBBBBP\nB.BBBBBBB.B\nB.......B.B\nB.........B",
      shirt: 'Y',
      trousers: 'P',
      stoop: 5,
    }
    :banker => Look {
      hair: "....DDD....\n...DDDDD...\n...GGGGG...\n.DDDDDDDDD.\n........H..",
      shirt: 'G',
      trousers: 'D',
    }
    :critic => Look {
      hair: "......R....\n...RRRRRR..\n..RRRRRRRRR\n.OOOOOOORR.\n.O......OO.\n........OO.\n........OO.",
      shirt: 'W',
      trousers: 'R',
    }
    :keeper => Look {
      hair: "...........\n..B.B.B.B..\n..BBBBBBB..\n..WWWWWWW..\n........B..",
      shirt: 'E',
      trousers: 'W',
    }
  }
}

// X is the shirt.
pub const torso = """
  ...SSS...
  .XXXXXXX.
  XXXXXXXXX
  XXXXXXXXX
  .XXXXXXXX
  .XXXXXXXX
  .XXXXXXXX
  .XXXXXXXS
  """

// The next in line is farther off. X is the shirt, and Z the trousers.
pub const distant_body = """
  .XXXXX.
  XXXXXXX
  SXXXXXS
  .ZZ.ZZ.
  .ZZ.ZZ.
  """
