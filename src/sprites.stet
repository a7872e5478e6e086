// The pixel art. Each letter is a color, and a space separates a sprite's rows.
import ./item { Kind }
import ./picture { Rgb }

pub table ink(letter: u8) -> Rgb? {
  'o'  => 0xFF9420  // orange
  'O'  => 0xFFC060
  'w'  => 0xFFF8EC  // white
  'W'  => 0xE2D2B8
  'r'  => 0xE0284A  // red
  'b'  => 0x3C86F0  // blue
  'B'  => 0xA8D4FF
  'c'  => 0xB8743A  // crust
  'C'  => 0xEBC284
  'k'  => 0x16161C  // black
  'g'  => 0x9AA2AE  // gray
  'G'  => 0xE4E9F0
  'm'  => 0xFF8FC8  // the mug
  't'  => 0x6B3A1E  // tea and hair
  's'  => 0xF2BE96  // skin
  'y'  => 0xFFDD33  // the player's jacket
  'Y'  => 0xCFA416
  'p'  => 0x9A6BE0  // Sam's sleeping bag
  'P'  => 0x7349B8
  else => none
}

pub table of_item(kind: Kind) -> Str {
  :orange => ".Oo. Oooo .oo."
  :egg    => ".w. www wwW"
  :mug    => "mtm. mmmm mmm."
  :jam    => "www rrr rrr"
  :water  => ".w.. Bbbb Bbbb bbbb"
  :bread  => ".CCC. CcCcC ccccc"
  :pan    => "...ggg... ..gkkkgtt ..gkkkg.. ...ggg..."
}

// The color that stands for an item in a list.
pub table swatch(kind: Kind) -> Rgb {
  :orange => 0xFF9420
  :egg    => 0xE2D2B8
  :mug    => 0xFF8FC8
  :jam    => 0xE0284A
  :water  => 0x3C86F0
  :bread  => 0xB8743A
  :pan    => 0x9AA2AE
}

pub const kettle = "...k.. G.GGG. .GGGGg ..GGg."
pub const player = ".ttt. .ksk. .sss. yyyyy syYys YYYYY"

pub const sam_lying =
  "......pPppPp.rrr. .pPppPpPppPpssssr ppPppPpPppPpststr ppPppPpPppPpssssr .PPPPPPPPPPP.rrr."

pub const sam_rising =
  "........rrr. .......ssssr .......ststr .....ppssss. .pPppPppppP. ppPppPppPP.. .PPPPPPPP..."

pub const sam_sitting = "..rrr.. .rrrrr. .sksks. .sssss. pppPppp pppPppp pppPppp .PPPPP."

pub const anchor = "GGG G.G .G."
pub const level_mark = ".g. ggg .g."
