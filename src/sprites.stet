// The pixel art.
import ./item { Kind }
import ./picture { Rgb }

// In `pixels`, each letter is a color, and a space separates the rows.
pub type Sprite = pixels(Str) | ball(width: F64, height: F64, Rgb)

pub table ink(letter: u8) -> Rgb? {
  'w'  => 0xFFF8EC  // white
  'r'  => 0xE0284A  // red
  'b'  => 0x3C86F0  // blue
  'B'  => 0xA8D4FF
  'c'  => 0xB8743A  // crust
  'C'  => 0xEBC284
  'k'  => 0x16161C  // black
  'g'  => 0x9AA2AE  // gray
  'G'  => 0xE4E9F0
  'm'  => 0xFF8FC8  // the mug
  't'  => 0x6B3A1E  // tea and hair
  's'  => 0xF2BE96  // skin
  'y'  => 0xFFDD33  // the player's jacket
  'Y'  => 0xCFA416
  'p'  => 0x9A6BE0  // Sam's sleeping bag
  'P'  => 0x7349B8
  else => none
}

pub table of_item(kind: Kind) -> Sprite {
  :orange => :ball(3.5, 3.5, swatch(:orange))
  :egg    => :ball(2.6, 3.5, swatch(:egg))
  :mug    => :pixels("mtm. mmmm mmm.")
  :jam    => :pixels("www rrr rrr")
  :water  => :pixels(".w.. Bbbb Bbbb bbbb")
  :bread  => :pixels(".CCC. CcCcC ccccc")
  :pan    => :pixels("...ggg... ..gkkkgtt ..gkkkg.. ...ggg...")
}

// The color that stands for an item in a list.
pub table swatch(kind: Kind) -> Rgb {
  :orange => 0xFF9420
  :egg    => 0xE2D2B8
  :mug    => 0xFF8FC8
  :jam    => 0xE0284A
  :water  => 0x3C86F0
  :bread  => 0xB8743A
  :pan    => 0x9AA2AE
}

pub const kettle: Sprite = :pixels("...k.. G.GGG. .GGGGg ..GGg.")
pub const player: Sprite = :pixels(".ttt. .ksk. .sss. yyyyy syYys YYYYY")

pub const sam_lying: Sprite = :pixels(
  "......pPppPp.rrr. .pPppPpPppPpssssr ppPppPpPppPpststr ppPppPpPppPpssssr .PPPPPPPPPPP.rrr."
)

pub const sam_rising: Sprite = :pixels(
  "........rrr. .......ssssr .......ststr .....ppssss. .pPppPppppP. ppPppPppPP.. .PPPPPPPP..."
)

pub const sam_sitting: Sprite =
  :pixels("..rrr.. .rrrrr. .sksks. .sssss. pppPppp pppPppp pppPppp .PPPPP.")

pub const anchor: Sprite = :pixels("GGG G.G .G.")
pub const level_mark: Sprite = :pixels(".g. ggg .g.")
