// The ages of building. The first seven come in a fixed order. After that each age revives one of
// their styles, in colors and proportions of its own.
import random { Rng }
import shading { Rgb, srgb }
import ./calendar { year_of }
import ./chance { between }

const first_age_year = 1550
const age_years = 150

// `storeys` is how high a style builds in the middle of a town.
pub table Style | walls: u32 | roofs: u32 | light: u32 | storeys: F32 | house: Str {
  timber        | 0xe3d5b4   | 0xb98f48   | 0xffb84d   | 2            | "timber and thatch"
  stone         | 0xb4b0a4   | 0x55648c   | 0xffc060   | 3            | "stone and slate"
  brick         | 0xb0573f   | 0x4a4258   | 0xffd27a   | 4            | "brick"
  glass         | 0x6c94b4   | 0xdce6ee   | 0xbdf3ff   | 7            | "steel and glass"
  dome          | 0xe8e2d8   | 0x4fc2b0   | 0xffc9a0   | 2            | "white clay, with a dome"
  reed          | 0x9a7450   | 0xd2b064   | 0xff9a3c   | 1            | "river reeds"
  tiered        | 0xd9c6a8   | 0xb83e48   | 0xffa860   | 3            | "cedar, with sweeping eaves"
}

const later_roofs: [u32; 8] = [
  0xc8623c, 0x3f74b8, 0xd9a83e, 0x8a5aa8, 0x3f9f94, 0xc0506c, 0x4a4258, 0xd8d4c8,
]

// `pitch` scales the height of its roofs.
pub data Age { number: Int, style: Style, walls: Rgb, roofs: Rgb, pitch: F32 = 1 }

// The age that an era starts in.
pub fn age_in(seed: u32, era: Int) -> Age {
  number = (year_of(era - 1) - first_age_year).floor_div(age_years)
  if Style.all.get(max(number, 0)) is some(style) {
    return Age { number, style, walls: srgb(style.walls), roofs: srgb(style.roofs) }
  }

  var rng = random.stream(seed, number)
  style = Style.all[rng.below(Style.all.size)]
  roofs = srgb(later_roofs[rng.below(later_roofs.size)])
  walls = srgb(style.walls).mix(srgb(later_roofs[rng.below(later_roofs.size)]), 0.3)
  Age { number, style, walls, roofs, pitch: between(edit rng, 0.75, 1.35) }
}

// What a building looks like. It has a window in each bay of each storey, and `quirk`, from 0 to 1,
// decides which of them are lit.
pub data Design {
  style: Style,
  bays: F32,
  storeys: F32,
  pitch: F32,
  walls: Rgb,
  roof: Rgb,
  light: Rgb,
  quirk: F32,
  is_spire: Bool = false,
}

pub fn Age.design(self, edit rng: Rng, bays: F32, storeys: F32) -> Design {
  Design {
    style: @style,
    bays,
    storeys,
    pitch: @pitch * between(edit rng, 0.9, 1.1),
    walls: @walls * between(edit rng, 0.7, 1),
    roof: @roofs * between(edit rng, 0.7, 1.15),
    light: srgb(@style.light),
    quirk: between(edit rng, 0, 1),
  }
}

pub fn Age.spire(self, edit rng: Rng, storeys: F32) -> Design {
  Design { ..@design(edit rng, 1, storeys), pitch: 1.7, is_spire: true }
}
