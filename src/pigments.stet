// The designer's colors, and how they mix in tissue and veins as the year goes on.
import colors
import json { Json }
import shading { Rgb, rgb, smoothstep }
import ./calendar { Day, day_of }
import ./tissue { Tissue, dying_age, falling_age, max_remoteness, turning_age }

pub type Pigment = colors.Color where it.alpha() == 255, "must be opaque"

pub data Palette {
  spring: Pigment = colors.rgb(182, 216, 80),
  summer: Pigment = colors.rgb(30, 94, 46),
  gold: Pigment = colors.rgb(240, 188, 48),
  red: Pigment = colors.rgb(196, 52, 32),
  brown: Pigment = colors.rgb(156, 104, 56),
  vein: Pigment = colors.rgb(214, 226, 146),
  lace: Pigment = colors.rgb(92, 56, 30),
  background: Pigment = colors.rgb(250, 245, 232),
}

pub Palette is Json

const budburst = day_of(3, 1)
const midsummer = day_of(7, 1)

// Colors are mixed by their sRGB values, which is closer to how inks mix than adding light is.
pub fn ink(pigment: Pigment) -> Rgb {
  rgb(F32(pigment.red()), F32(pigment.green()), F32(pigment.blue())) / 255
}

// Goes from 0 when tissue starts to turn to 1 when it dies, and on past both.
fn decline(tissue: Tissue) -> F32 {
  F32(tissue.wear() - turning_age) / F32(dying_age - turning_age)
}

// `mottle` is from 0 to 1, and varies the shade from place to place.
pub fn Palette.tissue_color(self, tissue: Tissue, day: Day, mottle: F32) -> Rgb {
  shade = 0.88 + 0.24 * mottle
  match tissue.stage() {
    :green | :turning => @living_color(tissue, day, mottle) * shade
    :brown => {
      // Dead tissue wears thin before it falls.
      worn = smoothstep(F32(dying_age), F32(falling_age), F32(tissue.age))
      (ink(@brown) * shade).mix(ink(@background), 0.4 * worn * worn)
    }
    :gone => ink(@background)
  }
}

// The green lies over the gold, and uncovers it as it goes. The gold then reddens, and browns.
fn Palette.living_color(self, tissue: Tissue, day: Day, mottle: F32) -> Rgb {
  progress = decline(tissue)

  // Tissue that dies of thirst doesn't redden.
  blush = 1 - smoothstep(0, F32(turning_age), F32(tissue.thirst))
  @green(tissue, day)
    .mix(ink(@gold), smoothstep(0, 0.3, progress))
    .mix(ink(@red), blush * smoothstep(0.2, 0.5 + 0.35 * mottle, progress))
    .mix(ink(@brown), smoothstep(0.75, 1, progress))
}

// Summer's green spreads outward from the veins, and never quite fills the farthest tissue.
fn Palette.green(self, tissue: Tissue, day: Day) -> Rgb {
  remoteness = F32(tissue.remoteness) / F32(max_remoteness)
  season = smoothstep(F32(budburst), F32(midsummer), F32(day))
  ink(@spring).mix(ink(@summer), 0.65 * season + 0.35 * (1 - remoteness).powi(2))
}

// A vein browns with the tissue that it runs through.
pub fn Palette.vein_color(self, tissue: Tissue) -> Rgb {
  if not tissue.stage().is_alive { return ink(@lace) }
  progress = decline(tissue)
  ink(@vein)
    .mix(ink(@gold), smoothstep(0, 0.4, progress))
    .mix(ink(@lace), smoothstep(0.1, 1, progress))
}
