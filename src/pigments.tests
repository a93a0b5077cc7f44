import ./tissue { Remoteness, autumn }

const blue = colors.rgb(0, 0, 255)

test "dead tissue and its veins show none of the living pigments" (tissue: Tissue, day: Day) {
  if tissue.stage().is_alive { return }
  other = Palette { spring: blue, summer: blue, gold: blue, red: blue, vein: blue }
  expect other.tissue_color(tissue, day, 0.5) == Palette {}.tissue_color(tissue, day, 0.5)
  expect other.vein_color(tissue) == ink(other.lace)
}

test "more remote tissue never shows more green" (a: Remoteness, b: Remoteness, day: Day) {
  black = colors.rgb(0, 0, 0)
  only_green = Palette {
    spring: blue,
    summer: blue,
    gold: black,
    red: black,
    brown: black,
    background: black,
  }

  near = only_green.tissue_color(Tissue(min(a, b)).aged(0, day), day, 0.5)
  far = only_green.tissue_color(Tissue(max(a, b)).aged(0, day), day, 0.5)
  expect far.b <= near.b
}

type Layer = spring | summer | gold | red | brown | background

// How much of this tissue's color comes from one pigment, from 0 to 1.
fn share(layer: Layer, tissue: Tissue, day: Day) -> F32 {
  inks = Layer.all.map(other => if other == layer { blue } else { colors.rgb(0, 0, 0) })
  palette = Palette {
    spring: inks[0],
    summer: inks[1],
    gold: inks[2],
    red: inks[3],
    brown: inks[4],
    background: inks[5],
  }

  palette.tissue_color(tissue, day, 0.5).b
}

// The pigments that lead in turn from one day to the end of the year.
fn leading_pigments(tissue: Tissue, from: Day) -> List<Layer> {
  var leaders = List<Layer>()
  for day in from..=365 {
    leader = Layer.all.max_by(layer => share(layer, tissue.aged(from, day), day))
    leaders.push(leader else panic("there are six"))
  }

  leaders.dedup()
  leaders
}

test "fed tissue goes from green through gold and red to brown" (remoteness: Remoteness) {
  expect leading_pigments(Tissue(remoteness), 0) == Layer.all
}

test "tissue that's cut off before autumn yellows without reddening" (remoteness: Remoteness) {
  bitten = each(day_of(7, 1), autumn - 1)
  cut = Tissue(remoteness).harmed(:cut, 0, 0)
  expect leading_pigments(cut, bitten) == [:summer, :gold, :brown, :background]
  for day in bitten..=365 { expect share(:red, cut.aged(bitten, day), day) < 0.01 }
}

test "the green deepens every day until July 1" {
  tissue = Tissue(each(0, 400, 1000))
  for day in 1..=autumn {
    gain = share(:summer, tissue, day) - share(:summer, tissue, day - 1)
    expect if day <= day_of(7, 1) { gain > 0 } else { gain == 0 }
  }
}
