import ./tissue { Remoteness }

const blue = colors.rgb(0, 0, 255)

test "dead tissue and its veins show none of the living pigments" (tissue: Tissue, day: Day) {
  if tissue.stage().is_alive { return }
  other = Palette { spring: blue, summer: blue, gold: blue, red: blue, vein: blue }
  expect other.tissue_color(tissue, day, 0.5) == Palette {}.tissue_color(tissue, day, 0.5)
  expect other.vein_color(tissue) == ink(other.lace)
}

test "more remote tissue never shows more green" (a: Remoteness, b: Remoteness, day: Day) {
  black = colors.rgb(0, 0, 0)
  only_green = Palette {
    spring: blue,
    summer: blue,
    gold: black,
    red: black,
    brown: black,
    background: black,
  }

  near = only_green.tissue_color(Tissue(min(a, b)).aged(0, day), day, 0.5)
  far = only_green.tissue_color(Tissue(max(a, b)).aged(0, day), day, 0.5)
  expect far.b <= near.b
}
