// These tests run the real main on a simulated machine.
import server/scenarios { CommandResult, read_file_bytes, run_command, write_file }
import ./growth
import ./leaf { Leaf }
import ./shapes { Shape }

// The fields that the designs are put together from.
fn outline_of(path: Str) -> Text { "\"outline\": \"{path}\"" }

const kite = outline_of("M50 100 20 60 50 0 80 60")

fn oval(fineness: Int) -> Text { outline_of(Shape.oval.path) + ", \"fineness\": {fineness}" }

const bitten_heart = outline_of(Shape.heart.path)
  + `, "fineness": 30, "bites": [{"date": "06-10", "x": 50, "y": 30, "radius": 4}]`

fn panel_of(measures: Str) -> Text { `, "panel": {` + measures + "}" }

const flared_measures = `"length": 600, "neck": 120, "hem": 400, "leaf": 100, "dpi": 50`
const flared = panel_of(flared_measures)

fn flared_with_ripple(days: Int) -> Text { panel_of("{flared_measures}, \"ripple\": {days}") }

fn with_design(fields: Str, scene: fn()) {
  scenarios.run(main, autostart: false, files: [("design", "\{{fields}}")], scene)
}

fn saved(path: Str) -> List<u8> { read_file_bytes(path) else panic("the picture wasn't saved") }

// A year of single pictures.

test "with no dates, the usual eight are drawn" with scenarios {
  with_design(oval(30), () => {
    expect run_command("design --size 197 --out o") == CommandResult {
      stdout: """
        03-20.ppm: the stalk feeds 11370 of 11370 pixels (11370 green, 0 turning, 0 brown, 0 gone)
        07-15.ppm: the stalk feeds 11370 of 11370 pixels (11370 green, 0 turning, 0 brown, 0 gone)
        10-05.ppm: the stalk feeds 11370 of 11370 pixels (2766 green, 8604 turning, 0 brown, 0 gone)
        10-13.ppm: the stalk feeds 11370 of 11370 pixels (0 green, 11370 turning, 0 brown, 0 gone)
        10-22.ppm: the stalk feeds 11308 of 11370 pixels (0 green, 11308 turning, 62 brown, 0 gone)
        11-05.ppm: the stalk feeds 4534 of 11370 pixels (0 green, 4534 turning, 6836 brown, 0 gone)
        11-25.ppm: the stalk feeds 0 of 11370 pixels (0 green, 0 turning, 6950 brown, 4420 gone)
        12-21.ppm: the stalk feeds 0 of 11370 pixels (0 green, 0 turning, 0 brown, 11370 gone)

        """,
    }
  })
}

test "with no dates, the year runs from all green to all gone" with scenarios {
  with_design(kite, () => {
    report = run_command("design -o year --size 64").stdout
    lines = report.lines()
    expect lines.size == 8
    expect lines[0].ends_with(" 0 turning, 0 brown, 0 gone)")
    expect lines[7].contains("(0 green, 0 turning, 0 brown, ")
  })
}

test "each date is drawn once, in the order of the leaf's year" with scenarios {
  with_design(kite, () => {
    expect run_command("design 01-10 10-05 04-01 10-05 -o year --size 100") == CommandResult {
      stdout: """
        04-01.ppm: the stalk feeds 1889 of 1889 pixels (1889 green, 0 turning, 0 brown, 0 gone)
        10-05.ppm: the stalk feeds 1889 of 1889 pixels (884 green, 1005 turning, 0 brown, 0 gone)
        01-10.ppm: the stalk feeds 0 of 1889 pixels (0 green, 0 turning, 0 brown, 1889 gone)

        """,
    }

    for date in ["04-01", "10-05", "01-10"] {
      expect saved("year/{date}.ppm").starts_with("P6\n54 100\n255\n")
    }
  })
}

test "the year runs from 03-01 to 02-29, and is saved in a folder of any depth" with scenarios {
  dates = "02-29 10-19 03-01 10-18 09-24 10-19"
  with_design(oval(30), () => {
    expect run_command("design {dates} --size 197 -o prints/oval") == CommandResult {
      stdout: """
        03-01.ppm: the stalk feeds 11370 of 11370 pixels (11370 green, 0 turning, 0 brown, 0 gone)
        09-24.ppm: the stalk feeds 11370 of 11370 pixels (11370 green, 0 turning, 0 brown, 0 gone)
        10-18.ppm: the stalk feeds 11370 of 11370 pixels (0 green, 11370 turning, 0 brown, 0 gone)
        10-19.ppm: the stalk feeds 11369 of 11370 pixels (0 green, 11369 turning, 1 brown, 0 gone)
        02-29.ppm: the stalk feeds 0 of 11370 pixels (0 green, 0 turning, 0 brown, 11370 gone)

        """,
    }

    for date in dates.words() { expect saved("prints/oval/{date}.ppm").starts_with("P6\n") }
  })
}

test "each file shows the designer's leaf on its own date, with the veins of spring"
    with scenarios {
  fields = kite
    + `, "fineness": 12, "colors": {"gold": "orange"}, `
    + `"bites": [{"date": "03-01", "x": 50, "y": 40, "radius": 4}]`
  chosen = design.parse("\{{fields}}")
  spring = Leaf(chosen.outline, growth.grow(chosen.outline, 12), chosen.bites, 120)
  with_design(fields, () => {
    expect run_command("design 10-15 03-01 07-01 -o year --size 120").exit_code == 0
    for day in [day_of(3, 1), day_of(7, 1), day_of(10, 15)] {
      var dated = copy spring
      dated.advance_to(day)
      expect saved("year/{Date { day }}.ppm")
        == picture.paint(dated, Linework(spring), chosen.palette).file
    }
  })
}

test "the designer's colors are used" with scenarios {
  with_design(kite + `, "colors": {"background": "#102030"}`, () => {
    expect run_command("design 06-01 -o year --size 64").exit_code == 0
    expect saved("year/06-01.ppm").ends_with([0x10, 0x20, 0x30])
  })
}

test "a figure of eight is drawn" with scenarios {
  with_design(`"outline": "M0 0 10 10 10 0 0 10Z"`, () => {
    expect run_command("design 07-15 --size 300 --out o") == CommandResult {
      stdout: """
        07-15.ppm: the stalk feeds 28596 of 28596 pixels (28596 green, 0 turning, 0 brown, 0 gone)

        """,
    }
  })
}

// Bites.

test "a bite is placed in the outline's own units" with scenarios {
  with_design(kite + `, "bites": [{"date": "05-02", "x": 50, "y": 102, "radius": 1}]`, () => {
    report = run_command("design 05-01 05-02 06-01 -o year --size 100").stdout
    expect report.lines() == [
      "05-01.ppm: the stalk feeds 1889 of 1889 pixels (1889 green, 0 turning, 0 brown, 0 gone)",
      "05-02.ppm: the stalk feeds 0 of 1889 pixels (1889 green, 0 turning, 0 brown, 0 gone)",
      "06-01.ppm: the stalk feeds 0 of 1889 pixels (0 green, 0 turning, 1889 brown, 0 gone)",
    ]
  })
}

test "a leaf whose stalk is bitten through is brown in a month, and hangs on" with scenarios {
  bites = `, "bites": [{"date": "06-10", "x": 50, "y": 112, "radius": 6}]`
  with_design(oval(30) + bites, () => {
    expect run_command("design 06-09 06-10 07-10 11-06 12-21 --size 197 -o o") == CommandResult {
      stdout: """
        06-09.ppm: the stalk feeds 11370 of 11370 pixels (11370 green, 0 turning, 0 brown, 0 gone)
        06-10.ppm: the stalk feeds 0 of 11370 pixels (11370 green, 0 turning, 0 brown, 0 gone)
        07-10.ppm: the stalk feeds 0 of 11370 pixels (0 green, 0 turning, 11370 brown, 0 gone)
        11-06.ppm: the stalk feeds 0 of 11370 pixels (0 green, 0 turning, 11370 brown, 0 gone)
        12-21.ppm: the stalk feeds 0 of 11370 pixels (0 green, 0 turning, 0 brown, 11370 gone)

        """,
    }
  })
}

test "a bite on the first point cuts off the whole blade, even in a narrow notch" with scenarios {
  (path, y, pixels, eaten) = each(
    ("M50 75 C50 125 -40 85 50 0 C140 85 50 125 50 75Z", 75, 178_129, 563),
    ("M50 50 L47 100 C-15 95 -15 0 50 0 C115 0 115 95 53 100Z", 50, 237_941, 482),
  )

  bite = `{"date": "06-10", "x": 50, "radius": 3, "y": ` + "{y}}"
  with_design(outline_of(path) + ", \"bites\": [{bite}]", () => {
    expect run_command("design 06-01 07-20 --size 600 --out o") == CommandResult {
      stdout: """
        06-01.ppm: the stalk feeds {pixels} of {pixels} pixels ({pixels} green, 0 turning, 0 brown, 0 gone)
        07-20.ppm: the stalk feeds 0 of {pixels} pixels (0 green, 0 turning, {pixels - eaten} brown, {eaten} gone)

        """,
    }
  })
}

// A panel.

test "a panel passes through the usual eight dates, and is all that's saved" with scenarios {
  with_design(oval(30) + flared, () => {
    expect run_command("design --panel --out o") == CommandResult {
      stdout: """
        panel.ppm: 847 x 1241 pixels at 50 dpi
        row 1, 03-20, 1 across: the stalk feeds 11370 of 11370 pixels (11370 green, 0 turning, 0 brown, 0 gone)
        row 2, 07-15, 2 across: the stalk feeds 11370 of 11370 pixels (11370 green, 0 turning, 0 brown, 0 gone)
        row 3, 10-05, 3 across: the stalk feeds 11370 of 11370 pixels (2766 green, 8604 turning, 0 brown, 0 gone)
        row 4, 10-13, 2 across: the stalk feeds 11370 of 11370 pixels (0 green, 11370 turning, 0 brown, 0 gone)
        row 5, 10-22, 3 across: the stalk feeds 11308 of 11370 pixels (0 green, 11308 turning, 62 brown, 0 gone)
        row 6, 11-05, 4 across: the stalk feeds 4534 of 11370 pixels (0 green, 4534 turning, 6836 brown, 0 gone)
        row 7, 11-25, 5 across: the stalk feeds 0 of 11370 pixels (0 green, 0 turning, 6950 brown, 4420 gone)
        row 8, 12-21, 4 across: the stalk feeds 0 of 11370 pixels (0 green, 0 turning, 0 brown, 11370 gone)

        """,
    }

    expect saved("o/panel.ppm").starts_with("P6\n847 1241\n255\n")
    expect whole_year.all(day => read_file_bytes("o/{Date { day }}.ppm") is none)
  })
}

test "a panel's dates are stops, in order and without repeats, and its bites show" with scenarios {
  measures = `"length": 200, "neck": 130, "hem": 130, "leaf": 40, "seam": 10, "gap": 3`
  with_design(bitten_heart + panel_of(measures), () => {
    expect run_command("design 12-21 06-01 07-01 06-01 --panel --out o") == CommandResult {
      stdout: """
        panel.ppm: 886 x 1299 pixels at 150 dpi
        row 1, 06-01, 3 across: the stalk feeds 27541 of 27541 pixels (27541 green, 0 turning, 0 brown, 0 gone)
        row 2, 06-16, 2 across: the stalk feeds 23878 of 27541 pixels (24144 green, 3215 turning, 0 brown, 182 gone)
        row 3, 07-01, 3 across: the stalk feeds 23878 of 27541 pixels (23878 green, 0 turning, 3481 brown, 182 gone)
        row 4, 09-25, 2 across: the stalk feeds 23878 of 27541 pixels (23860 green, 18 turning, 3481 brown, 182 gone)
        row 5, 12-21, 3 across: the stalk feeds 0 of 27541 pixels (0 green, 0 turning, 0 brown, 27541 gone)

        """,
    }
  })
}

test "in a pointed panel, the year starts at the first row that isn't empty" with scenarios {
  pointed = `"length": 400, "neck": 1, "hem": 170, "leaf": 80, "seam": 5, "gap": 2, "dpi": 127`
  with_design(oval(20) + panel_of(pointed), () => {
    expect run_command("design 10-01 02-29 --panel --out o") == CommandResult {
      stdout: """
        panel.ppm: 900 x 2050 pixels at 127 dpi
        row 1, 10-01, 1 across: the stalk feeds 46402 of 46402 pixels (32720 green, 13682 turning, 0 brown, 0 gone)
        row 2, 11-20, 1 across: the stalk feeds 0 of 46402 pixels (0 green, 0 turning, 38597 brown, 7805 gone)
        row 3, 01-09, 2 across: the stalk feeds 0 of 46402 pixels (0 green, 0 turning, 0 brown, 46402 gone)
        row 4, 02-29, 3 across: the stalk feeds 0 of 46402 pixels (0 green, 0 turning, 0 brown, 46402 gone)

        """,
    }
  })
}

test "without --panel, a panel changes nothing, even one that couldn't be drawn" with scenarios {
  unfit = panel_of(`"length": 1, "neck": 1, "hem": 5000, "leaf": 1, "dpi": 600`)
  with_design(oval(30) + each(flared, flared_with_ripple(3), unfit), () => {
    expect run_command("design 10-05 --size 197 --out o") == CommandResult {
      stdout: """
        10-05.ppm: the stalk feeds 11370 of 11370 pixels (2766 green, 8604 turning, 0 brown, 0 gone)

        """,
    }

    expect read_file_bytes("o/panel.ppm") is none
  })
}

// A rippled panel.

test "with a ripple of 0, each row has one date" with scenarios {
  with_design(oval(30) + flared_with_ripple(0), () => {
    expect run_command("design 10-05 11-25 --panel --out o") == CommandResult {
      stdout: """
        panel.ppm: 847 x 1241 pixels at 50 dpi
        row 1, 10-05, 1 across: the stalk feeds 11370 of 11370 pixels (2766 green, 8604 turning, 0 brown, 0 gone)
        row 2, 10-12, 2 across: the stalk feeds 11370 of 11370 pixels (0 green, 11370 turning, 0 brown, 0 gone)
        row 3, 10-19, 3 across: the stalk feeds 11369 of 11370 pixels (0 green, 11369 turning, 1 brown, 0 gone)
        row 4, 10-26, 2 across: the stalk feeds 10548 of 11370 pixels (0 green, 10548 turning, 822 brown, 0 gone)
        row 5, 11-03, 3 across: the stalk feeds 5780 of 11370 pixels (0 green, 5780 turning, 5590 brown, 0 gone)
        row 6, 11-10, 4 across: the stalk feeds 1833 of 11370 pixels (0 green, 1833 turning, 9507 brown, 30 gone)
        row 7, 11-17, 5 across: the stalk feeds 342 of 11370 pixels (0 green, 342 turning, 10009 brown, 1019 gone)
        row 8, 11-25, 4 across: the stalk feeds 0 of 11370 pixels (0 green, 0 turning, 6950 brown, 4420 gone)

        """,
    }
  })
}

test "a rippled row's line gives both dates, and the middle leaf's counts" with scenarios {
  with_design(oval(30) + flared_with_ripple(3), () => {
    expect run_command("design --panel --out o") == CommandResult {
      stdout: """
        panel.ppm: 847 x 1241 pixels at 50 dpi
        row 1, 03-20, 1 across: the stalk feeds 11370 of 11370 pixels (11370 green, 0 turning, 0 brown, 0 gone)
        row 2, 07-15, 2 across: the stalk feeds 11370 of 11370 pixels (11370 green, 0 turning, 0 brown, 0 gone)
        row 3, 10-05 to 10-08, 3 across: the stalk feeds 11370 of 11370 pixels (2766 green, 8604 turning, 0 brown, 0 gone)
        row 4, 10-13, 2 across: the stalk feeds 11370 of 11370 pixels (0 green, 11370 turning, 0 brown, 0 gone)
        row 5, 10-22 to 10-25, 3 across: the stalk feeds 11308 of 11370 pixels (0 green, 11308 turning, 62 brown, 0 gone)
        row 6, 11-05 to 11-08, 4 across: the stalk feeds 4534 of 11370 pixels (0 green, 4534 turning, 6836 brown, 0 gone)
        row 7, 11-25 to 12-01, 5 across: the stalk feeds 0 of 11370 pixels (0 green, 0 turning, 6950 brown, 4420 gone)
        row 8, 12-21 to 12-24, 4 across: the stalk feeds 0 of 11370 pixels (0 green, 0 turning, 0 brown, 11370 gone)

        """,
    }
  })
}

test "a ripple may pass a bite, and the last date that was asked for" with scenarios {
  measures = `"length": 130, "neck": 260, "hem": 260, "leaf": 40, "seam": 10, "gap": 3, `
    + `"dpi": 100, "ripple": 6`
  with_design(bitten_heart + panel_of(measures), () => {
    expect run_command("design 06-01 10-01 --panel --out o") == CommandResult {
      stdout: """
        panel.ppm: 1102 x 590 pixels at 100 dpi
        row 1, 06-01 to 06-19, 7 across: the stalk feeds 12277 of 12277 pixels (12277 green, 0 turning, 0 brown, 0 gone)
        row 2, 08-01 to 08-13, 6 across: the stalk feeds 10637 of 12277 pixels (10637 green, 0 turning, 1560 brown, 80 gone)
        row 3, 10-01 to 10-19, 7 across: the stalk feeds 10637 of 12277 pixels (8299 green, 2338 turning, 1560 brown, 80 gone)

        """,
    }
  })
}

test "a ripple stops at 02-29" with scenarios {
  measures = `"length": 200, "neck": 420, "hem": 420, "leaf": 100, "dpi": 50, "ripple": 30`
  with_design(oval(20) + panel_of(measures), () => {
    expect run_command("design 06-01 01-15 --panel --out o") == CommandResult {
      stdout: """
        panel.ppm: 887 x 454 pixels at 50 dpi
        row 1, 06-01 to 07-31, 5 across: the stalk feeds 11370 of 11370 pixels (11370 green, 0 turning, 0 brown, 0 gone)
        row 2, 01-15 to 02-29, 6 across: the stalk feeds 0 of 11370 pixels (0 green, 0 turning, 0 brown, 11370 gone)

        """,
    }
  })
}

test "a line gives the date that a leaf was held back to, so that nothing revives" with scenarios {
  with_design(oval(30) + flared_with_ripple(20), () => {
    dates = each(
      // Row 3 passes row 4, since nothing dies until 10-19, and row 7 passes a row that's all gone.
      (
        "",
        "03-20, 07-15, 10-05 to 10-18, 10-13, 10-22 to 11-05, 11-05 to 11-25, 11-25 to 01-04, 12-21 to 01-10",
      ),
      (
        "06-01 ",
        "06-01, 06-01, 06-01 to 06-21, 06-01, 06-01 to 06-21, 06-01 to 06-21, 06-01 to 07-11, 06-01 to 06-21",
      ),
      ("11-01 ", "11-01, 11-01, 11-01, 11-01, 11-01, 11-01, 11-01, 11-01 to 11-21"),
      ("02-29 ", "02-29, 02-29, 02-29, 02-29, 02-29, 02-29, 02-29, 02-29"),
    )

    report = run_command("design {dates.0}--panel --out o").stdout
    expect report.lines()[1..].filter_map(line => line.split(',').get(1)).join(",") == " {dates.1}"
  })
}

fn rippled_oval(bites: Str) -> Text {
  measures = `"length": 200, "neck": 420, "hem": 420, "leaf": 100, "dpi": 75, "ripple": 10`
  oval(30) + `, "bites": [` + bites + "]" + panel_of(measures)
}

test "a bite in the winter lace holds a leaf back" with scenarios {
  with_design(rippled_oval(`{"date": "01-10", "x": 50, "y": 50, "radius": 20}`), () => {
    expect run_command("design 12-25 01-05 --panel --out o") == CommandResult {
      stdout: """
        panel.ppm: 1328 x 679 pixels at 75 dpi
        row 1, 12-25 to 01-09, 5 across: the stalk feeds 0 of 25314 pixels (0 green, 0 turning, 0 brown, 25314 gone)
        row 2, 01-05 to 01-25, 6 across: the stalk feeds 0 of 25314 pixels (0 green, 0 turning, 0 brown, 25314 gone)

        """,
    }
  })
}

test "a bite through the stalk holds a leaf back, and one that misses doesn't" with scenarios {
  bites = `{"date": "06-07", "x": 150, "y": 50, "radius": 10}, `
    + `{"date": "06-10", "x": 50, "y": 112, "radius": 10}`
  with_design(rippled_oval(bites), () => {
    expect run_command("design 06-01 06-05 --panel --out o") == CommandResult {
      stdout: """
        panel.ppm: 1328 x 679 pixels at 75 dpi
        row 1, 06-01 to 06-09, 5 across: the stalk feeds 25314 of 25314 pixels (25314 green, 0 turning, 0 brown, 0 gone)
        row 2, 06-05 to 06-25, 6 across: the stalk feeds 25314 of 25314 pixels (25314 green, 0 turning, 0 brown, 0 gone)

        """,
    }
  })
}

// Refusals, and pictures that can't be saved.

fn bitten_kite(radius: Str) -> Text {
  kite + `, "bites": [{"date": "05-02", "x": 0, "y": 0, "radius": ` + radius + `}]`
}

table Mistake | fields: Text                              | message: Str {
  no_outline  | ""                                        | `"outline": is needed`
  bad_path    | `"outline": "M0 0 5"`                     | `outline: expected a number, at character 7`
  flat        | `"outline": "M0 0 5 5"`                   | `outline: it encloses no area`
  sliver      | `"outline": "M0 0 100 0 50 0.0001Z"`      | `outline: it encloses no area`
  bad_color   | kite + `, "colors": {"red": "rouge"}`     | `"colors.red": must be a color, such as #3366cc`
  clear_color | kite + `, "colors": {"red": "#ff000080"}` | `"colors.red": must be opaque`
  misspelling | kite + `, "colours": {}`                  | `line 1: colours isn't allowed here. Did you mean colors?`
  no_radius   | bitten_kite("0")                          | `"bites[0].radius": must be more than 0`
  huge_bite   | bitten_kite("1e300")                      | `the bite on 05-02: its numbers are too large`
  too_coarse  | kite + `, "fineness": 7`                  | `"fineness": must be 8 to 400`
  bad_measure | kite + panel_of(`"length": 0`)            | `"panel.length": must be 1 to 5000`
}

test "a mistake in the design is named, and nothing is drawn" with scenarios {
  mistake = each(Mistake.all)
  with_design(mistake.fields, () => {
    expect run_command("design 06-01 -o year")
      == CommandResult { exit_code: 2, stderr: "leaf: design: {mistake.message}\n" }
    expect read_file_bytes("year/06-01.ppm") is none
  })
}

test "an outline with an arc is refused" with scenarios {
  with_design(`"outline": "M50 100 A50 50 0 1 1 51 100Z"`, () => {
    expect run_command("design 07-15 --out o") == CommandResult {
      exit_code: 2,
      stderr: "leaf: design: outline: expected one of the commands M, L, H, V, C, S, Q, T and Z, at character 10\n",
    }

    expect read_file_bytes("o/07-15.ppm") is none
  })
}

test "an outline with nothing inside is refused, as a straight line is" with scenarios {
  around = "C0 90 10 30 50 0 C90 30 100 90 50 100"
  path = each("M50 100 {around} {around}Z", "M0 0 10 0 10 10 10 0Z")
  with_design(outline_of(path), () => {
    expect run_command("design 07-15 --out o")
      == CommandResult { exit_code: 2, stderr: "leaf: design: outline: it encloses no area\n" }
    expect read_file_bytes("o/07-15.ppm") is none
  })
}

test "a panel that can't be drawn is refused, with the reason" with scenarios {
  (measures, message) = each(
    ("", `"panel": is needed for --panel`),
    (
      `"length": 600, "neck": 401, "hem": 400, "leaf": 100, "dpi": 50`,
      `"panel": neck must be at most hem`,
    ),
    (
      `"length": 600, "neck": 20, "hem": 30, "leaf": 100, "dpi": 50`,
      "panel: there's room for fewer than two rows",
    ),
    (
      `"length": 600, "neck": 20, "hem": 30, "leaf": 10`,
      "panel: leaf comes to 59 pixels, and must be 64 to 16384",
    ),
    (
      `"length": 4000, "neck": 20, "hem": 30, "leaf": 20`,
      "panel: the picture would be 355 x 23800 pixels, which is over 20000; lower length, seam or dpi",
    ),
  )

  with_design(if measures == "" { oval(80) } else { oval(80) + panel_of(measures) }, () => {
    expect run_command("design --panel --out o")
      == CommandResult { exit_code: 2, stderr: "leaf: design: {message}\n" }
    expect read_file_bytes("o/panel.ppm") is none
  })
}

test "a bad ripple is refused, with or without --panel" with scenarios {
  with_design(oval(80) + flared_with_ripple(each(31, -1)), () => {
    for command in ["design --panel --out o", "design 10-05 --out o"] {
      expect run_command(command) == CommandResult {
        exit_code: 2,
        stderr: "leaf: design: \"panel.ripple\": must be 0 to 30\n",
      }
    }

    expect read_file_bytes("o/panel.ppm") is none and read_file_bytes("o/10-05.ppm") is none
  })
}

test "--panel refuses any --size, even the default" with scenarios {
  size = each(800, 1600)
  with_design(oval(80) + flared, () => {
    refusal = run_command("design --panel --size {size} --out o")
    expect refusal.exit_code == 2 and refusal.stdout == ""
    expect refusal.stderr.contains("--size can't be used with --panel")
    expect read_file_bytes("o/panel.ppm") is none
  })
}

test "a wrong command line exits with 2, and output that can't be saved with 3" with scenarios {
  with_design(kite, () => {
    for wrong in ["design", "missing -o year", "design 04-31 -o year", "design -o year --size 63"] {
      expect run_command(wrong).exit_code == 2
    }

    write_file("taken", "")
    expect run_command("design -o taken --size 64").exit_code == 3
  })
}

test "a panel that can't be saved exits with 3, and prints no rows" with scenarios {
  small = panel_of(`"length": 200, "neck": 80, "hem": 80, "leaf": 65, "dpi": 25`)
  with_design(kite + `, "fineness": 10` + small, () => {
    write_file("taken", "")
    failed = run_command("design --panel --out taken")
    expect failed.exit_code == 3 and failed.stdout == ""
  })
}
