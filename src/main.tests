// These tests run the real main on a simulated machine.
import server/scenarios { CommandResult, read_file_bytes, run_command, write_file }

const kite = `"outline": "M50 100 20 60 50 0 80 60"`

fn with_design(fields: Str, scene: fn()) {
  scenarios.run(main, autostart: false, files: [("design", "\{{fields}}")], scene)
}

fn saved(path: Str) -> List<u8> { read_file_bytes(path) else panic("the picture wasn't saved") }

test "each date is drawn once, in the order of the leaf's year" with scenarios {
  with_design(kite, () => {
    expect run_command("design 01-10 10-05 04-01 10-05 -o year --size 100") == CommandResult {
      stdout: """
        04-01.ppm: the stalk feeds 1889 of 1889 pixels (1889 green, 0 turning, 0 brown, 0 gone)
        10-05.ppm: the stalk feeds 1889 of 1889 pixels (884 green, 1005 turning, 0 brown, 0 gone)
        01-10.ppm: the stalk feeds 0 of 1889 pixels (0 green, 0 turning, 0 brown, 1889 gone)

        """,
    }

    for date in ["04-01", "10-05", "01-10"] {
      expect saved("year/{date}.ppm").starts_with("P6\n54 100\n255\n")
    }
  })
}

test "with no dates, the year runs from all green to all gone" with scenarios {
  with_design(kite, () => {
    report = run_command("design -o year --size 64").stdout
    lines = report.lines()
    expect lines.size == 8
    expect lines[0].ends_with(" 0 turning, 0 brown, 0 gone)")
    expect lines[7].contains("(0 green, 0 turning, 0 brown, ")
  })
}

test "the designer's colors are used" with scenarios {
  with_design(kite + `, "colors": {"background": "#102030"}`, () => {
    expect run_command("design 06-01 -o year --size 64").exit_code == 0
    expect saved("year/06-01.ppm").ends_with([0x10, 0x20, 0x30])
  })
}

test "a bite is placed in the outline's own units" with scenarios {
  with_design(kite + `, "bites": [{"date": "05-02", "x": 50, "y": 102, "radius": 1}]`, () => {
    report = run_command("design 05-01 05-02 06-01 -o year --size 100").stdout
    expect report.lines() == [
      "05-01.ppm: the stalk feeds 1889 of 1889 pixels (1889 green, 0 turning, 0 brown, 0 gone)",
      "05-02.ppm: the stalk feeds 0 of 1889 pixels (1889 green, 0 turning, 0 brown, 0 gone)",
      "06-01.ppm: the stalk feeds 0 of 1889 pixels (0 green, 0 turning, 1889 brown, 0 gone)",
    ]
  })
}

test "each file shows the designer's leaf on its own date, with the veins of spring"
    with scenarios {
  fields = kite
    + `, "fineness": 12, "colors": {"gold": "orange"}, `
    + `"bites": [{"date": "03-01", "x": 50, "y": 40, "radius": 4}]`
  chosen = design.parse("\{{fields}}")
  spring = Leaf(chosen.outline, growth.grow(chosen.outline, 12), chosen.bites, 120)
  with_design(fields, () => {
    expect run_command("design 10-15 03-01 07-01 -o year --size 120").exit_code == 0
    for day in [day_of(3, 1), day_of(7, 1), day_of(10, 15)] {
      var dated = copy spring
      dated.advance_to(day)
      expect saved("year/{Date { day }}.ppm")
        == picture.ppm(dated, Linework(spring), chosen.palette)
    }
  })
}

fn bitten_kite(radius: Str) -> Text {
  kite + `, "bites": [{"date": "05-02", "x": 0, "y": 0, "radius": ` + radius + `}]`
}

table Mistake | fields: Text                              | message: Str {
  no_outline  | ""                                        | `"outline": is needed`
  bad_path    | `"outline": "M0 0 5"`                     | `outline: expected a number, at character 7`
  flat        | `"outline": "M0 0 5 5"`                   | `outline: it encloses no area`
  bad_color   | kite + `, "colors": {"red": "rouge"}`     | `"colors.red": must be a color, such as #3366cc`
  clear_color | kite + `, "colors": {"red": "#ff000080"}` | `"colors.red": must be opaque`
  misspelling | kite + `, "colours": {}`                  | `line 1: colours isn't allowed here. Did you mean colors?`
  no_radius   | bitten_kite("0")                          | `"bites[0].radius": must be more than 0`
  huge_bite   | bitten_kite("1e300")                      | `the bite on 05-02: its numbers are too large`
  too_coarse  | kite + `, "fineness": 7`                  | `"fineness": must be 8 to 400`
}

test "a mistake in the design is named, and nothing is drawn" with scenarios {
  mistake = each(Mistake.all)
  with_design(mistake.fields, () => {
    expect run_command("design 06-01 -o year")
      == CommandResult { exit_code: 2, stderr: "leaf: design: {mistake.message}\n" }
    expect read_file_bytes("year/06-01.ppm") is none
  })
}

test "a wrong command line exits with 2, and output that can't be saved with 3" with scenarios {
  with_design(kite, () => {
    for wrong in ["design", "missing -o year", "design 04-31 -o year", "design -o year --size 63"] {
      expect run_command(wrong).exit_code == 2
    }

    write_file("taken", "")
    expect run_command("design -o taken --size 64").exit_code == 3
  })
}
