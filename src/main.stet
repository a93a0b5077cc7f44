// leaf DESIGN [MM-DD...] --out FOLDER [--size PIXELS | --panel]
import cli
import io
import system
import ./calendar { Date, Day, day_of }
import ./design { BadDesign, Design }
import ./grid { Resolution }
import ./linework { Linework }
import ./panel
import ./picture

// Grows a leaf's veins, and saves a picture of the leaf at each date, from spring to skeleton.
data Options {
  design: cli.File,   // a JSON file with the leaf's outline, colors and bites
  dates: List<Date>,  // dates in a year that starts on 03-01 (eight by default)
  out: cli.File,      // where to save MM-DD.ppm for each date
  size: Resolution?,  // the length of a picture's longer side, 1600 by default
  panel: Bool,        // save just panel.ppm, the design's cloak panel at true size
}

Options is cli.Cli {
  design as "DESIGN", dates as "DATE", out as "-o --out FOLDER", size as "--size PIXELS"
}

const default_size = 1600

const whole_year: List<Day> = [
  day_of(3, 20),
  day_of(7, 15),
  day_of(10, 5),
  day_of(10, 13),
  day_of(10, 22),
  day_of(11, 5),
  day_of(11, 25),
  day_of(12, 21),
]

// The days to draw, in order and without repeats.
fn days_to_draw(dates: [Date]) -> List<Day> {
  if dates.is_empty() { return whole_year }
  var days = dates.map(date => date.day).sorted()
  days.dedup()
  days
}

fn draw_year(chosen: Design, days: [Day], size: Resolution, folder: Path) {
  io.make_folders(folder)
  var leaf = chosen.grow(size)
  lines = Linework(leaf)
  for day in days {
    leaf.advance_to(day)
    name = "{Date { day }}.ppm"
    io.save("{folder}/{name}", picture.paint(leaf, lines, chosen.palette).file)
    Console.print("{name}: {leaf.summary()}")
  }
}

fn draw_panel(chosen: Design, stops: [Day], folder: Path) {
  measures = chosen.panel else fail BadDesign { message: `"panel": is needed for --panel` }
  drawn = panel.draw(chosen, measures, stops)
  io.make_folders(folder)
  io.save("{folder}/panel.ppm", drawn.picture.file)

  cloth = drawn.cloth
  Console.print("panel.ppm: {cloth.width()} x {cloth.height()} pixels at {measures.dpi} dpi")
  for index, row in drawn.rows {
    var dates = "{Date { day: row.day }}"
    if row.outermost > row.day { dates.add(" to {Date { day: row.outermost }}") }
    Console.print("row {index + 1}, {dates}, {row.leaves} across: {row.summary}")
  }
}

fn refuse(file: cli.File, problem: BadDesign) -> u8 {
  io.report(2, "leaf: {file}: {system.unquoted_line(problem.message)}")
}

fn main() -> u8 {
  options = cli.read<Options>("leaf") catch e { return cli.report(e) }
  if options.panel and options.size is not none {
    return cli.report(cli.invalid("leaf", "--size can't be used with --panel"))
  }

  source = io.read(options.design.path()) catch e { return io.report(2, "leaf: {e}") }
  chosen = design.parse(source) catch e { return refuse(options.design, e) }

  (days, folder) = (days_to_draw(options.dates), options.out.path())
  {
    if options.panel {
      draw_panel(chosen, days, folder)
    } else {
      draw_year(chosen, days, options.size else default_size, folder)
    }
  } catch e {
    return match e {
      BadDesign(problem) => refuse(options.design, problem)
      io.Error(reason) => io.report(3, "leaf: {reason}")
    }
  }

  0
}
