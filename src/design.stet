// Reads the designer's file.
import json { Json }
import ./bites { Bite }
import ./calendar { Date }
import ./geometry { point }
import ./grid { Resolution }
import ./growth { Fineness }
import ./leaf { Leaf }
import ./measures { Measures }
import ./outline { Outline }
import ./pigments { Palette }
import ./svg_path

data DesignFile {
  outline: Text,
  colors: Palette = Palette {},
  bites: List<BiteEntry> = [],
  fineness: Fineness = 80,
  panel: Measures?,
}

DesignFile is Json { null_is_none = false }

data BiteEntry is Json { date: Date, x: F64, y: F64, radius: Radius }
type Radius = F64 where it > 0, "must be more than 0"

pub data Design {
  outline: Outline,
  palette: Palette,
  bites: List<Bite>,
  fineness: Fineness,
  panel: Measures?,
}

// Grows the leaf as it is in spring, in a picture of this size.
pub fn Design.grow(self, size: Resolution) -> Leaf {
  Leaf(@outline, growth.grow(@outline, @fineness), @bites, size)
}

pub data BadDesign { message: Text }

pub fn parse(source: [u8]) -> Design {
  file = json.decode_strict<DesignFile>(source, accepts_non_finite: false) catch e {
    fail BadDesign { message: "{e}" }
  }

  corners = svg_path.parse(file.outline) catch e {
    fail BadDesign { message: "outline: {e.message}, at character {e.offset + 1}" }
  }

  outline = Outline(corners) catch e { fail BadDesign { message: "outline: {e.message}" } }
  bites = file.bites.map(entry => place_bite(entry, outline))
  Design { outline, palette: file.colors, bites, fineness: file.fineness, panel: file.panel }
}

fn place_bite(entry: BiteEntry, outline: Outline) -> Bite {
  center = outline.place_on_page(point(entry.x, entry.y))
  radius = outline.length_on_page(entry.radius)

  // Distances from the bite are found by way of their squares.
  if not (center.length() + radius).powi(2).is_finite() {
    fail BadDesign { message: "the bite on {entry.date}: its numbers are too large" }
  }

  Bite(entry.date.day, center, radius)
}
