// Reads the designer's file.
import json { Json }
import ./growth { Fineness }
import ./outline { Outline }
import ./pigments { Palette }
import ./svg_path

data DesignFile is Json { outline: Text, colors: Palette = Palette {}, fineness: Fineness = 80 }

pub data Design { outline: Outline, palette: Palette, fineness: Fineness }

pub data BadDesign { message: Text }

pub fn parse(source: [u8]) -> Design {
  file = json.decode_strict<DesignFile>(source, accepts_non_finite: false) catch e {
    fail BadDesign { message: "{e}" }
  }

  corners = svg_path.parse(file.outline) catch e {
    fail BadDesign { message: "outline: {e.message}, at character {e.offset + 1}" }
  }

  outline = Outline(corners) catch e { fail BadDesign { message: "outline: {e.message}" } }
  Design { outline, palette: file.colors, fineness: file.fineness }
}
