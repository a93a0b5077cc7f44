// Outlines and leaves that the tests share.
import ./bites { Bite }
import ./geometry { point }
import ./grid { Resolution }
import ./growth
import ./leaf { Leaf }
import ./outline { Outline }
import ./svg_path

pub table Shape | path: Str {
  oval          | "M50 100 C0 90 15 30 50 0 C85 30 100 90 50 100"
  heart         | "M50 80 C10 120 -20 50 50 0 C120 50 90 120 50 80"
  star          | "M50 80 10 90 30 65 0 30 38 45 50 0 62 45 100 30 70 65 90 90"
  spiral        | "M0 100 V0 H100 V100 H40 V40 H60 V80 H80 V20 H20 V100"
  bow_tie       | "M0 0 100 60 100 0 0 60"
  needle        | "M0 100 0.1 50 0 0"
  dumbbell      | "M0 10 V0 H20 V10 H80 V0 H100 V20 H80 V10.01 H20 V20 H0"
}

pub fn Shape.outline(self) -> Outline { Outline(svg_path.parse(@path)) }

pub fn Shape.leaf(self, resolution: Resolution = 96, bites: List<Bite> = []) -> Leaf {
  Leaf(@outline(), growth.grow(@outline(), 10), bites, resolution)
}

// An outline through any corners at all, or none if it's refused.
pub fn scribble(corners: [(i8, i8)]) -> Outline? {
  Outline(corners.map(((x, y)) => point(F64(x), F64(y)))) catch _ { none }
}
