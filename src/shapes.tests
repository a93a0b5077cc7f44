// Outlines and leaves that the tests share.
import ./bites { Bite }
import ./calendar { Day }
import ./geometry { Point, point }
import ./grid { Resolution }
import ./growth
import ./leaf { Leaf }
import ./outline { Outline }
import ./silhouette { Silhouette }
import ./svg_path
import ./veins { Node, NodeId, Veins, stalk_foot }

pub table Shape | path: Str {
  oval          | "M50 100 C0 90 10 30 50 0 C90 30 100 90 50 100Z"
  heart         | "M50 80 C10 120 -20 50 50 0 C120 50 90 120 50 80"
  lily_pad      | "M50 50 L47 100 C-15 95 -15 0 50 0 C115 0 115 95 53 100"
  star          | "M50 80 10 90 30 65 0 30 38 45 50 0 62 45 100 30 70 65 90 90"
  spiral        | "M0 100 V0 H100 V100 H40 V40 H60 V80 H80 V20 H20 V100"
  bow_tie       | "M0 0 100 60 100 0 0 60"
  needle        | "M0 100 0.1 50 0 0"
  dumbbell      | "M0 10 V0 H20 V10 H80 V0 H100 V20 H80 V10.01 H20 V20 H0"
}

pub fn Shape.outline(self) -> Outline { Outline(svg_path.parse(@path)) }

// Its veins grow on a coarse grid, which is quicker, and gives them fewer pieces.
pub fn Shape.leaf(self, resolution: Resolution = 96, bites: List<Bite> = []) -> Leaf {
  Leaf(@outline(), growth.grow(@outline(), 10, least: 100), bites, resolution)
}

// A place on the oval's midrib, about halfway up the blade.
pub fn on_midrib() -> Point { point(Shape.oval.outline().base.x, 0.4) }

// An outline through any corners at all, or none if it's refused.
pub fn scribble(corners: [(i8, i8)]) -> Outline? {
  Outline(corners.map(((x, y)) => point(F64(x), F64(y)))) catch _ { none }
}

// A square whose first point is at the top of a notch, which may be too narrow for the stalk.
pub data Notch { depth: u8, slant: u8, width: u8 }

pub fn Notch.outline(self) -> Outline {
  (top, left) = (90 - Int(@depth *% 97 +% 30) % 70, 40 + Int(@slant *% 59 +% 10) % 20)
  right = F64(left) + F64(@width % 64) / 4
  Outline(svg_path.parse("M50 {top} L{left} 100 H0 V0 H100 V100 H{right}"))
}

// A square blade whose only vein runs straight up its middle.
pub fn one_rib_leaf(resolution: Resolution, bites: List<Bite> = []) -> Leaf {
  outline = Outline(svg_path.parse("M50 100 H0 V0 H100 V100"))
  var veins = Veins([outline.foot, outline.base]), tip = veins.base
  for y in reverse 0..100 {
    at = outline.place_on_page(point(50, F64(y)))
    tip = veins.sprout(Node { at, parent: tip, rank: :rib })
  }

  Leaf(outline, veins, bites, resolution)
}

// A bite on the leaf with one rib, in its outline's units.
pub fn one_rib_bite(day: Day, x: F64, y: F64, radius: F64) -> Bite {
  outline = one_rib_leaf(64).outline
  Bite(day, outline.place_on_page(point(x, y)), outline.length_on_page(radius))
}

// Generated numbers lean toward small ones, so these are scattered over the page.
pub data Nibble { day: Day, x: u8, y: u8, size: u8 }

pub fn Nibble.bite(self) -> Bite {
  center = point(F64(@x *% 97 +% 90), F64(@y *% 59 +% 120)) / 255
  Bite(@day, center, 0.01 + F64(@size) / 2000)
}

// Lists the nodes from this one down to the stalk.
pub fn way_to_stalk(veins: Veins, start: NodeId) -> List<NodeId> {
  var way: List<NodeId> = [start], id = start
  while id != stalk_foot {
    id = veins.nodes[id].parent
    way.push(id)
  }

  way
}

pub type BlotSide = Int where 1 <= it <= 7

// A tiny picture, in which any pixels at all are the leaf's own, so long as one is.
pub data Blot { width: BlotSide, height: BlotSide, first: u8, others: List<u8> }

fn Blot.is_own(self) -> List<Bool> {
  var is_own = List.filled(@width * @height, false)
  for dot in @others + [@first] { is_own[Int(dot) * 11 % is_own.size] = true }
  is_own
}

pub fn Blot.silhouette(self) -> Silhouette { Silhouette(@width, @height, @is_own()) }

// The x and y of each of the leaf's own pixels.
pub fn Blot.pixels(self) -> List<(Int, Int)> {
  var pixels = List<(Int, Int)>()
  for cell, is_own in @is_own() {
    if is_own { pixels.push((cell % @width, cell / @width)) }
  }

  pixels
}
