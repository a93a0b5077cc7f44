// Grows a leaf's veins. Each new vein goes to the tissue that's then farthest from any, so the ribs
// come first, then their branches, and then ever finer veins between them.
import random
import ./distances { Distances, Source, diagonal, straight }
import ./geometry { Point, Segment, cubic, distance, encloses, heading, quadratic }
import ./grid { Cell, Grid, Resolution, whole_part }
import ./outline { Outline }
import ./veins { Node, NodeId, Rank, Veins }

// About how many meshes fit along the page. A mesh is a space that the finished lace encloses.
pub type Fineness = Int where 8 <= it <= 400

// Veins grow on a grid of their own, so that they're the same whatever the size of the picture.
// It can't show a slit that's only a cell or two wide, so even a coarse lace has a fine grid.
const cells_per_mesh = 10
const least_cells = 800
const cells_per_piece = 2.5

// A curve's bend is how far its control point is to one side, as a fraction of its span.
const rib_bends: List<F64> = [0, 0.05, -0.05, 0.1, -0.1, 0.2, -0.2, 0.3, -0.3, 0.45, -0.45]
const branch_bend = 0.09

// A branch meets the edge squarely if it can, but in a sharp tooth it has to settle for less.
const edge_slopes: List<F64> = [0.4, 0.15, 0]

// A clearing is a space between the veins that the lace has yet to fill.
const rays_per_clearing = 24

table Pass       | rank: Rank {
  ribs           | :rib
  branches       | :branch
  inner_branches | :branch
  lace           | :thread
  veinlets       | :veinlet
}

type Grower {
  edge: List<Segment>,
  grid: Grid,
  mesh_width: F64,  // in cells
  blade: List<Bool>,
  veins: Veins,
  to_vein: Distances,  // labeled with the nearest node
  to_edge: Distances,
  rng: random.Rng,
}

// A way that a new vein could take. Its points don't include the node that it starts from.
data Course { start: NodeId, points: List<Point> }

// Where a straight line from the middle of a clearing ends: on a node, or else at the blade's edge.
data Ray { heading: Point, length: F64, node: NodeId? }

pub fn grow(outline: Outline, fineness: Fineness, least: Resolution = least_cells) -> Veins {
  grid = Grid(outline, max(fineness * cells_per_mesh, least))
  blade = grid.blade(outline)
  edge = outline.edge.flat_map(side => grid.cells_along(side))
  tissue = List.filled_by(grid.size(), cell => cell).filter(cell => blade[cell])
  veins = Veins(stalk_course(grid, outline.foot, outline.base))
  var grower = Grower {
    edge: outline.edge,
    grid,
    mesh_width: grid.scale / F64(fineness),
    blade,
    veins,
    to_vein: Distances(grid, blade, [
      Source { cell: grid.cell_at(outline.base), label: veins.base },
    ]),
    to_edge: Distances(grid, blade, edge.map(cell => Source { cell, label: 0 })),
    rng: random.new(1),  // The seed is fixed, so that a design always gives the same leaf.
  }

  grower.serve(:ribs, edge)
  grower.serve(:branches, edge)
  grower.serve(:inner_branches, tissue)
  grower.serve(:lace, tissue)
  grower.serve(:veinlets, tissue)
  grower.veins
}

// The stalk has a slight bow, and straightens as it meets the blade.
fn stalk_course(grid: Grid, foot: Point, base: Point) -> List<Point> {
  bow = foot.mix(base, 0.3) + (base - foot).perpendicular() * 0.12
  [foot] + sample(grid, foot, base, t => cubic(foot, bow, foot.mix(base, 0.7), base, t))
}

// Grows a vein to the neediest of these cells, again and again, until they're all served.
fn Grower.serve(edit self, pass: Pass, cells: [Cell]) {
  // A cell's need only ever falls, so it can wait under its old one, and be moved when that's
  // reached.
  var by_need = List<List<Cell>>()
  for cell in cells {
    need = @need(pass, cell)
    by_need.grow_to(need + 1, [])
    by_need[need].push(cell)
  }

  while by_need.pop() is some(neediest) and by_need.size > @tolerance(pass) {
    for cell in neediest {
      need = @need(pass, cell)
      if need < by_need.size { by_need[need].push(cell) } else { @grow_toward(pass, cell) }
    }
  }
}

// Lace starts from the middle of each clearing, which the edge bounds as a vein does.
fn Grower.need(self, pass: Pass, cell: Cell) -> Int {
  if pass is :lace { min(@vein_distance(cell), @edge_distance(cell)) } else { @vein_distance(cell) }
}

// The greatest need that a pass leaves unserved.
fn Grower.tolerance(self, pass: Pass) -> Int {
  cells = match pass {
    :ribs => 0.27 * @grid.scale
    :branches => 0.04 * @grid.scale
    :inner_branches => 0.046 * @grid.scale
    :lace => 0.48 * @mesh_width
    :veinlets => 0.42 * @mesh_width
  }

  whole_part(cells * F64(straight))
}

fn Grower.grow_toward(edit self, pass: Pass, target: Cell) {
  course = match pass {
    :ribs | :branches | :inner_branches => @sweep_to(target, pass.rank)
    :lace => return @weave(target)
    :veinlets => none
  }

  _ = @lay(course else @trail_to(target), pass.rank)
}

// Finds a smooth curve to the target, from the place where it's cheapest to fork.
fn Grower.sweep_to(self, target: Cell, rank: Rank) -> Course? {
  to = @grid.center(target)
  forks = @forks_by_cost(to, rank)
  for edge_slope in edge_slopes {
    for start in forks {
      parent = @veins.piece(start)
      curve = if rank is :rib {
        @rib_curve(parent.to, to)
      } else {
        @branch_curve(parent, to, edge_slope)
      }

      if curve is some(points) { return Course { start, points } }
    }
  }

  none
}

// A rib keeps to the middle of its lobe, as far as it can without bending much.
fn Grower.rib_curve(self, from: Point, to: Point) -> List<Point>? {
  clear = rib_bends.filter(bend => @clear_arc(from, to, bend, edge_slope: 0) is not none)
  best = try clear.max_by(bend => @room(@arc(from, to, bend)) / (1 + 7 * bend * bend))
  @arc(from, to, best)
}

// A branch curves the way that its parent is going, if there's room.
fn Grower.branch_curve(self, parent: Segment, to: Point, edge_slope: F64) -> List<Point>? {
  side = (parent.to - parent.from).cross(to - parent.to)
  for bend in [branch_bend, -branch_bend] {
    curve = @clear_arc(parent.to, to, if side > 0 { bend } else { -bend }, edge_slope)
    if curve is some(points) { return points }
  }

  none
}

fn Grower.clear_arc(self, from: Point, to: Point, bend: F64, edge_slope: F64) -> List<Point>? {
  // Most of the arcs that are tried toward a narrow lobe leave the blade, as a few points show.
  for t in [0.97, 0.9, 0.8, 0.65, 0.5, 0.25] {
    if @blade_cell(along_arc(from, to, bend, t)) is none { return none }
  }

  points = @arc(from, to, bend)
  if @is_clear(from, points, edge_slope) { points } else { none }
}

fn Grower.arc(self, from: Point, to: Point, bend: F64) -> List<Point> {
  sample(@grid, from, to, t => along_arc(from, to, bend, t))
}

fn along_arc(from: Point, to: Point, bend: F64, t: F64) -> Point {
  quadratic(from, from.mix(to, 0.5) + (to - from).perpendicular() * bend, to, t)
}

// Sorts the nodes by the cost of sending sap from the stalk, through that node and straight on to a
// place. The cheaper it is to stay in a vein, the wider the angle at which a new one leaves it.
fn Grower.forks_by_cost(self, to: Point, rank: Rank) -> List<NodeId> {
  nodes = @veins.nodes
  var costs: List<F64> = [0]
  for node in nodes[1..] {
    toll = if node.rank == rank { 0.97 } else { 0.68 }
    costs.push(costs[node.parent] + toll * distance(nodes[node.parent].at, node.at))
  }

  // The stalk may lie over the blade, but only its last node is joined to it.
  ids: List<NodeId> = List.filled_by(nodes.size - @veins.base, i => @veins.base + i)
  ids
    .filter(id => @blade_cell(nodes[id].at) is not none)
    .sorted_by(id => costs[id] + distance(nodes[id].at, to))
}

// Whether a curve stays in the blade, draws away from other veins, and doesn't graze the edge.
fn Grower.is_clear(self, from: Point, points: [Point], edge_slope: F64) -> Bool {
  for index, place in points {
    cell = @blade_cell(place) else return false
    from_either_end = min(index, points.size - 1 - index)
    if @vein_distance(cell) < @clearance(index, 0.25) { return false }
    if @edge_distance(cell) < @clearance(from_either_end, edge_slope) { return false }
  }

  @stays_in_blade(from, points)
}

// This looks all along each piece, since one can be long enough to reach across a slit.
fn Grower.stays_in_blade(self, start: Point, points: [Point]) -> Bool {
  var from = start
  for to in points {
    if @blade_cell(to) is none { return false }
    if not @grid.cells_along(Segment { from, to }).all(cell => @blade[cell]) { return false }
    from = to
  }

  true
}

// How far a curve has to be from something, so many pieces after leaving it at this slope.
fn Grower.clearance(self, pieces: Int, slope: F64) -> Int {
  whole_part(min(F64(pieces) * cells_per_piece * slope, 0.016 * @grid.scale)) * straight
}

// A clear curve's mean distance from the edge.
fn Grower.room(self, points: [Point]) -> F64 {
  F64(points.sum(place => @edge_distance(@grid.cell_at(place)))) / F64(points.size)
}

// Divides a clearing with two or three threads that meet in its middle. Their tips only touch, so
// the lace has closed meshes while the veins are still a tree.
fn Grower.weave(edit self, target: Cell) {
  middle = @grid.center(target)
  twist = @rng.float()
  rays = List.filled_by(
    rays_per_clearing,
    i => @cast(middle, heading(twist + F64(i) / F64(rays_per_clearing))),
  )
  spokes = choose_spokes(rays)
  var tips = List<NodeId>()
  for node in spokes.filter_map(spoke => spoke.node) {
    tips.push(@lay(@wander(node, middle), :thread))
  }

  // No vein may be in sight, around a corner of the blade.
  hub = tips.first() else @lay(@trail_to(target), :thread)
  for spoke in spokes.filter(spoke => spoke.node is none) {
    _ = @lay(@wander(hub, middle + spoke.heading * spoke.length), :thread)
  }
}

fn Grower.cast(self, from: Point, direction: Point) -> Ray {
  stride = 0.7 / @grid.scale
  var length = 0.0
  while @blade_cell(from + direction * (length + stride)) is some(cell) {
    length += stride
    if @vein_distance(cell) <= straight {
      return Ray { heading: direction, length, node: @nearest_node(cell) }
    }
  }

  Ray { heading: direction, length, node: none }
}

// Picks the shortest ray that ends on a vein, and then short ones that point well away from the
// others.
fn choose_spokes(rays: [Ray]) -> List<Ray> {
  shortest_first = rays.sorted_by(ray => ray.length)
  first = shortest_first.first_where(ray => ray.node is not none) else return []
  var spokes: List<Ray> = [first]
  for ray in shortest_first {
    is_apart = spokes.all(spoke => spoke.heading.dot(ray.heading) < -0.2)
    if is_apart and ray.length < 1.7 * first.length { spokes.push(ray) }
  }

  spokes
}

// A slightly crooked way from a node to a place that's in sight of it.
fn Grower.wander(edit self, start: NodeId, to: Point) -> Course {
  from = @veins.nodes[start].at
  aside = (to - from).perpendicular() * 0.45
  first = from.mix(to, 0.33) + aside * (@rng.float() - 0.5)
  second = from.mix(to, 0.67) + aside * (@rng.float() - 0.5)
  crooked = sample(@grid, from, to, t => cubic(from, first, second, to, t))
  Course { start, points: if @stays_in_blade(from, crooked) { crooked } else { @arc(from, to, 0) } }
}

// The shortest way from any vein to the target. There's always one, however the blade winds.
fn Grower.trail_to(self, target: Cell) -> Course {
  trail = @to_vein.trail_to(target)
  Course { start: @nearest_node(trail[0]), points: trail.map(cell => @grid.center(cell)) }
}

// Cuts a curve into short pieces, and returns their ends.
fn sample(grid: Grid, from: Point, to: Point, curve: fn(F64) -> Point) -> List<Point> {
  joints = whole_part(distance(from, to) * grid.scale / cells_per_piece)
  List.filled_by(joints, i => curve(F64(i + 1) / F64(joints + 1))) + [to]
}

// Adds a vein along the course, and returns its tip.
fn Grower.lay(edit self, course: Course, rank: Rank) -> NodeId {
  var tip = course.start, sources = List<Source>()
  for place in course.points {
    tip = @veins.sprout(Node { at: @trim(place), parent: tip, rank })
    sources.push(Source { cell: @grid.cell_at(place), label: tip })
    for cell in @grid.cells_along(@veins.piece(tip)) { sources.push(Source { cell, label: tip }) }
  }

  @to_vein.add(@blade, sources)
  tip
}

// Part of a cell on the edge is outside the outline. This keeps a vein from poking out there.
fn Grower.trim(self, place: Point) -> Point {
  // The outline may also clip a corner of a cell that's next to those.
  is_inner_cell = @to_edge.at(@grid.cell_at(place)) is some(length) and length > diagonal
  if is_inner_cell or encloses(@edge, place) { return place }
  nearest = @edge.min_by(side => side.distance_to(place)) else panic("an outline has sides")
  nearest.nearest_to(place)
}

fn Grower.blade_cell(self, place: Point) -> Cell? {
  cell = try @grid.find_cell(place)
  if @blade[cell] { cell } else { none }
}

fn Grower.vein_distance(self, cell: Cell) -> Int {
  @to_vein.at(cell) else panic("the blade is in one piece with the stalk")
}

fn Grower.nearest_node(self, cell: Cell) -> NodeId {
  @to_vein.nearest(cell) else panic("the blade is in one piece with the stalk")
}

fn Grower.edge_distance(self, cell: Cell) -> Int {
  @to_edge.at(cell) else panic("the blade is in one piece with its edge")
}
