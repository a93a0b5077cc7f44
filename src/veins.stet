// The veins of a leaf, as a tree of short, straight pieces whose root is the foot of the stalk.
import ./geometry { Point, Segment }

// The kinds of vein, from the coarsest to the finest. The stalk counts as a rib.
pub type Rank = rib | branch | thread | veinlet

// A node's position in `Veins.nodes`.
pub type NodeId = Size

// The end of a piece of vein, which draws its sap from `parent`.
pub data Node { at: Point, parent: NodeId, rank: Rank }

// The stalk is the nodes from its foot to the blade's base, `Veins.base`. The foot is its free end,
// and its own parent.
pub const stalk_foot: NodeId = 0

pub type Veins {
  pub readonly nodes: List<Node>,
  pub readonly base: NodeId,  // the stalk's last node, where it joins the blade
}
  claim @nodes.size > 0 and @nodes[stalk_foot].parent == stalk_foot
  // A vein can only sprout from an older one, so there are no loops and no loose pieces.
  claim every id in 1..@nodes.size { @nodes[id].parent < id }
  // Nothing sprouts from partway down the stalk.
  claim @base < @nodes.size and every id in @base + 1..@nodes.size { @nodes[id].parent >= @base }

// Makes a bare stalk through these points, from its foot to its base.
pub fn Veins.new(course: [Point]) -> Veins {
  require course.size > 0

  nodes = List.filled_by(course.size, id => {
    Node { at: course[id], parent: max(id - 1, stalk_foot), rank: :rib }
  })

  Veins { nodes, base: nodes.size - 1 }
}

pub fn Veins.sprout(edit self, node: Node) -> NodeId {
  require @base <= node.parent < @nodes.size
  claim result == old @nodes.size and identical(@nodes, old @nodes + [node])

  @nodes.push(node)
  @nodes.size - 1
}

// The piece of vein from a node's parent to the node.
pub fn Veins.piece(self, id: NodeId) -> Segment {
  require id < @nodes.size
  claim never panics

  Segment { from: @nodes[@nodes[id].parent].at, to: @nodes[id].at }
}

// Whether following parents from `id` comes to the stalk within so many steps.
spec fn Veins.leads_to_stalk(self, id: Int, steps: Int) -> Bool {
  if id == stalk_foot { return true }
  steps > 0 and 0 <= id < @nodes.size and @leads_to_stalk(@nodes[id].parent, steps - 1)
}

pub proof fn every_vein_leads_to_the_stalk(veins: Veins, id: NodeId, steps: Int) {
  require id < veins.nodes.size, id <= steps
  claim veins.leads_to_stalk(id, steps)

  if id != stalk_foot {
    every_vein_leads_to_the_stalk(veins, veins.nodes[id].parent, steps - 1)
  }
}

pub proof fn the_blades_veins_all_draw_through_the_base(veins: Veins, id: NodeId) {
  require veins.base <= id < veins.nodes.size
  claim veins.passes_through(id, veins.base)
  decreases id

  if id != veins.base {
    the_blades_veins_all_draw_through_the_base(veins, veins.nodes[id].parent)
  }
}

// Returns whether sap still reaches each node, given which nodes' own pieces are severed.
pub fn Veins.working(self, is_severed: [Bool]) -> List<Bool> {
  require is_severed.size == @nodes.size
  claim result.size == @nodes.size
  claim every id in 0..@nodes.size { result[id] == @is_whole_to_stalk(is_severed, id) }
  claim if not is_severed.has(true) { result.all(works => works) }

  var working = List<Bool>()
  for id, node in @nodes {
    working.push(not is_severed[id] and (id == stalk_foot or working[node.parent]))
  }

  working
}

spec fn Veins.is_whole_to_stalk(self, is_severed: [Bool], id: Int) -> Bool {
  require is_severed.size == @nodes.size, 0 <= id < @nodes.size
  claim result
    == every node in 0..@nodes.size { not (@passes_through(id, node) and is_severed[node]) }
  decreases id

  not is_severed[id] and (id == stalk_foot or @is_whole_to_stalk(is_severed, @nodes[id].parent))
}

// Whether sap on its way from the stalk to `feeder` passes through the node `id`.
pub spec fn Veins.passes_through(self, feeder: Int, id: Int) -> Bool {
  decreases max(feeder, 0)

  feeder == id or (stalk_foot < feeder < @nodes.size and @passes_through(@nodes[feeder].parent, id))
}

// Returns each node's load: the count of pixels that it feeds, by itself or through the veins
// beyond it. `feeders` has, for each pixel that's being fed, the node that it draws from.
pub fn Veins.loads(self, feeders: [NodeId]) -> List<Size> {
  require every feeder in feeders { feeder < @nodes.size }
  claim result.size == @nodes.size
  claim result[stalk_foot] == feeders.size
  claim every id in 0..@nodes.size {
    result[id] == feeders.count(feeder => @passes_through(feeder, id))
  }

  // No vein carries more than the one that it draws from.
  claim every id in 1..@nodes.size { result[id] <= result[@nodes[id].parent] }

  var loads: List<Size> = List.filled(@nodes.size, 0)
  for counted, feeder in feeders {
    invariant loads.size == @nodes.size and loads.sum() == counted
    invariant every node in 0..@nodes.size {
      loads[node] == feeders[..counted].count(each => @has_reached(each, node, @nodes.size))
    }

    loads[feeder] += 1
  }

  for id in reverse 1..@nodes.size {
    invariant loads.size == @nodes.size and loads[..id].sum() == feeders.size
    invariant every done in id..@nodes.size { loads[done] <= loads[@nodes[done].parent] }
    invariant every node in 0..@nodes.size {
      loads[node] == feeders.count(feeder => @has_reached(feeder, node, id))
    }

    proof passing_on(self, feeders, id)
    loads[@nodes[id].parent] += loads[id]
  }

  loads
}

// Whether a pixel has been counted at `id`, once the nodes from `first` on have passed on their
// loads.
spec fn Veins.has_reached(self, feeder: Int, id: Int, first: Int) -> Bool {
  claim if result { id <= feeder }
  claim if first == 1 { result == @passes_through(feeder, id) }
  decreases max(feeder, 0)

  feeder == id
    or (max(first, 1) <= feeder < @nodes.size and @has_reached(@nodes[feeder].parent, id, first))
}

// When a node passes on its load, its parent gains just those pixels, and no other node gains any.
proof fn passing_on(veins: Veins, feeders: [NodeId], id: Int) {
  require stalk_foot < id < veins.nodes.size

  spec passed = feeders.count(feeder => veins.has_reached(feeder, id, id + 1))
  claim every node in 0..veins.nodes.size {
    feeders.count(feeder => veins.has_reached(feeder, node, id))
      == feeders.count(feeder => veins.has_reached(feeder, node, id + 1))
        + if node == veins.nodes[id].parent { passed } else { 0 }
  } by {
    prove every feeder in feeders {
      Int(veins.has_reached(feeder, node, id))
        == Int(veins.has_reached(feeder, node, id + 1))
          + Int(node == veins.nodes[id].parent and veins.has_reached(feeder, id, id + 1))
    } by {
      passing_on_one(veins, feeder, node, id)
    }
  }
}

proof fn passing_on_one(veins: Veins, feeder: Int, node: Int, id: Int) {
  require stalk_foot < id < veins.nodes.size
  claim Int(veins.has_reached(feeder, node, id))
    == Int(veins.has_reached(feeder, node, id + 1))
      + Int(node == veins.nodes[id].parent and veins.has_reached(feeder, id, id + 1))
  decreases max(feeder, 0)

  if id <= feeder < veins.nodes.size { passing_on_one(veins, veins.nodes[feeder].parent, node, id) }
}
