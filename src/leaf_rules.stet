// What follows from Leaf's claims, for any leaf on any day.
part of leaf

pub proof fn green_leaves_the_most_remote_tissue_first(leaf: Leaf, near: Pixel, far: Pixel) {
  require leaf.pixels.has(near), leaf.pixels.has(far)
  require near.tissue.supply is :intact, near.tissue.remoteness < far.tissue.remoteness
  require far.tissue.supply is :intact

  // A later bite changes a pixel's pace, but not the age that it has come to.
  require every bite in leaf.bites {
    if leaf.has_taken(bite) { bite.day <= autumn }
  }

  claim Int(far.tissue.stage()) >= Int(near.tissue.stage())
  claim if leaf.day > autumn and near.tissue.stage() != :gone { far.tissue.age > near.tissue.age }

  tissue.remote_tissue_turns_first(near.tissue.remoteness, far.tissue.remoteness, leaf.day)
}

pub proof fn the_year_runs_from_green_to_gone(leaf: Leaf, i: Size) {
  require i < leaf.pixels.size

  spec now = leaf.pixels[i].tissue
  claim if leaf.day <= autumn and now.supply is :intact { now.stage() == :green }
  claim if leaf.day >= midwinter { now.stage() == :gone }

  // No bite makes any tissue last longer.
  claim Int(now.stage()) >= Int(on_schedule(leaf.spring_remoteness[i], leaf.day).stage())
}
