// What follows from Leaf's claims, for any leaf on any day.
part of leaf

// Whenever the bites came, and even if the remote tissue has been cut off.
pub proof fn green_leaves_the_most_remote_tissue_first(leaf: Leaf, near: Pixel, far: Pixel) {
  require leaf.pixels.has(near), leaf.pixels.has(far)
  require near.tissue.supply is :intact, near.tissue.remoteness < far.tissue.remoteness

  claim if far.tissue.stage() is :green { near.tissue.stage() is :green }
  claim if far.tissue.stage().is_alive { near.tissue.stage().is_alive }
  claim if far.tissue.stage().is_alive and leaf.day > autumn { far.tissue.age > near.tissue.age }

  tissue.remote_tissue_turns_first(near.tissue.remoteness, far.tissue.remoteness, leaf.day)
}

pub proof fn the_most_remote_tissue_falls_first(leaf: Leaf, near: Pixel, far: Pixel) {
  require leaf.pixels.has(near), leaf.pixels.has(far)
  require near.tissue.supply is :intact, near.tissue.remoteness < far.tissue.remoteness
  require far.tissue.supply is :intact

  // A later bite makes nothing fall at once, so it can change the order in which dead tissue does.
  require every bite in leaf.bites {
    if leaf.has_taken(bite) { bite.day <= autumn }
  }

  claim Int(far.tissue.stage()) >= Int(near.tissue.stage())
  claim if leaf.day > autumn and near.tissue.stage() != :gone { far.tissue.age > near.tissue.age }

  tissue.remote_tissue_turns_first(near.tissue.remoteness, far.tissue.remoteness, leaf.day)
}

pub proof fn farther_tissue_is_never_less_remote(near: Reading, far: Reading, farthest: Int) {
  require 0 <= near.weighted_sum <= far.weighted_sum
  require farthest < 1 << 48  // It's a small multiple of distances that have 32 bits.
  claim remoteness(near, farthest) <= remoteness(far, farthest) <= remoteness(none, farthest)
}

pub proof fn the_year_runs_from_green_to_gone(leaf: Leaf, i: Size) {
  require i < leaf.pixels.size

  spec now = leaf.pixels[i].tissue
  claim if leaf.day <= autumn and now.supply is :intact { now.stage() == :green }
  claim if leaf.day >= midwinter { now.stage() == :gone }

  // No bite makes any tissue last longer.
  claim Int(now.stage()) >= Int(on_schedule(leaf.spring_remoteness[i], leaf.day).stage())
}

pub proof fn the_blade_gets_all_its_sap_through_the_base(leaf: Leaf, i: Size, b: Size) {
  require i < leaf.pixels.size, leaf.pixels[i].feeder < leaf.veins.nodes.size, b < leaf.bites.size

  spec (pixel, bite) = (leaf.pixels[i], leaf.bites[b])
  claim leaf.veins.passes_through(pixel.feeder, leaf.veins.base)
  claim if leaf.has_taken(bite) and bite.severs(leaf.veins.piece(leaf.veins.base)) {
    not pixel.tissue.is_fed()
  }

  veins.the_blades_veins_all_draw_through_the_base(leaf.veins, pixel.feeder)
}

pub proof fn a_fed_pixel_has_a_whole_vein_and_is_in_no_hole(leaf: Leaf, i: Size, b: Size) {
  require i < leaf.pixels.size, leaf.pixels[i].tissue.is_fed()
  require b < leaf.bites.size, leaf.has_taken(leaf.bites[b])
  claim not leaf.bites[b].eats(leaf.grid, leaf.pixels[i].cell)
  claim not leaf.bites[b].cuts_off(leaf.veins, leaf.pixels[i].feeder)
}

pub proof fn tissue_beyond_a_severed_vein_browns_early(leaf: Leaf, i: Size, b: Size) {
  require i < leaf.pixels.size, b < leaf.bites.size, leaf.bites[b].day < leaf.day
  require leaf.bites[b].cuts_off(leaf.veins, leaf.pixels[i].feeder)
  claim leaf.is_dying_early(i, leaf.bites[b].day)
}

// This covers tissue whose vein is whole, but lies on the other side of a hole.
pub proof fn any_cut_off_tissue_browns_early(leaf: Leaf, i: Size) {
  require i < leaf.pixels.size, leaf.pixels[i].tissue.supply is :cut, leaf.last_bitten < leaf.day
  claim leaf.is_dying_early(i, leaf.last_bitten)
}

// The pixel is further gone than in an unbitten leaf. It's dead 30 days after the bite, and by the
// day before it would have died.
spec fn Leaf.is_dying_early(self, i: Size, bitten: Int) -> Bool {
  require i < @pixels.size

  now = @pixels[i].tissue
  is_due_tomorrow = @day < 365 and not on_schedule(@spring_remoteness[i], @day + 1).stage().is_alive
  now.wear() > on_schedule(@spring_remoteness[i], @day).wear()
    and if @day >= bitten + 30 or is_due_tomorrow { not now.stage().is_alive } else { true }
}
