// How one pixel of the blade goes through the year.
import ./calendar { Day, day_of }

pub const max_remoteness = 1000

// How far tissue lies from the working veins, on a scale where 0 is on a rib.
pub type Remoteness = u16 where it <= max_remoteness

// Tissue only ages in autumn. Each day then adds `base_pace` and its remoteness to its age.
pub const autumn: Day = day_of(9, 1)
const base_pace = 1500

// The ages at which tissue changes, in the days that it takes on a rib.
pub const turning_age = 40 * base_pace
pub const dying_age = 80 * base_pace
pub const falling_age = 111 * base_pace

// Tissue that has fallen ages no further.
type Age = u32 where it <= falling_age

// From this day on, only the veins are left.
pub const midwinter: Day = day_of(12, 21)

// In the order that tissue goes through them.
pub table Stage | is_alive: Bool {
  green         | true
  turning       | true
  brown         | false
  gone          | false
}

// Tissue that's cut off dries out in any season. It's dead within `days_to_dry`, and the farther it
// is from a working vein, the sooner.
pub const days_to_dry = 30
const thirst_per_remoteness = 6

type Thirst = u32 where it <= dying_age

// From the best to the worst.
pub type Supply = intact | cut | eaten

pub type Tissue {
  pub readonly remoteness: Remoteness,
  pub readonly supply: Supply = :intact,
  pub readonly age: Age = 0,
  pub readonly thirst: Thirst = 0,
}

pub fn Tissue.new(remoteness: Remoteness) -> Tissue {
  claim result.stage() == :green and result.is_fed()

  Tissue { remoteness }
}

// Age and thirst both bring death nearer, but only age makes dead tissue fall.
pub fn Tissue.wear(self) -> Int { @age + @thirst }

pub fn Tissue.stage(self) -> Stage {
  if @supply is :eaten or @age >= falling_age { return :gone }
  if @wear() >= dying_age { return :brown }
  if @wear() >= turning_age { :turning } else { :green }
}

pub fn Tissue.is_fed(self) -> Bool {
  claim result == (@supply is :intact and @stage() is :green | :turning)

  @supply is :intact and @stage().is_alive
}

// Returns what this tissue becomes between two days.
pub fn Tissue.aged(self, from: Day, to: Day) -> Tissue {
  require from <= to
  claim Int(result.stage()) >= Int(@stage())
  claim if not @stage().is_alive { not result.stage().is_alive }

  autumn_days = max(to, autumn) - max(from, autumn)
  dry_days = if @supply is :intact { 0 } else { to - from }
  age = @age + autumn_days * (base_pace + Int(@remoteness))
  thirst = @thirst + dry_days * (dying_age / days_to_dry + thirst_per_remoteness * Int(@remoteness))
  Tissue { ..self, age: u32(min(age, falling_age)), thirst: u32(min(thirst, dying_age)) }
}

// Returns this tissue as a bite on this day leaves it. What an earlier bite did is never undone.
pub fn Tissue.harmed(self, supply: Supply, remoteness: Remoteness, day: Day) -> Tissue {
  claim Int(result.stage()) >= Int(@stage())
  claim if supply is not :intact { not result.is_fed() }
  claim if @keeps_pace(day) { result.keeps_pace(day) }

  // In autumn it catches up with other tissue that's as remote, though it doesn't fall at once.
  due = min(Tissue(remoteness).aged(0, day).age, dying_age)
  Tissue {
    ..self,
    age: max(@age, due),
    supply: if Int(supply) > Int(@supply) { supply } else { @supply },
    remoteness: max(remoteness, @remoteness),
  }
}

// Tissue that has had this remoteness all year, and has never been cut off.
pub spec fn on_schedule(remoteness: Remoteness, day: Day) -> Tissue {
  Tissue(remoteness).aged(0, day)
}

// Whether this tissue is no better off than the other, now or on any later day.
pub spec fn Tissue.is_as_worn_as(self, other: Tissue) -> Bool {
  @age >= other.age
    and @thirst >= other.thirst
    and @remoteness >= other.remoteness
    and Int(@supply) >= Int(other.supply)
}

// Whether this tissue has the age that its remoteness calls for today. Once that's enough to have
// killed it, it may lag. Only tissue that's cut off has any thirst.
pub spec fn Tissue.keeps_pace(self, day: Day) -> Bool {
  due = on_schedule(@remoteness, day).age
  min(due, dying_age) <= @age <= due and (@supply is not :intact or @thirst == 0)
}

// Whether this tissue is cut off, and is at least as dry as so many days make tissue on a rib
// that starts with the thirst `since`.
pub spec fn Tissue.has_dried_for(self, days: Int, since: Int) -> Bool {
  @supply is not :intact and @thirst >= min(since + days * (dying_age / days_to_dry), dying_age)
}

// A step in the proof of `Leaf.age_to`.
pub proof fn worn_tissue_stays_ahead(tissue: Tissue, remoteness: Remoteness, from: Day, to: Day) {
  require from <= to, tissue.is_as_worn_as(on_schedule(remoteness, from))
  claim tissue.aged(from, to).is_as_worn_as(on_schedule(remoteness, to))

  spec spared = on_schedule(remoteness, from)
  spec autumn_days = max(to, autumn) - max(from, autumn)
  prove autumn_days * (base_pace + tissue.remoteness)
    >= autumn_days * (base_pace + spared.remoteness)
}

// The rule itself is in leaf_rules.stet, which compares a pixel with an unbitten leaf's. This adds
// that a cut also brings death sooner than earlier bites already had, by leaving the tissue remote.
pub proof fn cut_tissue_browns_ahead_of_schedule(
  tissue: Tissue,
  remoteness: Remoteness,
  bitten: Day,
  day: Day,
) {
  require tissue.is_fed(), bitten < day

  spec cut = tissue.harmed(:cut, remoteness, bitten).aged(bitten, day)
  spec spared = tissue.aged(bitten, day)
  claim cut.wear() > spared.wear() and Int(cut.stage()) >= Int(spared.stage())
  claim if day >= bitten + 30 { not cut.stage().is_alive }

  // Unless it was due to die the very next day, it's dead at least a day before it would have been.
  claim if day < 365 and not tissue.aged(bitten, day + 1).stage().is_alive {
    not cut.stage().is_alive
  }
}

// A step in the proofs about remoteness in leaf_rules.stet.
pub proof fn remote_tissue_turns_first(near: Remoteness, far: Remoteness, day: Day) {
  require near < far
  claim Int(Tissue(far).aged(0, day).stage()) >= Int(Tissue(near).aged(0, day).stage())
  claim if day > autumn and Tissue(near).aged(0, day).stage() != :gone {
    Tissue(far).aged(0, day).age > Tissue(near).aged(0, day).age
  }
}

pub proof fn a_stop_on_the_way_changes_nothing(tissue: Tissue, from: Day, stop: Day, to: Day) {
  require from <= stop <= to
  claim tissue.aged(from, stop).aged(stop, to) == tissue.aged(from, to)
}
