// Groups the bad outputs by the operation, callers and operands that they came from.
import ./footprint
import ./outputs { OutputName, Outputs }
import ./place { Place }
import ./plain { History }
import ./tracker { Event, Origin, OriginReadings }

// Outputs whose origins differ only in their steps. `earliest` is the oldest of those origins,
// and `readings` are its own. A group that began after another was dissolved may be that one again,
// without its outputs.
pub data Group {
  earliest: Origin,
  readings: OriginReadings,
  may_be_partial: Bool,
  outputs: Outputs = Outputs.new(),
}

// The outputs that came from one operation with one list of callers. `ungrouped` has those that
// there was no room to group by their operands.
pub data Family { groups: Map<Origin, Group> = Map(), ungrouped: Outputs = Outputs.new() }

pub type Ledger {
  max_groups: Int?,
  families: Map<Place, Family> = Map(),
  pub readonly output_count: Int = 0,
  pub readonly bad_count: Int = 0,
  family_bytes: Int = 0,  // for all that the families hold
}

// Whether each group has the readings of the birth that it shows.
pub spec fn Ledger.is_true_to(self, history: History) -> Bool {
  every _, family in @families {
    every _, group in family.groups { group.readings.belong_to(group.earliest, history) }
  }
}

// With `max_groups`, each family keeps only that many of its earliest groups, so the ledger doesn't
// grow with the length of the run.
pub fn Ledger.new(max_groups: Int?) -> Ledger { Ledger { max_groups } }

// An ordinary output has no origin. `readings` is only called if the origin's are needed.
pub fn Ledger.add(edit self, name: OutputName, origin: Origin?, readings: fn() -> OriginReadings) {
  @output_count += 1
  bad = origin else return
  @bad_count += 1

  edit family = @families.get_or_insert_by(bad.birth.place, () => Family {})
  may_be_partial = family.ungrouped.count > 0
  @family_bytes -= family.own_bytes()
  edit group = family.groups.get_or_insert_by(undated(bad), () => {
    first = Group { earliest: bad, readings: readings(), may_be_partial }
    @family_bytes += first.bytes()
    first
  })

  @family_bytes -= group.bytes()
  if bad.birth.step < group.earliest.birth.step {
    group.earliest = bad
    group.readings = readings()
  }

  group.outputs.add(name)
  @family_bytes += group.bytes()
  if @max_groups is some(limit) and family.groups.size > limit {
    @family_bytes -= family.dissolve_latest().bytes()
  }

  @family_bytes += family.own_bytes()
}

pub fn Ledger.bytes(self) -> Int { footprint.family * @families.size + @family_bytes }

fn Group.bytes(self) -> Int { @readings.bytes() + @outputs.bytes() }

// This leaves out what its groups hold, which would take long to add up.
fn Family.own_bytes(self) -> Int { footprint.group * @groups.size + @ungrouped.bytes() }

// Returns the families in the order of their first births.
pub fn Ledger.oldest_first(self) -> List<read Family> {
  var families = List<read Family>()
  for _, family in @families { families.push(family) }
  families.sort_by(family => family.first_step())
  families
}

pub fn Family.oldest_first(self) -> List<read Group> {
  var groups = List<read Group>()
  for _, group in @groups { groups.push(group) }
  groups.sort_by(group => group.earliest.birth.step)
  groups
}

fn Family.first_step(self) -> Int {
  @groups.map((_, group) => group.earliest.birth.step).min() else panic("a family has a group")
}

fn Family.dissolve_latest(edit self) -> Group {
  origins = @groups.map((_, group) => group.earliest)
  latest = origins.max_by(origin => origin.birth.step) else panic("the family is too large")
  group = @groups.swap_remove(undated(latest)) else panic("a group's key is its origin")
  @ungrouped.add_all(group.outputs)
  group
}

// Returns what the origins in one group have in common.
pub fn undated(origin: Origin) -> Origin {
  Origin {
    birth: Event { ..origin.birth, step: 0 },
    left_cause: origin.left_cause.map(cause => Event { ..cause, step: 0 }),
    right_cause: origin.right_cause.map(cause => Event { ..cause, step: 0 }),
  }
}
