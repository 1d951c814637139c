// A hospital's plan, and the changes that a planner can make to it. It holds only what the planner
// decided. Arrows, groups and trails are worked out from it afresh, so they can't go stale.
import json { Json }
import ./compass { Heading }
import ./parts {
  Block, Corridor, Destination, DestinationId, Junction, JunctionId, Level, LineLimit, Name,
  Placement, Spot, Wording, Zone,
}

pub type Plan {
  pub name: Name,
  pub is_french_first: Bool = false,
  pub most_lines: LineLimit = 9,  // A panel with more is too long.
  pub zone_wordings: Map<Zone, Wording> = Map(),
  pub readonly junctions: Map<JunctionId, Junction> = Map(),
  pub readonly corridors: List<Corridor> = [],
  pub readonly destinations: Map<DestinationId, Destination> = Map(),
  pub readonly signs: Map<Spot, List<Block>> = Map(),
  pub readonly keep_marks: Set<Placement> = Set(),
  pub readonly chosen_corridors: Map<Placement, JunctionId> = Map(),  // Each by its far end.
}
  // Nothing refers to a junction or a destination that has gone.
  claim every corridor in @corridors {
    @junctions.has(corridor.from) and @junctions.has(corridor.to)
  }
  claim every _, destination in @destinations { @junctions.has(destination.junction) }
  claim every spot, blocks in @signs {
    @junctions.has(spot.junction) and every block in blocks {
      if block.subject is :destination(id) { @destinations.has(id) }
    }
  }
  // A mark goes with its block, so it can't turn up on one that's added later.
  claim every mark in @keep_marks { @signs.has(mark.spot) and @signs[mark.spot].has(mark.block) }
  // So does a choice, and its corridor is one that leaves the sign's junction.
  // allow(slow-guard): a large hospital has a few hundred corridors.
  claim every placement, far_end in @chosen_corridors {
    @signs.has(placement.spot)
      and @signs[placement.spot].has(placement.block)
      and any corridor in @corridors { corridor.joins(placement.spot.junction, far_end) }
  }
  // No corridor is listed twice, and nor is a block on one sign.
  // allow(slow-guard): a large hospital has a few hundred corridors.
  claim every later in 0..@corridors.size {
    every earlier in 0..later {
      not @corridors[earlier].joins(@corridors[later].from, @corridors[later].to)
    }
  }
  claim every _, blocks in @signs { has_no_repeats(blocks) }
  // Every corridor runs in some direction, so an arrow can point along it.
  claim every corridor in @corridors {
    @junctions[corridor.from].point != @junctions[corridor.to].point
  }

pub Plan is Json

fn has_no_repeats(blocks: [Block]) -> Bool {
  for later in 0..blocks.size {
    if blocks[..later].has(blocks[later]) { return false }
  }

  true
}

pub table Refusal  | message: Str {
  gone             | "That's no longer in the plan."
  crowded          | "There's already a junction at that point."
  no_direction     | "A corridor or stairs need a direction, so their ends can't be one above the other."
  off_the_plan     | "That would be off the edge of the plan."
  already_joined   | "Those two junctions are already joined."
  has_destinations | "Move or remove this junction's destinations first."
  name_taken       | "Another destination has that name, and visitors couldn't tell the two apart."
  listed_twice     | "That's on the sign already."
  sign_there       | "A sign already faces that way at this junction."
}

pub fn Plan.new(name: Name) -> Plan { Plan { name } }

pub fn Plan.zone_wording(self, zone: Zone) -> Wording {
  @zone_wordings.get(zone) else Wording { english: zone.english, french: zone.french }
}

// The levels that have junctions, from the lowest up.
pub fn Plan.levels(self) -> List<Level> {
  var levels = List<Level>()
  for _, junction in @junctions {
    if not levels.has(junction.level) { levels.push(junction.level) }
  }

  levels.sorted()
}

// No two junctions are at one point of a level, and no two destinations share a name. This isn't a
// claim of the type, since files that broke it were once opened, and a browser that saved one of
// those plans would lose it. So each function that writes junctions or destinations claims it.
pub spec fn Plan.is_unambiguous(self) -> Bool { @has_junctions_apart() and @has_distinct_names() }

pub spec fn Plan.has_junctions_apart(self) -> Bool {
  every id, junction in @junctions {
    every other_id, other in @junctions {
      id == other_id or junction.level != other.level or junction.point != other.point
    }
  }
}

pub spec fn Plan.has_distinct_names(self) -> Bool {
  every id, destination in @destinations {
    every other_id, other in @destinations {
      id == other_id or not destination.wording.shares_a_name(other.wording)
    }
  }
}

pub spec fn Plan.has_the_same_building(self, other: Plan) -> Bool {
  identical(@junctions, other.junctions)
    and identical(@corridors, other.corridors)
    and identical(@destinations, other.destinations)
}

pub spec fn Plan.is_the_same_but_for_signs(self, other: Plan) -> Bool {
  @name == other.name
    and @is_french_first == other.is_french_first
    and @most_lines == other.most_lines
    and identical(@zone_wordings, other.zone_wordings)
    and identical(@junctions, other.junctions)
    and identical(@corridors, other.corridors)
    and identical(@destinations, other.destinations)
    and every mark: Placement { @keep_marks.has(mark) == other.keep_marks.has(mark) }
    and @has_the_same_choices(other)
}

pub spec fn Plan.has_the_same_choices(self, other: Plan) -> Bool {
  every placement: Placement {
    @chosen_corridors.get(placement) == other.chosen_corridors.get(placement)
  }
}

fn Plan.is_name_taken(self, id: DestinationId, wording: Wording) -> Bool {
  @destinations.any((other_id, other) => other_id != id and other.wording.shares_a_name(wording))
}

pub fn Plan.is_crowded(self, id: JunctionId, junction: Junction) -> Bool {
  @junctions.any((other_id, other) => {
    other_id != id and other.level == junction.level and other.point == junction.point
  })
}

// The number after the highest. A file may have the highest that there is, and then it's the first
// that's free.
fn unused_number(taken: [Int]) -> Int {
  claim not taken.has(result)

  var number = (taken.max() else 0).checked_add(1) else 1
  while taken.has(number) { number += 1 }
  number
}

pub fn Plan.next_junction_id(self) -> JunctionId {
  claim not @junctions.has(result)

  JunctionId(unused_number(@junctions.keys().map(id => Int(id))))
}

pub fn Plan.next_destination_id(self) -> DestinationId {
  claim not @destinations.has(result)

  DestinationId(unused_number(@destinations.keys().map(id => Int(id))))
}

pub fn Plan.add_junction(edit self, junction: Junction) -> JunctionId {
  claim if old @is_unambiguous() { @is_unambiguous() }

  id = @next_junction_id()
  if @is_crowded(id, junction) { fail Refusal.crowded }
  @junctions[id] = junction
  id
}

spec fn Plan.rise_of(self, corridor: Corridor) -> Int {
  @junctions[corridor.to].level - @junctions[corridor.from].level
}

// A corridor that this takes to another level is marked as stairs, since a ramp that isn't there
// would strand someone.
pub fn Plan.replace_junction(edit self, id: JunctionId, junction: Junction) {
  claim if old @is_unambiguous() { @is_unambiguous() }

  // Every corridor stays, and one that's step-free afterwards was before. It's either flat, or the
  // very ramp that the planner made. No other is marked as stairs.
  claim @corridors.size == old @corridors.size
  claim every i, before in old @corridors {
    after = @corridors[i]
    is_flat_or_as_it_was = @rise_of(after) == 0 or @rise_of(after) == (old self).rise_of(before)
    after.from == before.from
      and after.to == before.to
      and (after.has_stairs or (not before.has_stairs and is_flat_or_as_it_was))
      and (after == before or not is_flat_or_as_it_was)
  }

  if not @junctions.has(id) { fail Refusal.gone }
  if @is_crowded(id, junction) { fail Refusal.crowded }
  for corridor in @corridors {
    if not corridor.touches(id) { continue }
    other = if corridor.from == id { corridor.to } else { corridor.from }
    if @junctions[other].point == junction.point { fail Refusal.no_direction }
  }

  if junction.level != @junctions[id].level {
    @corridors = @corridors.map(corridor => {
      other = if corridor.from == id { corridor.to } else { corridor.from }
      climbs = corridor.touches(id) and @junctions[other].level != junction.level
      Corridor { ..corridor, has_stairs: corridor.has_stairs or climbs }
    })
  }

  @junctions[id] = junction
}

// Its corridors and signs go with it. A destination doesn't, since the report would then look
// better for having lost it.
pub fn Plan.remove_junction(edit self, id: JunctionId) {
  claim identical(@destinations, old @destinations)
  claim if old @is_unambiguous() { @is_unambiguous() }

  if @destinations.any((_, destination) => destination.junction == id) {
    fail Refusal.has_destinations
  }

  @drop_pins(it => it.spot.junction == id)
  @drop_corridors(corridor => corridor.touches(id))
  @signs.retain((spot, _) => spot.junction != id)
  @junctions.retain((other, _) => other != id)
}

pub fn Plan.are_joined(self, a: JunctionId, b: JunctionId) -> Bool {
  @corridors.any(corridor => corridor.joins(a, b))
}

// The junction at the other end of each corridor from this one, in the order of their numbers.
pub fn Plan.far_ends(self, id: JunctionId) -> List<JunctionId> {
  claim every other: JunctionId { result.has(other) == @are_joined(id, other) }

  @corridors
    .filter(corridor => corridor.touches(id))
    .map(corridor => if corridor.from == id { corridor.to } else { corridor.from })
    .sorted_by(other => Int(other))
}

pub fn Plan.join(edit self, corridor: Corridor) {
  claim @corridors == if succeeds { old @corridors + [corridor] } else { old @corridors }

  from = @junctions.get(corridor.from) else fail Refusal.gone
  to = @junctions.get(corridor.to) else fail Refusal.gone
  if from.point == to.point { fail Refusal.no_direction }
  if @are_joined(corridor.from, corridor.to) { fail Refusal.already_joined }
  @corridors.push(corridor)
}

// A block that pointed along one of these goes back to its easiest route, and keeps any Keep mark.
// `is_gone` has to give the same answer from either end.
inline fn Plan.drop_corridors(edit self, is_gone: fn(Corridor) -> Bool) {
  @chosen_corridors.retain((it, to) => not is_gone(Corridor { from: it.spot.junction, to }))
  @corridors.retain(corridor => not is_gone(corridor))
}

pub fn Plan.unjoin(edit self, a: JunctionId, b: JunctionId) {
  claim every corridor: Corridor {
    @corridors.has(corridor) == ((old @corridors).has(corridor) and not corridor.joins(a, b))
  }

  @drop_corridors(corridor => corridor.joins(a, b))
}

pub fn Plan.set_stairs(edit self, a: JunctionId, b: JunctionId, has_stairs: Bool) {
  // Only that corridor is marked, whichever end it was drawn from, and no other loses its stairs.
  claim @corridors.size == old @corridors.size
  claim every i, before in old @corridors {
    after = @corridors[i]
    after.from == before.from
      and after.to == before.to
      and after.has_stairs == if before.joins(a, b) { has_stairs } else { before.has_stairs }
  }

  @corridors = @corridors.map(corridor => {
    if corridor.joins(a, b) { Corridor { ..corridor, has_stairs } } else { corridor }
  })
}

// Adds a destination, or replaces the one that has this id.
pub fn Plan.put_destination(edit self, id: DestinationId, destination: Destination) {
  claim if old @is_unambiguous() { @is_unambiguous() }

  if not @junctions.has(destination.junction) { fail Refusal.gone }
  if @is_name_taken(id, destination.wording) { fail Refusal.name_taken }
  @destinations[id] = destination
}

// It comes off every sign too.
pub fn Plan.remove_destination(edit self, id: DestinationId) {
  claim if old @is_unambiguous() { @is_unambiguous() }

  @drop_pins(it => it.block.subject == :destination(id))
  var signs = Map<Spot, List<Block>>()
  for spot, blocks in @signs {
    invariant every at, kept in signs {
      @signs.has(at) and kept == @signs[at].filter(block => block.subject != :destination(id))
    }

    invariant every at, _ in @signs { _rest.has(at) or signs.has(at) }

    signs[spot] = blocks.filter(block => block.subject != :destination(id))
  }

  @signs = signs
  @destinations.retain((other, _) => other != id)
}

// The blocks of the sign at a spot, which are none if no sign hangs there.
pub fn Plan.blocks_at(self, spot: Spot) -> List<Block> { @signs.get(spot) else [] }

pub fn Plan.has_block(self, placement: Placement) -> Bool {
  @blocks_at(placement.spot).has(placement.block)
}

pub fn Plan.block_count(self) -> Int { @signs.values().sum(blocks => blocks.size) }

// Hangs a sign with these blocks, in place of any that's there. A block that stays keeps its pins.
pub fn Plan.put_sign(edit self, spot: Spot, blocks: List<Block>) {
  // It changes no other sign, and nothing else unless a pinned block comes off.
  spec before = old self
  claim if succeeds {
    every other: Spot {
      @signs.get(other) == if other == spot { some(blocks) } else { before.signs.get(other) }
    }
  }

  claim if (every block: Block { blocks.has(block) or not before.is_pinned(block.at(spot)) }) {
    @is_the_same_but_for_signs(before)
  }

  if not @junctions.has(spot.junction) { fail Refusal.gone }
  if not has_no_repeats(blocks) { fail Refusal.listed_twice }
  for block in blocks {
    if block.subject is :destination(id) and not @destinations.has(id) { fail Refusal.gone }
  }

  @drop_pins(it => it.spot == spot and not blocks.has(it.block))
  @signs[spot] = blocks
}

// Adds a block to its sign, and hangs that sign if there's none.
pub fn Plan.add_block(edit self, placement: Placement) {
  claim @has_the_same_choices(old self)

  Placement { spot, block } = placement
  blocks = @blocks_at(spot)
  if not blocks.has(block) { @put_sign(spot, blocks + [block]) }
}

pub fn Plan.is_kept(self, placement: Placement) -> Bool { @keep_marks.has(placement) }

pub fn Plan.set_kept(edit self, placement: Placement, is_kept: Bool) {
  if not @has_block(placement) { fail Refusal.gone }
  if is_kept { @keep_marks.add(placement) } else { @keep_marks.retain(other => other != placement) }
}

// The far end of the corridor that a block points along, or none if it takes its easiest route.
pub fn Plan.chosen_corridor(self, placement: Placement) -> JunctionId? {
  @chosen_corridors.get(placement)
}

pub fn Plan.choose_corridor(edit self, placement: Placement, far_end: JunctionId?) {
  // It changes that one choice, and nothing else in the plan.
  spec before = old self
  claim succeeds
    == (before.blocks_at(placement.spot).has(placement.block)
      and if far_end is some(it) { before.are_joined(placement.spot.junction, it) })
  claim identical(self, Plan { ..before, chosen_corridors: @chosen_corridors })
  claim every it: Placement {
    is_changed = succeeds and it == placement
    @chosen_corridors.get(it) == if is_changed { far_end } else { before.chosen_corridors.get(it) }
  }

  if not @has_block(placement) { fail Refusal.gone }
  if far_end is some(junction) {
    if not @are_joined(placement.spot.junction, junction) { fail Refusal.gone }
    @chosen_corridors[placement] = junction
  } else {
    @chosen_corridors.retain((other, _) => other != placement)
  }
}

// All that the planner can attach to a block on a sign. An edit that moves or removes blocks goes
// through the three functions below, so it can't carry or drop one of these and forget another.
data Pins { is_kept: Bool = false, far_end: JunctionId? = none }

fn Plan.pins_on(self, placement: Placement) -> Pins {
  Pins { is_kept: @is_kept(placement), far_end: @chosen_corridor(placement) }
}

fn Plan.set_pins(edit self, placement: Placement, pins: Pins) {
  @set_kept(placement, pins.is_kept)
  @choose_corridor(placement, pins.far_end)
}

// Call this before the blocks go, since a Plan never has a pin without its block.
inline fn Plan.drop_pins(edit self, is_gone: fn(Placement) -> Bool) {
  @keep_marks.retain(placement => not is_gone(placement))
  @chosen_corridors.retain((placement, _) => not is_gone(placement))
}

// Shortening leaves a pinned block where it is.
pub fn Plan.is_pinned(self, placement: Placement) -> Bool { @pins_on(placement) != Pins {} }

// Puts another block in this one's place, with its pins.
pub fn Plan.replace_block(edit self, placement: Placement, other: Block) {
  Placement { spot, block } = placement
  pins = @pins_on(placement)
  @put_sign(spot, @blocks_at(spot).map(it => if it == block { other } else { it }))
  @set_pins(other.at(spot), pins)
}

pub fn Plan.remove_sign(edit self, spot: Spot) {
  @drop_pins(it => it.spot == spot)
  @signs.retain((other, _) => other != spot)
}

// Turns a sign to face another side of its junction.
pub fn Plan.turn_sign(edit self, spot: Spot, side: Heading) {
  blocks = copy (@signs.get(spot) else fail Refusal.gone)
  turned = Spot { ..spot, side }
  if @signs.has(turned) { fail Refusal.sign_there }
  @put_sign(turned, blocks)
  for block in blocks { @set_pins(block.at(turned), @pins_on(block.at(spot))) }
  @remove_sign(spot)
}
