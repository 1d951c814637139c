// Small hospitals for the rules' tests.
import random
import ./builders { between, elevators, hall, side_of }
import ./compass { Heading, Point }
import ./parts {
  Block, Corridor, Destination, DestinationId, Elevator, Junction, JunctionId, Spot, Stop, Subject,
  Wording, Zone,
}
import ./plan { Plan }

pub const door = JunctionId(1)
pub const lobby = JunctionId(2)
pub const lifts = JunctionId(3)
pub const shop = JunctionId(4)
pub const landing = JunctionId(5)
pub const upper_lifts = JunctionId(6)
pub const ward = JunctionId(7)

pub const pharmacy = DestinationId(1)
pub const maternity = DestinationId(2)

// It has no signs yet. The elevator's doors are to the west on level 1, and the north on level 2.
//
//     Level 2   upper_lifts --- landing --- ward (Maternity, in the blue zone)
//                                  # stairs
//     Level 1         lifts ---- lobby ---- shop (Pharmacy)
//                                  |
//                                 door
pub fn two_storeys() -> Plan {
  var plan = Plan("Two storeys")
  for junction in [
    Junction { ..hall(0, 0), entrance: :south },
    hall(0, 20),
    Junction { ..hall(-20, 20), stop: Stop { elevator: :a, doors: :west } },
    hall(20, 20),
    hall(0, 30, level: 2),
    hall(-20, 30, level: 2, lift: :a),
    hall(20, 30, level: 2, zone: :blue),
  ] {
    _ = plan.add_junction(junction)
  }

  for (from, to) in [
    (door, lobby),
    (lobby, lifts),
    (lobby, shop),
    (upper_lifts, landing),
    (landing, ward),
  ] {
    plan.join(Corridor { from, to })
  }

  plan.join(Corridor { from: lobby, to: landing, has_stairs: true })
  plan.put_destination(pharmacy, Destination {
    wording: Wording { english: "Pharmacy", french: "Pharmacie" },
    junction: shop,
  })

  plan.put_destination(maternity, Destination {
    wording: Wording { english: "Maternity", french: "Maternité" },
    junction: ward,
  })

  plan
}

pub const to_pharmacy = Block { subject: :destination(pharmacy) }
pub const to_maternity = Block { subject: :destination(maternity) }
pub const step_free_to_maternity = Block { subject: :destination(maternity), is_step_free: true }
pub const to_blue_zone = Block { subject: :zone(:blue) }
pub const to_elevator = Block { subject: :elevator(:a) }

// The lobby's sign offers both elevators, and each hall's sign has its own. Their doors are all on
// the north.
//
//     Level 2   5 West Landing (A)                6 East Landing (B)
//                     |
//               7 Ward (Maternity)
//
//     Level 1   3 West Hall (A) ---- 2 Lobby ---- 4 East Hall (B)
//                                       |
//                                    1 Door
pub fn towers() -> Plan {
  var plan = Plan("Towers")
  for junction in [
    Junction { ..hall(0, 0), name: "Door", entrance: :south },
    Junction { ..hall(0, 20), name: "Lobby" },
    Junction { ..hall(-20, 20, lift: :a), name: "West Hall" },
    Junction { ..hall(20, 20, lift: :b), name: "East Hall" },
    Junction { ..hall(-20, 20, level: 2, lift: :a), name: "West Landing" },
    Junction { ..hall(20, 20, level: 2, lift: :b), name: "East Landing" },
    Junction { ..hall(-20, 0, level: 2), name: "Ward" },
  ] {
    _ = plan.add_junction(junction)
  }

  for (from, to) in [(1, 2), (2, 3), (2, 4), (5, 7)] { plan.join(between(from, to)) }
  plan.put_destination(maternity, Destination {
    wording: Wording { english: "Maternity", french: "Maternité" },
    junction: ward,
  })

  plan.put_sign(side_of(2, :south), elevators([:a, :b]))
  plan.put_sign(side_of(3, :east), elevators([:a]))
  plan.put_sign(side_of(4, :west), elevators([:b]))
  plan
}

// The corridor from the door (1) to Maternity (2) crosses the one from 3 to 4, at 20 m north.
pub fn crossed_corridors(west_level: Int = 1, east_level: Int = 1) -> Plan {
  var plan = Plan("Crossed")
  for junction in [
    Junction { ..hall(0, 0), entrance: :south },
    hall(0, 40),
    hall(-20, 20, level: west_level),
    hall(20, 20, level: east_level),
  ] {
    _ = plan.add_junction(junction)
  }

  plan.join(between(1, 2))
  plan.join(between(3, 4))
  plan.put_destination(maternity, Destination {
    wording: Wording { english: "Maternity", french: "Maternité" },
    junction: JunctionId(2),
  })

  plan
}

// Eight corridors leave J1, each for a ward that's named by its bearing, as "Ward 90" is to the
// east. The sign on each side of J1 lists them all.
pub fn crossroads() -> Plan {
  var plan = Plan("Crossroads")
  middle = plan.add_junction(hall(0, 0))
  for index, (east, north) in [
    (0, 9), (9, 9), (9, 0), (9, -9), (0, -9), (-9, -9), (-9, 0), (-9, 9),
  ] {
    junction = plan.add_junction(hall(east, north))
    plan.join(Corridor { from: middle, to: junction })
    id = plan.next_destination_id()
    wording = Wording { english: "Ward {index * 45}", french: "Unité {index * 45}" }
    plan.put_destination(id, Destination { wording, junction })
    for side in Heading.all {
      plan.add_block(Spot { junction: middle, side }, Block { subject: :destination(id) })
    }
  }

  plan
}

// Two levels of three junctions by three, with corridors, stairs, zones and signs strewn about.
pub fn hospital(seed: u64) -> Plan {
  var rng = random.new(seed), plan = Plan("Generated")
  for n in 0..18 {
    _ = plan.add_junction(Junction {
      ..hall(n % 3 * 20 + n / 9, n / 3 % 3 * 20, level: n / 9 + 1),
      zone: Zone.all[..2].get(rng.below(5)),
      entrance: Heading.all.get(rng.below(50)),
      stop: Elevator.all[..2].get(rng.below(8))
        .map(elevator => Stop { elevator, doors: Heading.all[rng.below(8)] }),
    })
  }

  for _ in 0..30 {
    (from, step) = (rng.below(18) + 1, [1, 1, 3, 3, 2, 4, 9][rng.below(7)])
    corridor = Corridor {
      from: JunctionId(from),
      to: JunctionId(from + step),
      has_stairs: rng.below(4) == 0,
    }

    // Some run off the plan or are there already, and those are refused.
    plan.join(corridor) catch _ { continue }
  }

  var subjects: List<Subject> = [:zone(:blue), :zone(:green), :elevator(:a), :elevator(:b)]
  for n in 1..=3 {
    wording = Wording { english: "Ward {n}", french: "Unité {n}" }
    plan.put_destination(DestinationId(n), Destination {
      wording,
      junction: JunctionId(rng.below(18) + 1),
    })

    subjects.push(:destination(DestinationId(n)))
  }

  for _ in 0..rng.below(500) {
    spot = Spot { junction: JunctionId(rng.below(18) + 1), side: Heading.all[rng.below(8)] }
    plan.add_block(spot, Block { subject: subjects[rng.below(7)], is_step_free: rng.below(3) == 0 })
  }

  plan
}

// Two levels of three junctions by three, where most signs list a few of four elevators. Visitors
// have to pick again and again, and are often sent back.
pub fn elevator_maze(seed: u64) -> Plan {
  var rng = random.new(seed), plan = Plan("Generated")
  for level in 1..=2 {
    var shafts = List.filled_by(9, n => Elevator.all[..4].get(n))
    rng.shuffle(edit shafts)

    // This may give an elevator two stops on the level, or none.
    shafts[0] = Elevator.all[..4].get(rng.below(12))
    for n, shaft in shafts {
      _ = plan.add_junction(Junction {
        ..hall(n % 3 * 20, n / 3 * 20, level: level, lift: shaft),
        zone: Zone.all[..1].get(rng.below(4)),
        entrance: if level == 1 and n == 1 { :south } else { none },
      })
    }
  }

  for n in 0..18 {
    for (step, has_room) in [(1, n % 3 < 2), (3, n % 9 < 6)] {
      if has_room and rng.below(6) > 0 {
        plan.join(Corridor { ..between(n + 1, n + 1 + step), has_stairs: rng.below(10) == 0 })
      }
    }
  }

  plan.put_destination(maternity, Destination {
    wording: Wording { english: "Maternity", french: "Maternité" },
    junction: JunctionId(10 + rng.below(9)),
  })

  for junction in 1..=18 {
    for side in [Heading.north, :east, :south, :west] {
      spot = side_of(junction, side)
      if rng.below(12) == 0 { continue }
      for _ in 0..=rng.below(3) {
        subject = Subject.elevator(Elevator.all[rng.below(4)])
        plan.add_block(spot, Block { subject, is_step_free: rng.below(8) == 0 })
      }

      if rng.below(15) == 0 { plan.add_block(spot, to_blue_zone) }
      if rng.below(15) < (if junction > 9 { 14 } else { 1 }) { plan.add_block(spot, to_maternity) }
    }
  }

  plan
}
