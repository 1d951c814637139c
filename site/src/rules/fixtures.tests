// Small hospitals for the rules' tests.
import ./compass { Heading, Point }
import ./parts {
  Block, Corridor, Destination, DestinationId, Junction, JunctionId, Spot, Stop, Wording,
}
import ./plan { Plan }

pub const door = JunctionId(1)
pub const lobby = JunctionId(2)
pub const lifts = JunctionId(3)
pub const shop = JunctionId(4)
pub const landing = JunctionId(5)
pub const upper_lifts = JunctionId(6)
pub const ward = JunctionId(7)

pub const pharmacy = DestinationId(1)
pub const maternity = DestinationId(2)

fn at(east: Int, north: Int, level: Int) -> Junction {
  Junction { name: "Hall", level, point: Point { east, north } }
}

// It has no signs yet. The elevator's doors are to the west on level 1, and the north on level 2.
//
//     Level 2   upper_lifts --- landing --- ward (Maternity, in the blue zone)
//                                  # stairs
//     Level 1         lifts ---- lobby ---- shop (Pharmacy)
//                                  |
//                                 door
pub fn two_storeys() -> Plan {
  var plan = Plan("Two storeys")
  for junction in [
    Junction { ..at(0, 0, 1), entrance: :south },
    at(0, 20, 1),
    Junction { ..at(-20, 20, 1), stop: Stop { elevator: :a, doors: :west } },
    at(20, 20, 1),
    at(0, 30, 2),
    Junction { ..at(-20, 30, 2), stop: Stop { elevator: :a, doors: :north } },
    Junction { ..at(20, 30, 2), zone: :blue },
  ] {
    _ = plan.add_junction(junction)
  }

  for (from, to) in [
    (door, lobby),
    (lobby, lifts),
    (lobby, shop),
    (upper_lifts, landing),
    (landing, ward),
  ] {
    plan.join(Corridor { from, to })
  }

  plan.join(Corridor { from: lobby, to: landing, has_stairs: true })
  plan.put_destination(pharmacy, Destination {
    wording: Wording { english: "Pharmacy", french: "Pharmacie" },
    junction: shop,
  })

  plan.put_destination(maternity, Destination {
    wording: Wording { english: "Maternity", french: "Maternité" },
    junction: ward,
  })

  plan
}

pub const to_pharmacy = Block { subject: :destination(pharmacy) }
pub const to_maternity = Block { subject: :destination(maternity) }
pub const step_free_to_maternity = Block { subject: :destination(maternity), is_step_free: true }
pub const to_blue_zone = Block { subject: :zone(:blue) }
pub const to_elevator = Block { subject: :elevator(:a) }

// Eight corridors leave J1, each for a ward that's named by its bearing, as "Ward 90" is to the
// east. The sign on each side of J1 lists them all.
pub fn crossroads() -> Plan {
  var plan = Plan("Crossroads")
  middle = plan.add_junction(at(0, 0, 1))
  for index, (east, north) in [
    (0, 9), (9, 9), (9, 0), (9, -9), (0, -9), (-9, -9), (-9, 0), (-9, 9),
  ] {
    junction = plan.add_junction(at(east, north, 1))
    plan.join(Corridor { from: middle, to: junction })
    id = plan.next_destination_id()
    wording = Wording { english: "Ward {index * 45}", french: "Unité {index * 45}" }
    plan.put_destination(id, Destination { wording, junction })
    for side in Heading.all {
      plan.add_block(Spot { junction: middle, side }, Block { subject: :destination(id) })
    }
  }

  plan
}
