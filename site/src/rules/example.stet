// The made-up hospital that a first visit opens with. A few of its trails are broken on purpose.
import ./compass { Heading, Point }
import ./parts {
  Block, Corridor, Destination, DestinationId, Elevator, Junction, JunctionId, Spot, Stop, Wording,
  Zone,
}
import ./plan { Plan }

table Place     | title: Str         | level: Int | east: Int | north: Int | zone: Zone? {
  main_door     | "Main Entrance"    | 1          | 0         | -5         | none
  lobby         | "Main Lobby"       | 1          | 0         | 15         | none
  atrium        | "Atrium"           | 1          | 0         | 40         | none
  dispensary    | "Dispensary"       | 1          | 25        | 15         | none
  west_crossing | "West Crossing"    | 1          | -30       | 40         | :green
  scan_suite    | "Scan Suite"       | 1          | -30       | 20         | :green
  blood_draw    | "Blood Draw"       | 1          | -55       | 65         | :green
  west_lobby    | "West Lobby"       | 1          | -30       | 65         | none
  triage_hall   | "Triage Hall"      | 1          | -60       | 40         | none
  triage        | "Triage"           | 1          | -60       | 15         | none
  west_door     | "West Entrance"    | 1          | -85       | 40         | none
  east_crossing | "East Crossing"    | 1          | 35        | 40         | none
  garden_court  | "Garden Court"     | 1          | 55        | 20         | none
  east_lobby    | "East Lobby"       | 1          | 35        | 65         | none
  parkade_door  | "Parkade Entrance" | 1          | 65        | 40         | none
  gallery       | "Gallery"          | 2          | 0         | 65         | none
  west_landing  | "West Landing"     | 2          | -30       | 65         | none
  heart_wing    | "Heart Wing"       | 2          | -60       | 65         | :blue
  east_landing  | "East Landing"     | 2          | 35        | 65         | none
  surgical_wing | "Surgical Wing"    | 2          | 35        | 40         | :blue
  top_landing   | "Top Landing"      | 3          | -30       | 65         | none
  family_lounge | "Family Lounge"    | 3          | -30       | 40         | :purple
  birthing_wing | "Birthing Wing"    | 3          | -60       | 40         | :purple
  playroom      | "Playroom"         | 3          | 0         | 40         | :purple
}

table Service | english: Str      | french: Str           | place: Place {
  emergency   | "Emergency"       | "Urgence"             | :triage
  admitting   | "Admitting"       | "Admission"           | :lobby
  pharmacy    | "Pharmacy"        | "Pharmacie"           | :dispensary
  imaging     | "Medical Imaging" | "Imagerie médicale"   | :scan_suite
  laboratory  | "Laboratory"      | "Laboratoire"         | :blood_draw
  cafeteria   | "Cafeteria"       | "Cafétéria"           | :garden_court
  cardiology  | "Cardiology"      | "Cardiologie"         | :heart_wing
  surgery     | "Day Surgery"     | "Chirurgie d’un jour" | :surgical_wing
  maternity   | "Maternity"       | "Maternité"           | :birthing_wing
  pediatrics  | "Pediatrics"      | "Pédiatrie"           | :playroom
}

table entrance_at(place: Place) -> Heading? {
  :main_door    => :south
  :west_door    => :west
  :parkade_door => :east
  else          => none
}

table elevator_at(place: Place) -> Elevator? {
  :west_lobby or :west_landing or :top_landing => :a
  :east_lobby or :east_landing                 => :b
  else                                         => none
}

// Each run is a chain of corridors.
const runs: List<List<Place>> = [
  [:main_door, :lobby, :atrium],
  [:west_door, :triage_hall, :west_crossing, :atrium, :east_crossing, :parkade_door],
  [:lobby, :dispensary],
  [:triage_hall, :triage],
  [:scan_suite, :west_crossing, :west_lobby],
  [:west_crossing, :blood_draw],
  [:garden_court, :east_crossing, :east_lobby],
  [:heart_wing, :west_landing, :gallery, :east_landing, :surgical_wing],
  [:top_landing, :family_lounge, :birthing_wing],
  [:family_lounge, :playroom],
]

fn Place.id(self) -> JunctionId { JunctionId(Int(self) + 1) }
fn Service.id(self) -> DestinationId { DestinationId(Int(self) + 1) }

fn to(service: Service) -> Block { Block { subject: :destination(service.id()) } }
fn step_free(service: Service) -> Block { Block { ..to(service), is_step_free: true } }
fn zone(colour: Zone) -> Block { Block { subject: :zone(colour) } }
fn elevator(car: Elevator) -> Block { Block { subject: :elevator(car) } }

fn signs() -> List<(Place, Heading, List<Block>)> {
  [
    (
      :lobby,
      :south,
      [to(:admitting), to(:emergency), zone(:green), elevator(:a), to(:cafeteria), to(:pharmacy)],
    ),
    (:lobby, :north, [to(:admitting), to(:pharmacy)]),
    (
      :atrium,
      :south,
      [
        zone(:blue), to(:emergency), step_free(:cardiology), zone(:green), zone(:purple),
        to(:cafeteria),
      ],
    ),
    (:atrium, :west, [to(:cafeteria), to(:admitting), to(:pharmacy)]),
    (:atrium, :east, [to(:emergency), zone(:green), elevator(:a), to(:admitting)]),
    (:west_crossing, :east, [to(:emergency), to(:imaging), to(:laboratory), elevator(:a)]),
    (
      :west_crossing,
      :west,
      [to(:admitting), to(:pharmacy), to(:cafeteria), to(:imaging), to(:laboratory), elevator(:a)],
    ),
    (:west_lobby, :south, [elevator(:a)]),
    (
      :triage_hall,
      :west,
      [to(:emergency), to(:admitting), to(:pharmacy), to(:cafeteria), zone(:green), elevator(:a)],
    ),
    (:triage_hall, :east, [to(:emergency)]),
    (
      :east_crossing,
      :east,
      [
        to(:emergency), to(:admitting), to(:pharmacy), zone(:green), elevator(:a), to(:cafeteria),
        step_free(:surgery), step_free(:cardiology),
      ],
    ),
    (:east_lobby, :south, [step_free(:cardiology), step_free(:surgery)]),
    (:gallery, :south, [to(:cardiology), to(:surgery)]),
    (:gallery, :west, [to(:surgery)]),
    (:gallery, :east, [to(:cardiology)]),
    (:west_landing, :north, [to(:cardiology), to(:surgery)]),
    (:west_landing, :east, [to(:cardiology), elevator(:a)]),
    (:east_landing, :north, [to(:surgery), to(:cardiology)]),
    (:east_landing, :west, [to(:surgery), elevator(:b)]),
    (:family_lounge, :north, [to(:maternity), to(:pediatrics)]),
  ]
}

fn Place.junction(self) -> Junction {
  Junction {
    name: @title,
    level: @level,
    point: Point { east: @east, north: @north },
    zone: @zone,
    entrance: entrance_at(self),
    stop: elevator_at(self).map(car => Stop { elevator: car, doors: :north }),
  }
}

fn Service.destination(self) -> Destination {
  Destination {
    wording: Wording { english: @english, french: @french },
    junction: @place.id(),
    is_emergency: self == :emergency,
  }
}

fn build() -> Plan {
  var plan = Plan("Hôpital Rivière-Claire Hospital")
  for place in Place.all { _ = plan.add_junction(place.junction()) }
  for run in runs {
    for i in 1..run.size {
      plan.join(Corridor { from: run[i - 1].id(), to: run[i].id() })
    }
  }

  plan.join(Corridor { from: Place.atrium.id(), to: Place.gallery.id(), has_stairs: true })
  for service in Service.all { plan.put_destination(service.id(), service.destination()) }
  for (place, side, blocks) in signs() {
    plan.put_sign(Spot { junction: place.id(), side }, blocks)
  }

  plan
}

pub fn example_plan() -> Plan {
  build() catch refusal { panic("the example breaks a rule: {refusal.message}") }
}
