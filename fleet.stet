// The vehicles, with indexes that tell a search where the available ones are.

import bitset { BitSet }
import ./roads { Junction, RoadMap }

// A set of up to 64 kinds of equipment or skill. You choose what each bit means.
pub type Equipment = u64

pub data Vehicle {
  number: Int,
  junction: Junction,
  equipment: Equipment = 0,
  is_busy: Bool = false,
}

// Whether the vehicle may be offered for an incident with these needs.
pub fn Vehicle.can_answer(self, needs: Equipment) -> Bool {
  claim result == (not @is_busy and (needs & ~@equipment) == 0) by bits

  not @is_busy and covers(@equipment, needs)
}

fn covers(equipment: Equipment, needs: Equipment) -> Bool { (equipment & needs) == needs }

pub type FleetError = no_such_junction(Junction) | no_such_vehicle(Int)

FleetError is Shown {
  fn text(self) -> Text {
    match self {
      :no_such_junction(junction) => "the fleet's map has no junction {junction}"
      :no_such_vehicle(number) => "the fleet has no vehicle {number}"
    }
  }
}

pub type Fleet {
  pub readonly junction_count: Size,
  vehicles: Map<Int, Vehicle> = Map(),
  available: Availability = Availability {},
}

// An index of the vehicles that aren't busy. It keeps no empty sets and no counts of 0.
type Availability {
  numbers_at: Map<Junction, Set<Int>> = Map(),
  // The keys of numbers_at. A search asks about every junction, and nearly all have no vehicle.
  junctions: BitSet = BitSet.new(),
  count_by_equipment: Map<Equipment, Int> = Map(),
}

fn Availability.add(edit self, vehicle: Vehicle) {
  if vehicle.is_busy { return }
  @numbers_at.get_or_insert(vehicle.junction, Set()).add(vehicle.number)
  @junctions.add(vehicle.junction)
  @count_by_equipment.increment(vehicle.equipment)
}

fn Availability.remove(edit self, vehicle: Vehicle) {
  if vehicle.is_busy { return }

  edit numbers = @numbers_at.get(vehicle.junction) else panic("an available vehicle is indexed")
  _ = numbers.swap_remove(vehicle.number)
  if numbers.is_empty() {
    _ = @numbers_at.swap_remove(vehicle.junction)
    @junctions.remove(vehicle.junction)
  }

  edit count =
    @count_by_equipment.get(vehicle.equipment) else panic("an available vehicle is counted")
  count -= 1
  if count == 0 { _ = @count_by_equipment.swap_remove(vehicle.equipment) }
}

// Makes an empty fleet, for this map or any other with as many junctions.
pub fn Fleet.new(map: RoadMap) -> Fleet { Fleet { junction_count: map.junction_count } }

pub fn Fleet.get(self, number: Int) -> Vehicle? { @vehicles.get(number) }

// Adds a vehicle, or replaces the one that has its number.
pub fn Fleet.put(edit self, vehicle: Vehicle) fails FleetError {
  if vehicle.junction >= @junction_count { fail :no_such_junction(vehicle.junction) }
  if @vehicles.get(vehicle.number) is some(previous) { @available.remove(previous) }
  @vehicles[vehicle.number] = vehicle
  @available.add(vehicle)
}

pub fn Fleet.remove(edit self, number: Int) fails FleetError {
  vehicle = @vehicles.swap_remove(number) else fail :no_such_vehicle(number)
  @available.remove(vehicle)
}

pub fn Fleet.move_to(edit self, number: Int, junction: Junction) fails FleetError {
  vehicle = @get(number) else fail :no_such_vehicle(number)
  @put(Vehicle { ..vehicle, junction })
}

pub fn Fleet.set_busy(edit self, number: Int, is_busy: Bool) fails FleetError {
  vehicle = @get(number) else fail :no_such_vehicle(number)
  @put(Vehicle { ..vehicle, is_busy })
}

// A quick test that spares most junctions a call of `suitable_at`.
internal fn Fleet.has_available_at(self, junction: Junction) -> Bool {
  @available.junctions.has(junction)
}

// Returns the numbers of the vehicles at a junction that can answer, in no particular order.
internal fn Fleet.suitable_at(self, junction: Junction, needs: Equipment) -> List<Int> {
  claim every number in result { @may_offer(number, needs) }
  claim if @available.numbers_at.get(junction) is some(indexed) {
    every number in indexed {
      if @may_offer(number, needs) { result.has(number) }
    }
  }

  numbers = @available.numbers_at.get(junction) else return []
  var suitable = List<Int>()
  for number in numbers {
    vehicle = @vehicles.get(number) else panic("an indexed vehicle is in the fleet")
    if vehicle.can_answer(needs) { suitable.push(number) }
  }

  suitable
}

// Counts the vehicles that can answer, wherever they are, and stops counting at `limit`.
internal fn Fleet.count_suitable(self, needs: Equipment, limit: Size) -> Size {
  var total = 0
  for equipment, count in @available.count_by_equipment {
    if covers(equipment, needs) { total += count }
    if total >= limit { return limit }
  }

  total
}

// Whether the fleet has this vehicle, and it's neither busy nor short of equipment.
pub spec fn Fleet.may_offer(self, number: Int, needs: Equipment) -> Bool {
  @get(number) is some(vehicle) and vehicle.can_answer(needs)
}
