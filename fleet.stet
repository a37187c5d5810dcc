// The vehicles, with indexes that tell a search where the available ones are.

import bitset { BitSet }
import ./roads { Junction, RoadMap }

// A set of up to 64 kinds of equipment or skill. You choose what each bit means.
pub type Equipment = u64

pub data Vehicle {
  number: Int,
  junction: Junction,
  equipment: Equipment = 0,
  is_busy: Bool = false,
}

// Whether the vehicle may be offered for an incident with these needs.
pub fn Vehicle.can_answer(self, needs: Equipment) -> Bool {
  claim result == (not @is_busy and (needs & ~@equipment) == 0) by bits

  not @is_busy and covers(@equipment, needs)
}

fn covers(equipment: Equipment, needs: Equipment) -> Bool { (equipment & needs) == needs }

pub type FleetError = no_such_junction(Junction) | no_such_vehicle(Int)

FleetError is Shown {
  fn text(self) -> Text {
    match self {
      :no_such_junction(junction) => "the fleet's map has no junction {junction}"
      :no_such_vehicle(number) => "the fleet has no vehicle {number}"
    }
  }
}

// Where a vehicle is in the fleet's list.
type Place = Size

// The available vehicles at a junction are linked in a ring. A busy vehicle's links mean nothing.
data Member { vehicle: Vehicle, next: Place = 0, previous: Place = 0 }

pub type Fleet {
  pub readonly junction_count: Size,
  members: List<Member> = [],
  places: Map<Int, Place> = Map(),
  available: Availability = Availability {},
}
  claim every place, member in @members { @places.get(member.vehicle.number) == place }
  claim every number, place in @places {
    place < @members.size and @members[place].vehicle.number == number
  }

// An index of the vehicles that aren't busy. It keeps no counts of 0.
type Availability {
  rings: Map<Junction, Place> = Map(),
  // The keys of `rings`. A search asks about every junction, and nearly all have no vehicle.
  junctions: BitSet = BitSet.new(),
  count_by_equipment: Map<Equipment, Int> = Map(),
}

fn Availability.add(edit self, edit members: [Member], place: Place) {
  vehicle = members[place].vehicle
  if vehicle.is_busy { return }

  // The first vehicle at a junction is linked to itself.
  members[place].previous = place
  next = @rings.get_or_insert(vehicle.junction, place)
  link(edit members, members[next].previous, place)
  link(edit members, place, next)
  @junctions.add(vehicle.junction)
  @count_by_equipment.increment(vehicle.equipment)
}

fn Availability.remove(edit self, edit members: [Member], place: Place) {
  Member { vehicle, next, previous } = members[place]
  if vehicle.is_busy { return }

  if next == place {
    _ = @rings.swap_remove(vehicle.junction)
    @junctions.remove(vehicle.junction)
  } else {
    link(edit members, previous, next)
    @rings[vehicle.junction] = next
  }

  edit count =
    @count_by_equipment.get(vehicle.equipment) else panic("an available vehicle is counted")
  count -= 1
  if count == 0 { _ = @count_by_equipment.swap_remove(vehicle.equipment) }
}

fn link(edit members: [Member], previous: Place, next: Place) {
  members[previous].next = next
  members[next].previous = previous
}

// Makes an empty fleet, for this map or any other with as many junctions.
pub fn Fleet.new(map: RoadMap) -> Fleet { Fleet { junction_count: map.junction_count } }

pub fn Fleet.get(self, number: Int) -> Vehicle? { @members[try @places.get(number)].vehicle }

// Adds a vehicle, or replaces the one that has its number.
pub fn Fleet.put(edit self, vehicle: Vehicle) fails FleetError {
  if vehicle.junction >= @junction_count { fail :no_such_junction(vehicle.junction) }
  place = @places.get_or_insert(vehicle.number, @members.size)
  if place == @members.size {
    @members.push(Member { vehicle })
  } else {
    @available.remove(edit @members, place)
    @members[place].vehicle = vehicle
  }

  @available.add(edit @members, place)
}

pub fn Fleet.remove(edit self, number: Int) fails FleetError {
  place = @places.swap_remove(number) else fail :no_such_vehicle(number)
  @available.remove(edit @members, place)
  last = @members.size - 1
  if place < last {
    // The last vehicle fills the gap.
    @available.remove(edit @members, last)
    @members[place] = @members[last]
    @places[@members[place].vehicle.number] = place
    @available.add(edit @members, place)
  }

  @members.pop()
}

pub fn Fleet.move_to(edit self, number: Int, junction: Junction) fails FleetError {
  vehicle = @get(number) else fail :no_such_vehicle(number)
  @put(Vehicle { ..vehicle, junction })
}

pub fn Fleet.set_busy(edit self, number: Int, is_busy: Bool) fails FleetError {
  vehicle = @get(number) else fail :no_such_vehicle(number)
  @put(Vehicle { ..vehicle, is_busy })
}

// A quick test that spares most junctions a call of `suitable_at`.
internal fn Fleet.has_available_at(self, junction: Junction) -> Bool {
  @available.junctions.has(junction)
}

// Returns the numbers of the vehicles at a junction that can answer, in no particular order.
internal fn Fleet.suitable_at(self, junction: Junction, needs: Equipment) -> List<Int> {
  claim every number in result { @may_offer(number, needs) }
  tested claim every member in @members {
    if member.vehicle.junction == junction and member.vehicle.can_answer(needs) {
      result.has(member.vehicle.number)
    }
  }

  first = @available.rings.get(junction) else return []
  var suitable = List<Int>(), place = first
  loop {
    Member { vehicle, next, .. } = @members[place]
    if vehicle.can_answer(needs) { suitable.push(vehicle.number) }
    if next == first { return suitable }
    place = next
  }
}

// Counts the vehicles that can answer, wherever they are, and stops counting at `limit`.
internal fn Fleet.count_suitable(self, needs: Equipment, limit: Size) -> Size {
  var total = 0
  for equipment, count in @available.count_by_equipment {
    if covers(equipment, needs) { total += count }
    if total >= limit { return limit }
  }

  total
}

// Whether the fleet has this vehicle, and it's neither busy nor short of equipment.
pub spec fn Fleet.may_offer(self, number: Int, needs: Equipment) -> Bool {
  @get(number) is some(vehicle) and vehicle.can_answer(needs)
}
