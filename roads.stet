// The road map, laid out for searching backward: each junction lists the ways into it.

// With this many junctions, a route of the slowest possible roads still has a time that fits an
// Int, and a junction's number leaves a bit free for `closed_bit`.
pub const max_junctions = 1 << 31

// A road can have two arcs, and arcs are numbered by a u32.
pub const max_roads = (1 << 31) - 1

const closed_bit: u32 = 1 << 31

// Junctions are numbered from 0.
pub type Junction = u32

// The time is in any unit that you like, and may be 0. A one-way road leads from `from` to `to`.
pub data Road { from: Junction, to: Junction, time: u32, is_one_way: Bool = false }

pub type MapError =
  | bad_junction_count(Int)
  | too_many_roads(Int)
  | no_such_junction(Junction)
  | no_such_road(Int)

MapError is Shown {
  fn text(self) -> Text {
    match self {
      :bad_junction_count(count) => "a map has 0 to {max_junctions} junctions, and not {count}"
      :too_many_roads(count) => "a map has at most {max_roads} roads, and not {count}"
      :no_such_junction(junction) => "the map has no junction {junction}"
      :no_such_road(road) => "the map has no road {road}"
    }
  }
}

// One direction of a road. It has only what a search reads, so that eight fit in a cache line.
internal type Arc { from_and_closed: u32, internal readonly time: u32 }

// Returns the junction where the arc starts, or none while its road is closed.
internal fn Arc.open_start(self) -> Junction? {
  if @from_and_closed < closed_bit { @from_and_closed } else { none }
}

// The rest of an arc, which is only read to write out a route.
internal data Leg { road: u32, to: Junction }

// For a one-way road, both are the same arc.
data RoadArcs { forward: u32, backward: u32 }

pub type RoadMap {
  pub readonly junction_count: Size,
  // The arcs into junction j are those from first_arcs[j] up to first_arcs[j + 1].
  internal readonly first_arcs: List<u32>,
  internal readonly arcs: List<Arc>,
  internal readonly legs: List<Leg>,
  road_arcs: List<RoadArcs>,
}

// Builds a map with every road open. A road's number is its position in `roads`.
pub fn RoadMap.new(junction_count: Int, roads: [Road]) -> RoadMap fails MapError {
  if not 0 <= junction_count <= max_junctions { fail :bad_junction_count(junction_count) }
  if roads.size > max_roads { fail :too_many_roads(roads.size) }
  for road in roads {
    highest = max(road.from, road.to)
    if highest >= junction_count { fail :no_such_junction(highest) }
  }

  first_arcs = arc_ends(junction_count, roads)
  arc_count = first_arcs[junction_count]
  var map = RoadMap {
    junction_count,
    first_arcs,
    arcs: List.filled(arc_count, Arc { from_and_closed: 0, time: 0 }),
    legs: List.filled(arc_count, Leg { road: 0, to: 0 }),
    road_arcs: [],
  }

  map.road_arcs.reserve_exact(roads.size)
  for number, road in roads {
    forward = map.add_arc(u32(number), road.from, road.to, road.time)
    backward = if road.is_one_way {
      forward
    } else {
      map.add_arc(u32(number), road.to, road.from, road.time)
    }

    map.road_arcs.push(RoadArcs { forward, backward })
  }

  map
}

// Returns where each junction's arcs will end, and then the number of arcs in all.
fn arc_ends(junction_count: Size, roads: [Road]) -> List<u32> {
  var ends = List.filled(junction_count + 1, u32(0))
  for road in roads {
    ends[road.to] += 1
    if not road.is_one_way { ends[road.from] += 1 }
  }

  for junction in 1..ends.size { ends[junction] += ends[junction - 1] }
  ends
}

// A junction's arcs are filled in from their end, so its entry in first_arcs finishes at their
// start.
fn RoadMap.add_arc(edit self, road: u32, from: Junction, to: Junction, time: u32) -> u32 {
  @first_arcs[to] -= 1
  arc = @first_arcs[to]
  @arcs[arc] = Arc { from_and_closed: from, time }
  @legs[arc] = Leg { road, to }
  arc
}

pub fn RoadMap.road_count(self) -> Size { @road_arcs.size }

// Closes a road in both directions. Closures aren't counted, so one `reopen` undoes any number.
pub fn RoadMap.close(edit self, road: Int) fails MapError {
  RoadArcs { forward, backward } = @arcs_of(road)
  @arcs[forward].from_and_closed |= closed_bit
  @arcs[backward].from_and_closed |= closed_bit
}

pub fn RoadMap.reopen(edit self, road: Int) fails MapError {
  RoadArcs { forward, backward } = @arcs_of(road)
  @arcs[forward].from_and_closed &= ~closed_bit
  @arcs[backward].from_and_closed &= ~closed_bit
}

pub fn RoadMap.is_closed(self, road: Int) -> Bool fails MapError {
  @arcs[@arcs_of(road).forward].open_start() is none
}

fn RoadMap.arcs_of(self, road: Int) -> RoadArcs fails MapError {
  @road_arcs.get(road) else fail :no_such_road(road)
}
