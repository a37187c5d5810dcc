// Short ways to write roads and maps, for the tests, the scripts and the benchmarks.
import routescratch { Road, RoadMap }

pub fn road(from: Int, to: Int, time: Int) -> Road {
  Road { from: u32(from), to: u32(to), time: u32(time) }
}

pub fn one_way(from: Int, to: Int, time: Int) -> Road {
  Road { ..road(from, to, time), is_one_way: true }
}

// No route takes this road, but the waves give up when they come to it. So a search for an incident
// at this junction is Dijkstra's.
pub fn slowest_loop(junction: Int) -> Road { road(junction, junction, u32.max_value()) }

// Junctions 0, 1, 2 and so on, with a road of this time from each to the next.
pub fn line(size: Size, time: u32) -> RoadMap {
  RoadMap.new(size, List.filled_by(size - 1, at => road(at, at + 1, time)))
}
