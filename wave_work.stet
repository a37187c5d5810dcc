// Counts what the waves have cost, and tells when Dijkstra's search would be quicker.
//
// Work is counted in expansions of a node.

// These are rough rates for a wave's other costs.
const work_per_wave = 2
const positions_per_work = 128
const vehicles_per_work = 2

// A search may do this much work, and this much more for each node that it has reached.
const work_to_start = 1000
const work_per_node = 3

// The work of a wave that scanned this many positions of the queue, expanded this many nodes, and
// has this many vehicles to look at.
pub fn work_of_wave(positions: Size, nodes: Size, vehicles: Size) -> Int {
  work_per_wave + nodes + positions / positions_per_work + vehicles / vehicles_per_work
}

pub fn is_too_much_work(work: Int, nodes_reached: Size) -> Bool {
  work > work_to_start + work_per_node * nodes_reached
}

expect work_of_wave(positions: 256, nodes: 10, vehicles: 7) == 17
expect not is_too_much_work(1300, 100) and is_too_much_work(1301, 100)
