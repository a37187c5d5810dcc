// What the two searches' tables have in common.
//
// Each search has its own table of the nodes that it has reached. That starts as a small hash
// table, which stays in the processor's cache. If the search outgrows it, it moves to an array with
// a slot for every node. In both, a slot is in use only if it's stamped with the current
// generation, so advancing the generation empties them.

// Which of the two a table is using. `direct` is the array.
pub type Storage = hashed | direct

// A hash table is reserved in full before any map is known, so it needs a ceiling. At this one, a
// workspace's two tables take just under 72 MB.
pub const most_hashed = 1 << 20

// The most nodes that a hash table may hold.
pub type TableLimit = Int where 0 <= it <= most_hashed
