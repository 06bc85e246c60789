// Every allowance that's made for rounding. The claims say which has to be larger than which.
//
// Most of these decide where some crack starts, so changing one changes patterns. Lengths are in
// lattice steps.

// A float's last digit is worth no more than this anywhere on the lattice. A point that's worked
// out in floats is off by about as much.
pub const float_error = 256.0

// An impact that's this near to an edge or a corner counts as on it.
pub const edge_margin = float_error

// An impact on a crack, as that's returned, counts as on the tracks that are this near to it.
pub const track_margin = 2048.0

// No track is looked for beyond it. So it has to reach any that an impact counts as on, even if the
// impact has been moved to a corner, an edge has been bent, and the measuring is rounded twice.
claim track_margin > 2.0 * edge_margin + 2.0 * float_error

// How many strides an impact may be moved, to get to one side of a track that it counts as on.
pub const max_strides = 4096

// Of the level, upright and diagonal strides, one always gets at least a step nearer to the track.
// So this many are enough, however the distance to it was rounded.
claim F64(max_strides) > track_margin + 2.0 * float_error

// Two directions that differ by no more than this many radians are along each other. That's far
// more than their rounding, which is under 1e-9.
pub const along_angle = 1e-6

// A ray from just outside an edge is left out if it goes further than this before it comes in.
pub const max_run_in = F64(1 << 20)

// From a step outside, that only leaves out rays that are along the edge.
claim max_run_in * along_angle > 1.0

// Two ring cracks that are this far apart can't be rounded onto one line.
pub const mirror_gap = 2048.0

// Forks that were closer than this on average would be lost in the rounding.
pub const min_fork_gap = 4096.0

claim min(mirror_gap, min_fork_gap) > 2.0 * float_error

// The least side of a cell in the grid of tracks.
pub const min_cell_side = 1 << 20

// The tracks near an impact are looked for in just four cells, at the corners of a box around it.
claim F64(min_cell_side) > 2.0 * (track_margin + float_error)

// Bounds that are only used to rule something out are widened by this much.
pub const bounds_margin = F64(1 << 20)

// The check that the shards' areas add up lets every edge be out of place by this much.
pub const edge_drift = F64(1 << 20)

claim min(bounds_margin, edge_drift) > 2.0 * float_error

// Shards that share no more than this much of the outline's diagonal only meet at a corner, as far
// as rounding lets anyone tell. Cracks that aim for one point miss by a few times their directions'
// rounding.
pub const corner_share = 1e-8

// An area that's exactly the smallest may have been rounded down by this share of it.
pub const area_shortfall = 1e-11
