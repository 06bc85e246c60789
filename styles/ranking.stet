// The faces that the material is in so far, largest first.
//
// Splits may take turns with any number of other starts, so catching up with new cracks only looks
// at the faces that they're in.

import ../faces { Face }
import ../geometry/plane { Mass }
import ../mesh { Mesh }

// A face's id is its index in the ranking's `halves`.
data Entry { area: F64, id: Size }

fn is_larger(a: Entry, b: Entry) -> Bool { a.area > b.area }

pub type Ranking {
  pub readonly count: Size = 0,
  // A face's edges are divided as its neighbors crack, so this keeps just one half from each of
  // its loops. It has none once it has been cracked, though its entry may stay in the heap.
  halves: List<List<Size>> = [],
  // The face that keeps each of those halves.
  keepers: Map<Size, Size> = Map(),
  heap: Heap<Entry> = Heap(),
  // The face that was taken since it last caught up.
  taken: Size? = none,
  // How many tracks there were when it last caught up.
  tracks: Size = 0,
}

pub fn Ranking.new() -> Ranking { Ranking {} }

// Takes in the cracks that are new since the last call. They all have to have stopped.
pub fn Ranking.catch_up(edit self, mesh: Mesh) {
  first = replace(edit @tracks, mesh.track_count())
  if first == 0 { return @start_over(mesh) }

  var kept = List<Size>(), unplaced = first
  if @taken.take() is some(id) { (kept, unplaced) = (@remove(id), first + 2) }
  for found in faces.loops_through(mesh, mesh.halves_since(unplaced)) {
    // Cracks that only touch each other make a hole, and nothing tells which face that's in.
    if found.all(half => mesh.track_of(half) >= first) and not faces.is_outer(mesh, found) {
      return @start_over(mesh)
    }

    for half in found {
      if @keepers.get(half) is some(id) { kept.append(@remove(id)) }
    }
  }

  for face in faces.beside(mesh, kept + mesh.halves_since(first)) { @add(face, mesh) }
}

// The next two tracks have to be a cut across the face that's returned.
pub fn Ranking.take_largest(edit self, mesh: Mesh) -> Face {
  loop {
    largest = @heap.pop(is_larger) else panic("there's always a face")
    halves = @halves[largest.id]
    if halves.is_empty() { continue }
    @taken = largest.id
    return faces.beside(mesh, halves).remove(0)
  }
}

fn Ranking.start_over(edit self, mesh: Mesh) {
  self = Ranking { tracks: @tracks }
  for face in faces.all(mesh) { @add(face, mesh) }
}

fn Ranking.add(edit self, face: Face, mesh: Mesh) {
  (id, halves) = (@halves.size, face.holes.map(hole => hole[0]) + [face.outer[0]])
  for half in halves { @keepers[half] = id }
  @halves.push(halves)
  @heap.push(Entry { area: Mass.of(face.sides(mesh)).area, id }, is_larger)
  @count += 1
}

// Returns the halves that it kept.
fn Ranking.remove(edit self, id: Size) -> List<Size> {
  halves = replace(edit @halves[id], [])
  for half in halves { _ = @keepers.swap_remove(half) }
  @count -= 1
  halves
}
