// The faces that a mesh divides the material into.

import ./geometry/allowances { bounds_margin }
import ./geometry/exact { Span }
import ./geometry/plane { Bounds, Side }
import ./mesh { Mesh }

// Halves that follow each other, with the face on their left.
pub type Loop = List<Size>

pub data Face { outer: Loop, holes: List<Loop> }

// Whether each half leaves the vertex that the one before it arrives at.
spec fn is_chain(mesh: Mesh, halves: [Size]) -> Bool {
  every i in 1..halves.size { mesh.head_of(halves[i - 1]) == mesh.tail_of(halves[i]) }
}

pub spec fn is_closed(mesh: Mesh, halves: [Size]) -> Bool {
  halves.size > 0
    and is_chain(mesh, halves)
    and mesh.head_of(halves[halves.size - 1]) == mesh.tail_of(halves[0])
}

pub spec fn Face.is_closed(self, mesh: Mesh) -> Bool {
  is_closed(mesh, @outer) and every hole in @holes { is_closed(mesh, hole) }
}

pub spec fn Face.has(self, half: Size) -> Bool {
  @outer.has(half) or any hole in @holes { hole.has(half) }
}

pub fn Face.halves(self) -> List<Size> {
  claim every half: Size { result.has(half) == @has(half) }

  @outer + @holes.flatten()
}

pub fn Face.sides(self, mesh: Mesh) -> List<Side> { @halves().map(half => mesh.side(half)) }

pub fn Face.spans(self, mesh: Mesh) -> List<Span> { spans_of(mesh, @halves()) }

pub fn all(mesh: Mesh) -> List<Face> {
  claim every face in result { face.is_closed(mesh) }

  var is_seen = List.filled_by(mesh.half_count(), half => not mesh.borders_material(half))
  var loops = List<Loop>()
  for first in 0..is_seen.size {
    if is_seen[first] { continue }
    found = walk(mesh, first, _ => false)
    for half in found { is_seen[half] = true }
    loops.push(found)
  }

  group(mesh, loops)
}

// The faces that these halves border. There has to be at least one half from each of their loops.
pub fn beside(mesh: Mesh, halves: [Size]) -> List<Face> { group(mesh, loops_through(mesh, halves)) }

// The loops that these halves are in, each once.
pub fn loops_through(mesh: Mesh, halves: [Size]) -> List<Loop> {
  claim every found in result { is_closed(mesh, found) }

  loops_without(mesh, halves, _ => false)
}

// The one face that's left when the edges between several are taken out. It needs all of their
// halves, and those edges have to connect them all.
pub fn joined(mesh: Mesh, halves: [Size]) -> Face {
  claim result.is_closed(mesh)

  // A slit is left out too, since neither of its halves is in a face.
  inside = Set.of(halves)
  face_of(
    mesh,
    loops_without(mesh, halves, half => inside.has(half) == inside.has(mesh.twin(half))),
  )
}

fn loops_without(mesh: Mesh, halves: [Size], is_left_out: pure fn(Size) -> Bool) -> List<Loop> {
  claim every found in result { is_closed(mesh, found) }

  var seen = Set<Size>(), loops = List<Loop>()
  for first in halves {
    if seen.has(first) or is_left_out(first) { continue }
    found = walk(mesh, first, is_left_out)
    seen.extend(found)
    loops.push(found)
  }

  loops
}

// Whether a loop runs around a face, and not around a hole in one.
pub fn is_outer(mesh: Mesh, halves: Loop) -> Bool {
  exact.is_counterclockwise(spans_of(mesh, halves))
}

// Goes around a loop, as if the edges that are left out weren't there.
fn walk(mesh: Mesh, first: Size, is_left_out: pure fn(Size) -> Bool) -> Loop {
  claim is_closed(mesh, result)

  var halves: Loop = [first], half = mesh.next(first)
  while half != first {
    invariant halves.size > 0 and halves[0] == first and is_chain(mesh, halves)
    invariant mesh.head_of(halves[halves.size - 1]) == mesh.tail_of(half)

    if is_left_out(half) {
      half = mesh.next(mesh.twin(half))
    } else {
      halves.push(half)
      half = mesh.next(half)
    }
  }

  halves
}

// Makes a face of each counterclockwise loop, and gives each other loop to the face that it's in.
fn group(mesh: Mesh, take loops: List<Loop>) -> List<Face> {
  proved require every found in loops { is_closed(mesh, found) }

  claim every face in result { face.is_closed(mesh) }

  var faces = List<Face>(), holes = List<Loop>()
  for found in take loops {
    invariant every hole in holes { is_closed(mesh, hole) }

    if is_outer(mesh, found) {
      faces.push(Face { outer: found, holes: [] })
    } else {
      holes.push(found)
    }
  }

  if faces.size == 1 { return [Face { outer: faces[0].outer, holes }] }
  if holes.is_empty() { return faces }
  bounds = faces.map(face => Bounds.around(face.outer.map(half => mesh.start_of(half))))
  for hole in take holes {
    owner = innermost_around(mesh, hole[0], faces, bounds)
    faces[owner].holes.push(hole)
  }

  faces
}

// The face whose outer loop most closely surrounds the material beside a half.
fn innermost_around(mesh: Mesh, half: Size, faces: [Face], bounds: [Bounds]) -> Size {
  point = mesh.start_of(half)
  var innermost: Size? = none
  for index, face in faces {
    if not bounds[index].holds(point, bounds_margin) or not surrounds(mesh, face.outer, half) {
      continue
    }

    if innermost is some(best) and not surrounds(mesh, faces[best].outer, face.outer[0]) {
      continue
    }

    innermost = index
  }

  innermost else panic("the outline surrounds every hole")
}

// Whether a loop surrounds the material on a half's left.
fn surrounds(mesh: Mesh, outer: Loop, half: Size) -> Bool {
  probe = mesh.span(half)
  exact.surround(spans_of(mesh, outer), probe.line, probe.from)
}

fn spans_of(mesh: Mesh, halves: [Size]) -> List<Span> { halves.map(half => mesh.span(half)) }

// A crack that reaches a hole may have the same face on both sides. This takes such slits out of
// a face's loops, so that the hole is a hole again and the outer loop is a plain polygon.
pub fn Face.without_slits(take self, mesh: Mesh) -> Face {
  proved require @is_closed(mesh)

  claim result.is_closed(mesh)

  var loops = cut_slits(mesh, @outer)
  if loops.size == 1 and @holes.is_empty() { return Face { outer: loops.remove(0), holes: [] } }
  for hole in @holes { loops.append(cut_slits(mesh, hole)) }

  face_of(mesh, loops)
}

fn face_of(mesh: Mesh, take loops: List<Loop>) -> Face {
  proved require every found in loops { is_closed(mesh, found) }

  claim result.is_closed(mesh)

  outer = loops.find_where(found => is_outer(mesh, found)) else panic("a face has an outer loop")
  Face { outer: loops.remove(outer), holes: loops }
}

// A loop walks a slit once each way, and what it walks in between is a loop of its own.
fn cut_slits(mesh: Mesh, halves: Loop) -> List<Loop> {
  proved require is_closed(mesh, halves)

  claim every found in result { is_closed(mesh, found) }

  var loops = List<Loop>(), open = Loop(), places = Map<Size, Size>()
  for done, half in halves {
    invariant every found in loops { found.is_empty() or is_closed(mesh, found) }
    invariant runs_between(
      mesh,
      open,
      halves[0],
      if done < halves.size { halves[done] } else { halves[0] },
    )

    if places.get(mesh.twin(half)) is some(way_in) {
      if open[way_in] != mesh.twin(half) { panic("slits don't interleave") }
      loops.push(open.split_off(way_in + 1))
      open.truncate(way_in)
    } else {
      places[half] = open.size
      open.push(half)
    }
  }

  loops.push(open)
  loops.retain(found => not found.is_empty())
  loops
}

// Whether the halves lead from the start of one half to the start of another.
spec fn runs_between(mesh: Mesh, halves: [Size], from: Size, to: Size) -> Bool {
  if halves.is_empty() { return mesh.tail_of(from) == mesh.tail_of(to) }
  is_chain(mesh, halves)
    and mesh.tail_of(halves[0]) == mesh.tail_of(from)
    and mesh.head_of(halves[halves.size - 1]) == mesh.tail_of(to)
}
