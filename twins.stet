// Which halves of a mesh are the two sides of one edge.

pub type Twins { pub readonly of: List<Size> = [] }
  // A half's twin is another half, whose twin it is in turn.
  claim every half, twin in @of { twin < @of.size and twin != half and @of[twin] == half }

pub fn Twins.new() -> Twins { Twins {} }

// Adds two halves that are each other's twins.
pub fn Twins.add_pair(edit self) {
  claim @of == old @of + [old @of.size + 1, old @of.size]

  first = @of.size
  @of.push(first + 1)
  @of.push(first)
}

// Adds two halves for an edge that's been cut in two. The first pairs with this half's old twin,
// and the second with this half.
pub fn Twins.split(edit self, half: Size) {
  require half < @of.size

  claim @of.size == old @of.size + 2
  claim @of[old @of.size] == (old @of)[half] and @of[old @of.size + 1] == half

  (first, twin) = (@of.size, @of[half])
  @of.push(twin)
  @of.push(half)
  @of[twin] = first
  @of[half] = first + 1
}
