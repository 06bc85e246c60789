type Place = Int where 0 <= it <= 5

test "waypoints come off nearest first, and those at one place come together" (
  places: List<Place>,
) {
  var route = Route()
  for other, place in places {
    route.add(Waypoint { at: Position.new(place * (other + 1), other + 1), purpose: :meet(other) })
  }

  for place in Set.of(places).keys().sorted() {
    at = route.nearest() else panic("a waypoint is left")
    expect at.is_same(Position.new(place, 1))
    expect route.take_through(at).size == places.count(each => each == place)
  }

  expect route.nearest() is none
}
