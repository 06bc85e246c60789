type Few = Int where 0 <= it <= 3

test "the first tip is the soonest, and then the oldest" (changes: List<(Few, Few?)>, until: Few) {
  var turns = Turns(), model = List<Few?>.filled(4, none)
  for (track, time) in changes {
    turns.set(track, time.map(due => F64(due)))
    model[track] = time

    soonest = model.filter_map(due => due).filter(due => due <= until).min()
    expect turns.first(F64(until)) == model.find_where(due => due is not none and due == soonest)
  }
}
