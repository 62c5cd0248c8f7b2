test "each of the 480 grains of spoil has a place of its own, inside its bucket" {
  places = List.filled_by(480, earlier => place_in_bucket(earlier))
  for earlier, place in places {
    within = place - bucket_floor(earlier / 60)
    expect within.x.abs() < 3.2 and -6.9 < within.y < 0
    expect places.count(other => (other - place).length() < 0.5) == 1
  }
}
