test "the speaker and the listener always have the same two places" {
  chairs = each(2..=7)
  for speaker in 0..chairs {
    camera = F64(speaker)
    expect chair_angle(speaker, chairs, camera) == pair_angle
    expect chair_angle((speaker + 1) % chairs, chairs, camera) == -pair_angle
  }
}

test "nobody is left half turned once the view has come to rest" {
  chairs = each(2..=7)
  for chair in 0..chairs {
    away = turned_away(chair_angle(chair, chairs, 0.0))
    expect away == 0.0 or away == 1.0
  }
}

test "a letter that set off earlier is further left" {
  expect along_flight(0.7).x < along_flight(0.3).x
}
