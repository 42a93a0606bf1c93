test "in every betrothal, each age tests every topic once" {
  set_time_limit(120s)
  for number in 1..=9999 {
    events = forty_years(number)
    expect events.size == 18
    for age in events.chunks(6) {
      expect Set.of(age.map(event => event.incident.topic)).size == 6
    }

    for i, event in events { expect event.age() == i / 6 and event.year is not 13 | 26 }
  }
}

test "in every betrothal, events come in order, within the forty years, and none comes twice" {
  set_time_limit(120s)
  for number in 1..=9999 {
    events = forty_years(number)
    expect events[0].year >= 1 and events[17].year < 40
    for i in 1..18 { expect events[i - 1].year < events[i].year }
    expect Set.of(events.map(event => event.incident.title)).size == 18
  }
}

test "the number decides the weather" {
  expect forty_years(7) == forty_years(7)
  expect forty_years(7) != forty_years(8)
}
