import ./samples { events_of }

fn close_first(count: Size, text: Str) -> Closed { close(events_of(text)[..count]) }

test "the stores that are left get the versions that they'd have had by themselves" {
  kept = "a store x 4; b load x 2; b fence; b atomic x 2 3; a store x 2; c load y 0"
  closed = close_first(6, "{kept}; c store x 1; c store x 5; c store y 1; order x 1 2 5 3 4")
  expect closed == Closed { events: events_of("{kept}; order x 2 3 4"), early: [] }
}

test "a load of a later store's value is early, and is older than the same stores as it was" {
  later = "c store x 1; c store x 3; c store x 5; order x 1 2 3 4 5"
  closed = close_first(
    6,
    "a store x 2; a store x 4; b load x 1; b load x 2; b load x 3; b load x 5; {later}",
  )
  expect closed.events.map(event => event.version) == [1, 2, 0, 1, 1, 2]
  expect closed.early == [2, 4, 5]
}

test "an early atomic keeps a store that's between its OLD and its NEW, and gains none" {
  (old_value, old_version) = each((1, 0), (3, 1), (5, 1), (7, 1))
  later = "c store x 1; c store x 3; c store x 5; c store x 7; order x 1 2 3 4 5 6 7"
  closed = close_first(3, "a atomic x {old_value} 4; b store x 2; b store x 6; {later}")
  expect closed.events[0].old_version == old_version and closed.events[0].version == 2
  expect closed.early == [0]
}
