import ./helpers { ending_at, hours }

test "a busy branch's cap is twice its median day, with its idle days counted" {
  var daily = no_changes
  for day in 0..20 { daily[day] = u32(day + 1) }
  expect steadied(daily).max() == 14
}

test "a sum of shares is held to what the days bear out" {
  var daily = no_changes
  for day in 0..20 { daily[day] = 3 }
  expect [0.5, 33.5, 900.0].map(changes => borne_out(changes, daily)) == [20.0, 33.5, 61.0]
  for day in 9..20 { daily[day] = 0 }
  expect [0.5, 900.0].map(changes => borne_out(changes, daily)) == [0.5, 10.0]
}

test "the paces meet at 4 and at 14 days" {
  paces = [0, 4, 5, 13, 14, 28].map(days => {
    var daily = no_changes
    add_changes(edit daily, hours(0, days, 24), ending_at(0))
    pace(daily)
  })

  expect paces == [:quiet, :quiet, :occasional, :occasional, :busy, :busy]
}
