fn at(seconds: Int) -> Moment { Moment.from_seconds(seconds) }

fn stop(from: Int, until: Int?) -> Stop {
  Stop { kind: :failure, from: at(from), until: until.map(end => at(end)), recorded_by: "rita" }
}

test "stops that overlap, in any order, are left out once" {
  stops = [stop(50, 60), stop(10, 30), stop(20, 40), stop(25, 26), stop(10, 30)]
  expect running_time(stops, at(0), at(100)) == 60s
  expect running_time(stops, at(15), at(55)) == 10s
  expect running_time([], at(0), at(100)) == 100s
}

test "a stop with no end lasts, and one that's empty doesn't count" {
  expect running_time([stop(70, none), stop(5, 5)], at(0), at(100)) == 70s
  expect running_time([stop(170, none)], at(0), at(100)) == 100s
}

test "time that runs out as a stop begins doesn't wait for the stop to end" {
  expect ran_out_at([stop(10, 30)], at(0), 10s, at(100)) == at(10)
  expect ran_out_at([stop(10, 30)], at(0), 11s, at(100)) == at(31)
}
