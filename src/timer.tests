fn at(seconds: Int) -> Moment { Moment.from_seconds(seconds) }

fn one_hour() -> Timer { Timer(at(0), Allowance { working: 1h, rest: 600s }) }

test "a break moves the deadline by just its length" {
  var timer = one_hour()
  timer.take_break("maya", at(100) + 900ms)
  expect timer.phase(at(200)) == :resting
  timer.resume(at(300) + 1ms)
  expect timer.deadline(at(400)) == at(3_799) + 101ms
  expect timer.phase(at(3_799) + 100ms) == :working
  expect timer.phase(at(3_799) + 101ms) == :out_of_time
}

test "a break ends when her rest is used up" {
  var timer = one_hour()
  timer.take_break("maya", at(100))
  expect timer.phase(at(699)) == :resting and timer.phase(at(700)) == :working
  expect timer.deadline(at(800)) == at(4_200)
  expect timer.take_break("maya", at(800)) fails error.Error { code: "no_rest_left", .. }
}

test "a failure during a break is left out once, and gives her that rest back" {
  var timer = one_hour()
  timer.take_break("maya", at(100))
  timer.record_failure("rita", at(90), none, at(400))
  expect timer.phase(at(5_000)) == :interrupted
  timer.resume(at(5_000))
  expect timer.time_left(at(5_000)) == 3_510s and timer.rest_left(at(5_000)) == 600s
}

test "a failure that's recorded after the deadline keeps her time until she resumes" {
  var timer = one_hour()
  expect timer.phase(at(4_000)) == :out_of_time
  timer.record_failure("rita", at(3_000), at(3_120), at(4_000))
  expect timer.phase(at(9_000)) == :interrupted and timer.time_left(at(9_000)) == 120s
  timer.resume(at(9_000))
  expect timer.deadline(at(20_000)) == at(9_120)
}

test "a failure can't be before she began, in the future, backward or after she has finished" {
  var timer = one_hour()
  for (from, until) in [(-1, 10), (50, 101), (101, 102), (20, 10)] {
    expect timer.record_failure("rita", at(from), at(until), at(100)) fails error.Error {
      status: 400,
      ..,
    }
  }

  timer.hand_in(at(100))
  expect timer.record_failure("rita", at(10), at(20), at(100)) fails error.Error {
    code: "finished",
    ..,
  }
}

test "setting the machine's clock back costs her nothing, and doesn't undo a finish" {
  var timer = one_hour()
  timer.take_break("maya", at(100))
  expect timer.time_left(at(-500)) == 1h and timer.time_left(at(50)) == 3_550s
  timer.hand_in(at(200))
  expect timer.phase(at(50)) == :finished
}

// ## A model that lives through the sitting one second at a time

type Few = Int where 0 <= it <= 12

type Event =
  | pass(Few)
  | rest
  | resume
  | breaks_down(ago: Few)
  | is_mended
  | was_broken(ago: Few, length: Few)

// What she had in one second of the sitting.
type Second = work | rest | nothing

type Model { past: List<Second> = [], is_away: Bool = false, is_held: Bool = false }

const working_seconds = 20
const rest_seconds = 8

fn Model.time_left(self) -> Int { working_seconds - @past.count(second => second is :work) }

fn Model.rest_left(self) -> Int { rest_seconds - @past.count(second => second is :rest) }

fn Model.phase(self) -> Phase {
  if @time_left() == 0 { return :out_of_time }
  if @is_held { :interrupted } else if @is_away { :resting } else { :working }
}

fn Model.pass_a_second(edit self) {
  second: Second = match @phase() {
    :working => :work
    :resting => :rest
    else => :nothing
  }

  @past.push(second)
  if @rest_left() == 0 { @is_away = false }
}

fn Model.lose(edit self, from: Int, until: Int) {
  if @time_left() == 0 { @is_held = true }
  for i in from..until { @past[i] = :nothing }
}

fn play(edit model: Model, edit timer: Timer, event: Event) {
  now = model.past.size
  match event {
    :pass(seconds) => for _ in 0..seconds { model.pass_a_second() }
    :rest => if model.phase() is :working and model.rest_left() > 0 {
      model.is_away = true
      timer.take_break("maya", at(now))
    } else {
      expect timer.take_break("maya", at(now)) fails error.Error { status: 409, .. }
    }
    :resume => if model.phase() is :resting | :interrupted {
      model = Model { past: model.past }
      timer.resume(at(now))
    } else {
      expect timer.resume(at(now)) fails error.Error { status: 409, .. }
    }
    :breaks_down(ago) => {
      from = max(now - ago, 0)
      model.lose(from, now)
      model.is_held = true
      timer.record_failure("rita", at(from), none, at(now))
    }
    :is_mended => if model.phase() is :interrupted {
      model.is_held = false
      timer.end_failure(at(now))
    } else {
      expect timer.end_failure(at(now)) fails error.Error { status: 409, .. }
    }
    :was_broken(ago, length) => {
      from = max(now - ago, 0)
      until = min(from + length, now)
      model.lose(from, until)
      timer.record_failure("rita", at(from), at(until), at(now))
    }
  }
}

test "whatever happens, she gets exactly her working time" (events: List<Event>) {
  var model = Model {}
  var timer = Timer(at(0), Allowance { working: working_seconds * 1s, rest: rest_seconds * 1s })
  for event in events + [:resume, :pass(12), :pass(12)] {
    play(edit model, edit timer, event)
    now = at(model.past.size)
    expect timer.phase(now) == model.phase()
    expect timer.time_left(now) == model.time_left() * 1s
    expect timer.rest_left(now) == model.rest_left() * 1s
  }

  last_worked = model.past.find_last_where(second => second is :work) else panic("she has worked")
  expect model.time_left() == 0
  expect timer.deadline(at(model.past.size)) == at(last_worked + 1)
}
