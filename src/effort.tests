import tasks
import ./samples { FakeTimer }

test "time is up at the limit, and not before" {
  limit = each(2ms, 30s, 48h)
  deadline = Deadline.after(limit)
  _ = tasks.sleep(limit - 1ms)
  expect not deadline.is_up()
  _ = tasks.sleep(1ms)
  expect deadline.is_up()
}

test "a turn ends once its work is done, but a lack of time comes first" with Timer = FakeTimer {} {
  var meter = Meter()
  meter.spend(50_000)
  meter.start_turn(10_000)
  meter.spend(6000)
  expect meter.spend(6000) fails TurnIsOver {}

  meter.start_turn(none)
  meter.spend(1 << 40)

  meter.start_turn(0)
  Timer.checks_left = 0
  expect meter.spend(6000) fails OutOfTime {}
}
