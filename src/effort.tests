import tasks

test "time is up at the limit, and not before" {
  limit = each(2ms, 30s, 48h)
  deadline = Deadline.after(limit)
  _ = tasks.sleep(limit - 1ms)
  expect not deadline.is_up()
  _ = tasks.sleep(1ms)
  expect deadline.is_up()
}
