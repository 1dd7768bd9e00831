import sim
import ./helpers { hold }
import ./lane { Lane }

test "progress is reported at most four times a second" {
  sim.set_max_delay(0ms)
  var clock = Timer(Clock.monotonic(), 1m, 8), reported_ms = List<Int>()
  for _ in 0..20 {
    _ = tasks.sleep(50ms)
    if clock.take_report_turn() { reported_ms.push(clock.elapsed().ms()) }
  }

  expect reported_ms == [250, 500, 750, 1000]
}

test "work is done until the deadline, and none after it" {
  sim.set_max_delay(0ms)
  var clock = Timer(Clock.monotonic(), 1s, each(8, 129, 1000, 2000))
  _ = tasks.sleep(999ms)
  expect clock.compute(() => 7) == 7
  _ = tasks.sleep(1ms)
  expect clock.compute(() => 7) is none
}

test "a long search joins the heavy lane, and waits there no longer than its deadline" {
  sim.set_max_delay(0ms)
  _ = tasks.all(
    () => hold(:heavy, 1m),
    () => {
      _ = tasks.sleep(1s)
      var clock = Timer(Clock.monotonic(), 5s, 129)
      for turn in 0..16 { expect clock.compute(() => turn) == turn }
      expect clock.elapsed() == 0s
      expect clock.compute(() => 16) is none
      expect clock.elapsed() == 5s
    },
  )
}

test "a small section's inquiry starts in the light lane, and moves on if it's long" {
  (full, first_wait) = each((Lane.light, 0), (Lane.medium, 4), (Lane.heavy, 16))
  sim.set_max_delay(0ms)
  _ = tasks.all(
    () => hold(full, 1m),
    () => {
      _ = tasks.sleep(1s)
      var clock = Timer(Clock.monotonic(), 5s, 128)
      for turn in 0..20 { expect clock.compute(() => turn) == turn }
      clock.begin_inquiry()
      for turn in 0..first_wait { expect clock.compute(() => turn) == turn }
      expect clock.compute(() => 0) is none
    },
  )
}
