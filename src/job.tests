import sim
import ./helpers { hold, new_job }
import ./lane { Lane }
import ./memory { Ledger, Memory }

with Memory = Ledger(Size.largest())

test "progress is reported at most four times a second" {
  sim.set_max_delay(0ms)
  var job = new_job(1m, 8), reported_ms = List<Int>()
  for _ in 0..20 {
    _ = tasks.sleep(50ms)
    progress = Progress { stage: :any_pairing, placed: 0, players: 8 }
    job.report_if_due(progress, sent => reported_ms.push(sent.elapsed_ms))
  }

  expect reported_ms == [250, 500, 750, 1000]
}

test "work is done until the deadline, and none after it" {
  sim.set_max_delay(0ms)
  var job = new_job(1s, each(8, 129, 1000, 2000))
  _ = tasks.sleep(999ms)
  expect job.compute(() => 7) == 7
  _ = tasks.sleep(1ms)
  expect job.compute(() => 7) is none
}

test "a long search joins the heavy lane, and waits there no longer than its deadline" {
  sim.set_max_delay(0ms)
  _ = tasks.all(
    () => hold(:heavy, 1m),
    () => {
      _ = tasks.sleep(1s)
      var job = new_job(5s, 129)
      for turn in 0..16 { expect job.compute(() => turn) == turn }
      expect job.deadline.elapsed() == 0s
      expect job.compute(() => 16) is none
      expect job.deadline.elapsed() == 5s
    },
  )
}

test "a small section's inquiry starts in the light lane, and moves on if it's long" {
  (full, first_wait) = each((Lane.light, 0), (Lane.medium, 4), (Lane.heavy, 16))
  sim.set_max_delay(0ms)
  _ = tasks.all(
    () => hold(full, 1m),
    () => {
      _ = tasks.sleep(1s)
      var job = new_job(5s, 128)
      for turn in 0..20 { expect job.compute(() => turn) == turn }
      job.begin_inquiry()
      for turn in 0..first_wait { expect job.compute(() => turn) == turn }
      expect job.compute(() => 0) is none
    },
  )
}
