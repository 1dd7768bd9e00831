import sim
import tasks
import ./helpers { hold }

test "a search moves to heavier lanes as it goes on, unless it's small" {
  expect [0, 3, 4, 15, 16].map(turns => for_search(129, turns))
    == [:light, :light, :medium, :medium, :heavy]
  expect [128, 512, 513, 1024, 1025].map(players => for_search(players, 0))
    == [:in_place, :light, :medium, :medium, :heavy]
  expect for_search(128, 1000) == :in_place
}

test "a full lane holds up its own work, and no other lane's" {
  (full, chosen) = (each(Lane.light, :medium, :heavy), each(Lane.all))
  sim.set_max_delay(0ms)
  (_, waited) = tasks.all(
    () => hold(full, 1m),
    () => {
      _ = tasks.sleep(1s)
      started = Clock.monotonic()
      expect chosen.compute(() => 7) == 7
      Clock.monotonic() - started
    },
  )

  expect waited == if chosen == full { 59s } else { 0s }
}
