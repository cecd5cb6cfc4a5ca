// Runs the real main on a simulated network, clock and disk.
import sim
import tasks
import server/scenarios
import ../main

pub fn with_server(scene: fn()) {
  scenarios.run(main.main, settings: ["--listen", "127.0.0.1:8090"], scene)
}

// This is for a test that says when each thing happens, so no task is resumed late.
pub fn with_timed_server(scene: fn()) {
  sim.set_max_delay(0ms)
  with_server(scene)
}

// Stops the server for this long, as a heavy load would, and returns at once.
pub fn pause_server(time: Duration) { scenarios.main_host().pause(time) }

// Has this many machines act at once, and gives the server a second. The test is run in many
// orders.
pub fn race(count: Size, act: concurrent fn(Int)) {
  simulate(only: [], () => {
    _ = tasks.map_index(count, i => act(i))
    _ = tasks.sleep(1s)
  })
}
