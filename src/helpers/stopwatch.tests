// Times what the machines send and are told, from the moment that it's made.
import tasks
import ./terminal { Terminal }

pub type Stopwatch { began: MonotonicTime }

pub fn Stopwatch.new() -> Stopwatch { Stopwatch { began: Clock.monotonic() } }

pub fn Stopwatch.sleep_until(self, time: Duration) {
  _ = tasks.sleep(@began + time - Clock.monotonic())
}

// Sends text at that second.
pub fn Stopwatch.send_at(self, second: Int, machine: Terminal, text: Str) {
  @sleep_until(1s * second)
  machine.send(text)
}

// Returns what each machine is told from now until just after that second, as in "6 RING, 12 RING".
// Each line is due on a whole second, or `early_by` before one, and may be up to a tenth late.
pub fn Stopwatch.until(
  self,
  second: Int,
  machines: [read Terminal],
  early_by: Duration = 0s,
) -> List<Text> {
  var logs = List.filled(machines.size, List<Text>())
  while Clock.monotonic() - @began < 1s * second + 50ms {
    for at, machine in machines {
      for line in machine.receive_after(5ms).lines().filter(line => not line.is_empty()) {
        ms = (Clock.monotonic() - @began + early_by).ms()
        expect ms % 1000 < 100
        logs[at].push("{ms / 1000} {line}")
      }
    }
  }

  logs.map(log => log.join(", "))
}
