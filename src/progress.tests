const max_waiting = 10

type Amount = Int where 0 <= it <= max_waiting

test "it never passes input that's still waiting, and a flood can't hold it back" (
  turns: List<(Amount, Amount)>,
) {
  var watermark = Watermark(max_waiting), now = MonotonicTime.distant_past()
  var arrivals = List<MonotonicTime>(), taken = 0
  for (sent, wanted) in turns {
    now += 1ms
    arrivals.grow_by(min(sent, max_waiting - (arrivals.size - taken)), now)
    size = min(wanted, arrivals.size - taken)
    taken += size
    watermark.count(size, now)
    if taken == arrivals.size { watermark.catch_up(now) }

    expect arrivals[taken..].all(arrived => arrived > watermark.until)
    expect arrivals.count(arrived => arrived > watermark.until) <= 5 * max_waiting
  }
}
