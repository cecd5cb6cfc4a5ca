// Types a script, in which _ is a second of silence and . is a millisecond less. Returns the data,
// with ! for each escape.
fn play(script: Str, key: u8 = '+') -> Text {
  var now = MonotonicTime.distant_past(), output = List<u8>()
  var escape = Escape(key, ignores_parity: false, 1s, now)
  for byte in script.bytes {
    if byte is not '_' | '.' {
      output.append(escape.hear([byte], now))
      continue
    }

    now += if byte == '_' { 1s } else { 999ms }
    if now < escape.deadline() { continue }
    match escape.pause(now) {
      :escaped => output.push('!')
      :data(bytes) => output.append(bytes)
    }
  }

  output.utf8_lossy()
}

expect play("a_+++_") == "a!"
expect play("_+.+.+_") == "!"
expect play("_+_+++_") == "+!"
expect play("a.+++_") == "a+++"
expect play("_+++.a") == "+++a"
expect play("+++_") == "+++"
expect play("_++++_") == "++++"
expect play("_++_+_") == "+++"
expect play("_+++_***_", key: '*') == "+++!"

type Stroke = plus | letter | silence

test "an escape is a +++ with silence on both sides, and the rest is data" (strokes: List<Stroke>) {
  typed = strokes.map(stroke => match stroke {
    :plus => "+"
    :letter => "a"
    :silence => "_"
  })

  script = "_{typed.join("")}_"
  expect play(script) == script.split('_').map(run => if run == "+++" { "!" } else { run }).join("")
}
