// Line speeds, and how two modems agree on one.
must not panic

// `setting` is the value of S37 that asks for the speed, and `code` is its CONNECT result's number.
pub table Speed | bps: Int | setting: u8 | code: Int {
  bell_103      | 300      | 3           | 1
  v22           | 1_200    | 5           | 5
  v22_bis       | 2_400    | 6           | 10
  v32_slow      | 4_800    | 8           | 11
  v32           | 9_600    | 9           | 12
  v32_bis       | 14_400   | 11          | 15
  v32_terbo     | 19_200   | 13          | 16
  v34           | 28_800   | 17          | 64
  v34_plus      | 33_600   | 19          | 84
}

pub fn from_setting(setting: u8) -> Speed? {
  try Speed.all.first_where(speed => speed.setting == setting)
}

// The speeds that a modem allows.
pub data Offer { slowest: Speed = :bell_103, fastest: Speed = :v34_plus }

pub spec fn Offer.allows(self, speed: Speed) -> Bool { @slowest.bps <= speed.bps <= @fastest.bps }

pub fn agree(a: Offer, b: Offer) -> Speed? {
  // It's the fastest speed that both allow, and it's none only if there's no such speed.
  claim if result is some(agreed) { a.allows(agreed) and b.allows(agreed) }
  claim every speed: Speed {
    if a.allows(speed) and b.allows(speed) { result is some(agreed) and speed.bps <= agreed.bps }
  }

  speed = if a.fastest.bps < b.fastest.bps { a.fastest } else { b.fastest }
  if speed.bps >= max(a.slowest.bps, b.slowest.bps) { speed } else { none }
}

// Bytes are delivered in thirty bursts a second, which is one byte each at the slowest speed.
pub const burst_interval = 33_334us

// A byte takes ten bits, with its start and stop bits.
pub fn Speed.burst_size(self) -> Size { @bps / 10 / 30 }
