// A modem's settings, which are its switches, such as E1, and its S-registers.
import server/store
import ./speeds { Offer, Speed }

// Those after `result_level` have nothing to control over TCP. They're accepted and remembered,
// because old programs' init strings are full of them.
pub table Switch | letters: Str | max: u8 | factory: u8 {
  echo           | "E"          | 1       | 1
  quiet          | "Q"          | 1       | 0
  verbose        | "V"          | 1       | 1
  may_fall_back  | "N"          | 1       | 1
  result_level   | "X"          | 4       | 4
  standard       | "B"          | 1       | 1
  loudness       | "L"          | 3       | 2
  speaker        | "M"          | 3       | 1
  progress       | "W"          | 2       | 0
  long_space     | "Y"          | 1       | 0
  arq_codes      | "&A"         | 3       | 0
  port_rate      | "&B"         | 2       | 1
  carrier_detect | "&C"         | 1       | 1
  terminal_ready | "&D"         | 3       | 2
  guard_tone     | "&G"         | 2       | 0
  transmit_flow  | "&H"         | 3       | 0
  receive_flow   | "&I"         | 5       | 0
  flow_control   | "&K"         | 6       | 3
  error_control  | "&M"         | 5       | 0
  link_mode      | "&Q"         | 9       | 0
  clear_to_send  | "&R"         | 2       | 0
  data_set_ready | "&S"         | 2       | 0
  reliable_mode  | "\\N"        | 7       | 0
  compression    | "%C"         | 3       | 0
}

// The registers that have an effect.
pub const rings_to_answer: u8 = 0
pub const ring_count: u8 = 1
pub const escape_key: u8 = 2
pub const enter_key: u8 = 3
pub const line_feed: u8 = 4
pub const backspace_key: u8 = 5
pub const carrier_wait: u8 = 7  // in seconds
pub const guard_time: u8 = 12   // in fiftieths of a second
pub const quiet_limit: u8 = 30  // in tens of seconds
const line_speed: u8 = 37

table factory_value(register: u8) -> u8 {
  2    => '+'
  3    => '\r'
  4    => '\n'
  5    => 8
  6    => 2
  7    => 50
  8    => 2
  9    => 6
  10   => 14
  11   => 95
  12   => 50
  else => 0
}

pub fn register_allows(register: u8, value: u8) -> Bool {
  match register {
    3..=5 => value <= 127
    7 | 12 => value >= 1
    37 => value == 0 or speeds.from_setting(value) is not none
    else => true
  }
}

// This holds only what has been set, and the rest is as it left the factory.
pub type Profile { switches: Map<Text, u8> = Map(), registers: Map<u8, u8> = Map() }

pub Profile is store.Row, Equal

pub fn factory() -> Profile { Profile {} }

pub fn Profile.get(self, switch: Switch) -> u8 { @switches.get(switch.letters) else switch.factory }

pub fn Profile.is_on(self, switch: Switch) -> Bool { @get(switch) != 0 }

pub fn Profile.set(edit self, switch: Switch, value: u8) {
  require value <= switch.max

  @switches[switch.letters] = value
}

pub fn Profile.register(self, register: u8) -> u8 {
  @registers.get(register) else factory_value(register)
}

pub fn Profile.set_register(edit self, register: u8, value: u8) {
  require register_allows(register, value)

  @registers[register] = value
}

// Unlike ==, this doesn't tell a factory value from the same one set by hand. What's written to S1
// isn't a setting, since that always shows the rings so far.
pub fn Profile.has_same_settings(self, other: Profile) -> Bool {
  claim result
    == ((every switch: Switch { @get(switch) == other.get(switch) }) and every register: u8 {
      register == 1 or @register(register) == other.register(register)
    })

  for register in u8(0)..=255 {
    if register != ring_count and @register(register) != other.register(register) { return false }
  }

  Switch.all.all(switch => @get(switch) == other.get(switch))
}

// S37 is the top speed, or 0 for any, and N0 insists on it.
pub fn Profile.offer(self) -> Offer {
  spec top = @register(37)

  claim if top == 0 {
    every speed: Speed { result.allows(speed) }
  }

  claim every fastest: Speed {
    if fastest.setting == top {
      every speed: Speed {
        result.allows(speed)
          == (speed == fastest or (speed.bps < fastest.bps and @is_on(:may_fall_back)))
      }
    }
  }

  fastest = speeds.from_setting(@register(line_speed)) else return Offer {}
  if @is_on(:may_fall_back) { Offer { fastest } } else { Offer { slowest: fastest, fastest } }
}

// The lines that AT&V shows, which fit a screen of 40 columns.
pub fn Profile.describe(self) -> List<Text> {
  switches = Switch.all.map(switch => "{switch.letters}{@get(switch)}")
  var registers = List<Text>()
  for register in u8(0)..=255 {
    if register <= 12 or register == line_speed or @registers.has(register) {
      registers.push("S{register.zero_pad(2)}:{@register(register).zero_pad(3)}")
    }
  }

  switches.chunks(10).map(row => row.join(" ")) + registers.chunks(4).map(row => row.join(" "))
}
