expect parse("") == []
expect parse("e v1 &f") == [:set(:echo, 0), :set(:verbose, 1), :load_factory]
expect parse("S0=2S7?S11=") == [:set_register(0, 2), :show_register(7), :set_register(11, 0)]
expect parse("+FCLASS=0;Z") == [:nothing, :reset]
expect parse("+key=abc;+CLAIM=867-5309") == [:sign_in("ABC"), :claim_number("8675309")]
expect parse(each("+CLAIM=8675309;Z", "+CLAIM=12", "+CLAIM")) is none
expect parse("+HUNT=0;+hunt = 09;+HUNT?;Z") == [:set_hunt(0), :set_hunt(9), :show_hunt, :reset]
expect parse("+HUNT{each("", "=", "=10", "=256", "=-1", "=+1", "=?", "?=1", "=1Z", "?Z")}") is none
expect parse("I+lines") == [:show_identity, :show_lines]
expect parse(each("+LINES;I", "+LINESI", "+LINES?", "+LINES=")) is none
expect parse(each("D8675309", "dt 867-5309", "DP*70,W(867) 5309,,")) == [:dial("8675309")]
expect parse("H1H0HDT12") == [:pick_up, :hang_up, :hang_up, :dial(none)]
expect parse(each("D", "DT8675309;", "H2", "AH", "OH", "S12=0", "S37=4")) is none

test "old programs' init strings are accepted" {
  line = each("E1V1X4S7=60S11=55S0=0", "&F&C1&D2&K3\\N3%C1W2S95=47", "&F1&B1&H1&R2&A3&M4M0Q0")
  expect parse(line) is not none
}

test "a line with a mistake is refused" {
  mistake =
    each("E2", "X5", "S0", "S0=256", "S256?", "S3=128", "&", "+FCLASS=1", "E".pad_end(99, '9'))
  expect parse("V1{mistake}") is none
}

test "any line can be parsed, whatever its case" (line: List<u8>) {
  expect parse(line) == parse(line.lower_ascii())
}
