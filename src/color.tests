fn lab(text: Str) -> Lab { parse_wanted(text) else panic("{text} isn't a color") }

// From the test data in Sharma, Wu and Dalal's paper.
const published: List<(Text, Text, Difference)> = [
  ("50 2.6772 -79.7751", "50 0 -82.7485", 2.0425),
  ("50 3.1571 -77.2803", "50 0 -82.7485", 2.8615),
  ("50 -1.3802 -84.2814", "50 0 -82.7485", 1.0000),
  ("50 0 0", "50 -1 2", 2.3669),
  ("50 2.49 -0.001", "50 -2.49 0.0009", 7.1792),
  ("50 2.49 -0.001", "50 -2.49 0.0011", 7.2195),
  ("50 -0.001 2.49", "50 0.0009 -2.49", 4.8045),
  ("50 -0.001 2.49", "50 0.0011 -2.49", 4.7461),
  ("50 2.5 0", "50 0 -2.5", 4.3065),
  ("50 2.5 0", "73 25 -18", 27.1492),
  ("50 2.5 0", "61 -5 29", 22.8977),
  ("50 2.5 0", "56 -27 -3", 31.9030),
  ("50 2.5 0", "58 24 15", 19.4535),
  ("60.2574 -34.0099 36.2677", "60.4626 -34.1751 39.4387", 1.2644),
  ("22.7233 20.0904 -46.694", "23.0331 14.973 -42.5619", 2.0373),
  ("90.8027 -2.0831 1.441", "91.1528 -1.6435 0.0447", 1.4441),
  ("2.0776 0.0795 -1.135", "0.9033 -0.0636 -0.5514", 0.9082),
]

test "differences match the published ones, in either order" {
  for (one, other, expected) in published {
    expect difference(lab(one), lab(other)) == expected
    expect difference(lab(other), lab(one)) == expected
  }
}

test "any two colors have a difference, and a color has none from itself" (one: Lab, other: Lab) {
  expect difference(one, other) >= 0 and difference(one, one) == 0
}

test "L*a*b* is kept as it was typed, even if a screen can't show it" {
  typed = each("48.5 -90 -9", " 48.5,-90,-9 ", "48.5, -90, -9")
  expect parse_measured(typed) == Lab { lightness: 48.5, a: -90.0, b: -9.0 }
}

test "L is from 0 to 100, and a and b are from -128 to 127" {
  expect parse_measured("0 -128 -128") == Lab { lightness: 0.0, a: -128.0, b: -128.0 }
  expect parse_measured("100 127 127") == Lab { lightness: 100.0, a: 127.0, b: 127.0 }
  expect parse_measured(each("-0.1 0 0", "0 -128.1 0", "0 0 -128.1")) is none
  expect parse_measured(each("100.1 0 0", "0 127.1 0", "0 0 127.1")) is none
}

test "hex and names are converted to L*a*b* as CSS converts them" {
  expect lab(each("teal", "Teal ", "#008080", "008080")).describe() == "L 48.0 a -30.4 b -9.0"
  expect lab("red").describe() == "L 54.3 a 80.8 b 69.9"
  expect lab("dark blue") == lab("#00008B")
}

test "what isn't clearly a color is refused" {
  expect parse_wanted(each("", "tealish", "transparent", "185", "#185", "#00808080")) is none
  expect parse_wanted(each("48 -30", "48,5 -30", "1 2 3 4", "101 0 0", "0 128 128")) is none
  expect parse_wanted(each("nan 0 0", "50 inf 0", "lab(50 -90 0)")) is none
}

test "a name isn't a measurement" { expect parse_measured("teal") is none }

test "a screen color is previewed as itself" (red: u8, green: u8, blue: u8) {
  expect from_srgb(colors.rgb(red, green, blue)).to_srgb() == [red, green, blue]
}

// A Decimal has just one zero, so the text that it gives back has no sign there.
fn expect_nearest_tenths(shade: Lab) {
  ["L", lightness, "a", a, "b", b] = shade.describe().words().list() else panic("it isn't L*a*b*")
  for (text, reading) in [(lightness, shade.lightness), (a, shade.a), (b, shade.b)] {
    shown = Tenths.read(text) else panic("{text} isn't in tenths")
    expect text == shown.text()
    expect (F64(shown) - reading).abs() < 0.050001
  }
}

type Tenths = Decimal(1)

test "each reading is shown as its nearest tenth, in the one way to write that" (shade: Lab) {
  expect_nearest_tenths(shade)
}

test "so is each reading of a gray, however it's given" {
  for thousandths in 0..200 {
    small = "0.{thousandths.zero_pad(3)}"
    expect_nearest_tenths(lab("{small} -{small} {small}"))
    expect_nearest_tenths(lab("-0 {small} -{small}"))
  }

  for level in 0..256 { expect_nearest_tenths(lab(level.hex(2).repeat(3))) }
}
