test closeness {
  0      => "match"
  0.9499 => "match"
  0.9501 => "close"
  0.9999 => "close"
  1      => "close"
  2.9499 => "close"
  2.9501 => "near"
  2.9999 => "near"
  3      => "near"
  9.9499 => "near"
  9.9501 => "far"
  9.9999 => "far"
  10     => "far"
  150    => "far"
}

test "the word changes just where the number that's shown reaches a limit" {
  var changes = List<Text>()
  for units in 0..110_000 {
    (before, after) = (Difference.units(units), Difference.units(units + 1))
    if closeness(before) != closeness(after) {
      changes.push("{difference_text(before)} to {difference_text(after)} {closeness(after)}")
    }
  }

  expect changes == ["0.9 to 1.0 close", "2.9 to 3.0 near", "9.9 to 10.0 far"]
}

test difference_text {
  0       => "0.0"
  2.0425  => "2.0"
  2.8615  => "2.9"
  100.001 => "100.0"
}

test "the first obstacle is named, and the rest are counted" {
  inks = ["White", "Blue", "Green"].map(name => Ink { name, stock: 0 })
  expect obstacles_text([(1, :short_by(2.5))], inks) == "2.5 g short of Blue"
  expect obstacles_text([(2, :too_little)], inks) == "too little Green to weigh"
  expect obstacles_text([(2, :short_by(1)), (0, :too_little), (1, :too_little)], inks)
    == "1.0 g short of Green, +2 more"
}

test "a patch has its color in front and behind" {
  teal = color.parse_wanted("teal") else panic("that's a color")
  paint = tui.Color.rgb(0, 128, 128)
  expect patch(teal, 4) == Run { text: "    ", style: Style { color: paint, background: paint } }
}
