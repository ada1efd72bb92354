test closeness {
  0      => "match"
  0.9999 => "match"
  1      => "close"
  2.9999 => "close"
  3      => "near"
  9.9999 => "near"
  10     => "far"
  150    => "far"
}

test difference_text {
  0       => "0.0"
  2.0425  => "2.0"
  2.8615  => "2.9"
  100.001 => "100.0"
}

test "the first obstacle is named, and the rest are counted" {
  inks = ["White", "Blue", "Green"].map(name => Ink { name, stock: 0 })
  expect obstacles_text([(1, :short_by(2.5))], inks) == "2.5 g short of Blue"
  expect obstacles_text([(2, :too_little)], inks) == "too little Green to weigh"
  expect obstacles_text([(2, :short_by(1)), (0, :too_little), (1, :too_little)], inks)
    == "1.0 g short of Green, +2 more"
}

test "a patch has its color in front and behind" {
  teal = color.parse_wanted("teal") else panic("that's a color")
  paint = tui.Color.rgb(0, 128, 128)
  expect patch(teal, 4) == Run { text: "    ", style: Style { color: paint, background: paint } }
}
