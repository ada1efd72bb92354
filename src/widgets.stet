// Small pieces that the screens share.
import extra/tui { Run, Style }
import ./color { Difference, Lab }
import ./formula { InkId }
import ./grams
import ./mix { Ink }
import ./shelf { Obstacle }

pub const bold = Style { bold: true }
pub const dim = Style { dim: true }
pub const good = Style { color: :green }
pub const warning = Style { color: :yellow }
pub const bad = Style { color: :red }

// A patch of a color. Its text has that color too, so that a highlight doesn't change it.
pub fn patch(shade: Lab, columns: Size) -> Run {
  [red, green, blue] = shade.to_srgb()
  paint = tui.Color.rgb(red, green, blue)
  Run { text: " ".repeat(columns), style: Style { color: paint, background: paint } }
}

pub fn difference_text(difference: Difference) -> Text {
  (F64(difference.units) / 10_000.0).to_fixed(1)
}

// The word goes by the number that's shown beside it, so that the two can't be rounded differently.
pub fn closeness(difference: Difference) -> Str {
  shown = Difference.read(difference_text(difference)) else panic("a ΔE is shown as a number")
  if shown < 1 { return "match" }
  if shown < 3 { return "close" }
  if shown < 10 { "near" } else { "far" }
}

pub proof fn same_number_same_word(one: Difference, other: Difference) {
  claim if difference_text(one) == difference_text(other) { closeness(one) == closeness(other) }
}

// Names the first ink that's in the way, and counts the rest. There has to be one.
pub fn obstacles_text(obstacles: [(InkId, Obstacle)], inks: [Ink]) -> Text {
  (ink, obstacle) = obstacles[0]
  first = match obstacle {
    :short_by(weight) => "{grams.show(weight)} short of {inks[ink].name}"
    :too_little => "too little {inks[ink].name} to weigh"
  }

  if obstacles.size == 1 { first } else { "{first}, +{obstacles.size - 1} more" }
}
