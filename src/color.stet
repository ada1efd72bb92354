// Colors as a spectrophotometer reports them, and how different two of them look.
import colors

// A color in CIE L*a*b* under D50 light. a runs from green to red, and b from blue to yellow.
pub data Lab { lightness: F64, a: F64, b: F64 }
  where 0.0 <= lightness <= 100.0 and -128.0 <= a <= 127.0 and -128.0 <= b <= 127.0

// Reads a measurement: L*a*b* as in "48 -30 -9", or six hex digits of sRGB as in "#008080".
pub fn parse_measured(typed: Str) -> Lab? {
  text = typed.trim()
  parse_lab(text) else parse_hex(text)
}

// Reads a color that a customer asks for, which may also be a CSS name such as "teal".
pub fn parse_wanted(typed: Str) -> Lab? { parse_measured(typed) else parse_name(typed) }

fn parse_lab(text: Str) -> Lab? {
  spaced = text.replace(", ", " ")

  // "48,5 -30" has a decimal comma and a missing number, so bare commas can't be mixed with spaces.
  numbers = if spaced.has(' ') { spaced.words().list() } else { spaced.split(',').list() }
  [first, second, third] = numbers else return none
  (lightness, a, b) = (try first.to_float(), try second.to_float(), try third.to_float())
  if not (0.0 <= lightness <= 100.0 and -128.0 <= a <= 127.0 and -128.0 <= b <= 127.0) {
    return none
  }

  Lab { lightness, a, b }
}

// The short forms of hex aren't accepted, since "#185" is more likely to be a Pantone number.
fn parse_hex(text: Str) -> Lab? {
  digits = text.trim_prefix("#")
  if digits.size != 6 { return none }
  from_srgb(try colors.parse("#{digits}"))
}

fn parse_name(text: Str) -> Lab? {
  name = text.trim().replace(" ", "")
  if not name.bytes.all(byte => byte.is_letter()) { return none }
  named = try colors.parse(name)
  if named.alpha() == 255 { from_srgb(named) } else { none }
}

pub fn Lab.describe(self) -> Text {
  "L {reading_text(@lightness)} a {reading_text(@a)} b {reading_text(@b)}"
}

// `round_to` would drop the sign too, but would move some ties, such as 48.15, by a tenth.
fn reading_text(reading: F64) -> Text {
  text = reading.to_fixed(1)
  if text == "-0.0" { "0.0" } else { text }
}

// Each row of these gives one coordinate. XYZ is relative to the D50 white, which is (1, 1, 1).
const srgb_to_xyz = [
  [0.4522116, 0.3994122, 0.1483762],
  [0.2224932, 0.7168870, 0.0606198],
  [0.0168753, 0.1176594, 0.8654653],
]

const xyz_to_srgb = [
  [3.0222337, -1.6173860, -0.4048477],
  [-0.9438482, 1.9162544, 0.0275938],
  [0.0693863, -0.2289768, 1.1595905],
]

fn map_three<T, R: Owned>(values: [T; 3], convert: fn(T) -> R) -> [R; 3] {
  [convert(values[0]), convert(values[1]), convert(values[2])]
}

fn transform(matrix: [[F64; 3]; 3], vector: [F64; 3]) -> [F64; 3] {
  map_three(matrix, row => row[0] * vector[0] + row[1] * vector[1] + row[2] * vector[2])
}

// L*a*b* takes a cube root of the light, except below this value, where it's a straight line.
const knee = 6.0 / 29.0

fn compress(light: F64) -> F64 {
  if light > knee.powi(3) { light.cbrt() } else { light / (3.0 * knee * knee) + 4.0 / 29.0 }
}

fn expand(value: F64) -> F64 {
  if value > knee { value.powi(3) } else { 3.0 * knee * knee * (value - 4.0 / 29.0) }
}

fn from_srgb(color: colors.Color) -> Lab {
  channels = [color.red(), color.green(), color.blue()]
  light = map_three(channels, channel => colors.srgb_to_linear(F64(channel) / 255.0))
  [x, y, z] = map_three(transform(srgb_to_xyz, light), compress)

  // Rounding can leave black or white a hair outside the range.
  Lab { lightness: (116.0 * y - 16.0).clamp(0.0, 100.0), a: 500.0 * (x - y), b: 200.0 * (y - z) }
}

// Returns red, green and blue for a preview. A color that a screen can't show is clipped.
pub fn Lab.to_srgb(self) -> [u8; 3] {
  y = (@lightness + 16.0) / 116.0
  xyz = map_three([y + @a / 500.0, y, y - @b / 200.0], expand)
  map_three(transform(xyz_to_srgb, xyz), light => {
    u8((255.0 * colors.linear_to_srgb(light.clamp(0.0, 1.0))).round().to_int_clamped(0, 255))
  })
}

// How different two colors look, as CIEDE2000 defines it. About 1 is the least that people notice.
pub type Difference = Decimal(4)

// This follows Sharma, Wu and Dalal, "The CIEDE2000 Color-Difference Formula" (2005).
pub fn difference(one: Lab, other: Lab) -> Difference {
  a_scale = 1.5 - 0.5 * vividness((one.a.hypot(one.b) + other.a.hypot(other.b)) / 2.0)
  (chroma_1, hue_1) = chroma_and_hue(one.a * a_scale, one.b)
  (chroma_2, hue_2) = chroma_and_hue(other.a * a_scale, other.b)

  // Hues are compared the short way around the circle. A gray has no hue, but then hue_term is 0
  // and the hues have no effect.
  turn = hue_2 - hue_1
  hue_step = if turn.abs() > 180.0 { turn - 360.0.copysign(turn) } else { turn }
  hue = within_circle(hue_1 + hue_step / 2.0)
  chroma = (chroma_1 + chroma_2) / 2.0
  from_middle = ((one.lightness + other.lightness) / 2.0 - 50.0).powi(2)

  hue_weight = 1.0
    - 0.17 * cos(hue - 30.0)
    + 0.24 * cos(2.0 * hue)
    + 0.32 * cos(3.0 * hue + 6.0)
    - 0.20 * cos(4.0 * hue - 63.0)
  lightness_term =
    (other.lightness - one.lightness) / (1.0 + 0.015 * from_middle / (20.0 + from_middle).sqrt())
  chroma_term = (chroma_2 - chroma_1) / (1.0 + 0.045 * chroma)
  hue_term =
    2.0 * (chroma_1 * chroma_2).sqrt() * sin(hue_step / 2.0) / (1.0 + 0.015 * chroma * hue_weight)
  blue_rotation = -2.0 * vividness(chroma) * sin(60.0 * (-((hue - 275.0) / 25.0).powi(2)).exp())

  squared = lightness_term.powi(2)
    + chroma_term.powi(2)
    + hue_term.powi(2)
    + blue_rotation * chroma_term * hue_term
  Difference.from_float(squared.sqrt(), :half_even) else panic("two colors are finitely far apart")
}

// Rises from 0 for a gray to nearly 1 for a strong color.
fn vividness(chroma: F64) -> F64 { (chroma.powi(7) / (chroma.powi(7) + 25.0.powi(7))).sqrt() }

fn chroma_and_hue(a: F64, b: F64) -> (F64, F64) {
  (a.hypot(b), within_circle(b.atan2(a).to_degrees()))
}

fn within_circle(degrees: F64) -> F64 {
  if degrees < 0.0 { degrees + 360.0 } else if degrees >= 360.0 { degrees - 360.0 } else { degrees }
}

fn sin(degrees: F64) -> F64 { degrees.to_radians().sin() }
fn cos(degrees: F64) -> F64 { degrees.to_radians().cos() }
