// Every length in a plan is a whole number of ticks, so that sums are exact both inside the program
// and as they're printed. A tick is a millimeter in a metric plan, and an eighth of an inch in an
// imperial one.
import json { Json }

pub const inch = 8
pub const foot = 12 * inch

// Nothing in a yard is this many ticks long, and the limit keeps every product within range.
pub const longest = 1_000_000

// `pace` is about a meter, and `hand` about a tenth of that. Dragged things snap to a hand. Round
// marks are a `tape_step` apart.
pub table Units | label: Str        | pace: Int | hand: Int | tape_step: Int {
  metric        | "meters"          | 1000      | 100       | 10
  imperial      | "feet and inches" | 3 * foot  | 3 * inch  | inch / 2
}

pub Units is Json

// A long length is written in meters or feet, and a short one in millimeters or inches.
pub type Scale = long | short

pub fn Units.write(self, ticks: Int, scale: Scale) -> Text {
  sign = if ticks < 0 { "-" } else { "" }
  size = ticks.abs()
  match (self, scale) {
    (:metric, :long) => "{sign}{meters(size)} m"
    (:metric, :short) => "{sign}{size} mm"
    (:imperial, :long) if size % foot == 0 => "{sign}{size / foot}'"
    (:imperial, :long) => "{sign}{size / foot}' {inches(size % foot)}\""
    (:imperial, :short) => "{sign}{inches(size)}\""
  }
}

pub fn Units.long(self, ticks: Int) -> Text { @write(ticks, :long) }
pub fn Units.short(self, ticks: Int) -> Text { @write(ticks, :short) }

fn meters(millimeters: Int) -> Text {
  var decimals = (millimeters % 1000).zero_pad(3)
  while decimals.ends_with("0") { decimals.truncate(decimals.size - 1) }
  if decimals.is_empty() { "{millimeters / 1000}" } else { "{millimeters / 1000}.{decimals}" }
}

const eighths: List<Text> = ["", "⅛", "¼", "⅜", "½", "⅝", "¾", "⅞"]

fn inches(ticks: Int) -> Text {
  if 0 < ticks < inch { eighths[ticks] } else { "{ticks / inch}{eighths[ticks % inch]}" }
}

const unit_names: List<Text> = ["m", "mm", "kg", "lb", "liters", "cu", "ft"]

// Splits text at each space, apart from those inside a measurement, such as 1.8 m or 5' 6".
pub fn unbreakable_parts(text: Str) -> List<Text> {
  var parts = List<Text>()
  for word in text.split(' ') {
    bare = word.strip_suffix(",") else word
    if edit parts.last() is some(last)
        and (unit_names.has(bare) or (last.ends_with("'") and bare.ends_with("\""))) {
      last.add(" {word}")
    } else {
      parts.push(word)
    }
  }

  parts
}

// Reads a length such as "1.8 m", "180cm" or `5' 10 1/2"`, to the nearest tick. A bare number is in
// the unit that `scale` is written in.
pub fn Units.read(self, typed: Str, scale: Scale) -> Int? {
  (try @measure(typed, scale)).to_int(-longest, longest)
}

// Says why `read` turned some text down.
pub fn Units.complaint(self, typed: Str, scale: Scale) -> Text {
  if @measure(typed, scale)?.is_finite() != true {
    examples = if self == :metric { "1.8 m or 150 mm" } else { `5' 6" or 3 1/2"` }
    return "“{typed}” isn't a length. Try something like {examples}."
  }

  is_bare = typed.chars.all(it => it is '0'..='9' | ' ' | '+' | '-' | '−' | '.' | ',' | '/')
  if not is_bare { return "“{typed}” is too long." }
  "“{typed}” was read as {bare_unit(self, scale)}, and is too long."
}

table bare_unit(system: Units, scale: Scale) -> Str {
  :metric   | :long  => "meters"
  :metric   | :short => "millimeters"
  :imperial | :long  => "feet"
  :imperial | :short => "inches"
}

// Returns a whole number of ticks, however large.
fn Units.measure(self, typed: Str, scale: Scale) -> F64? {
  text = typed.trim().lower_ascii().replace("−", "-")
  unsigned = text.strip_prefix("-") else text.strip_prefix("+") else text
  size = try match self {
    :metric => read_metric(unsigned, scale)
    :imperial => read_imperial(unsigned, scale)
  }

  if text.starts_with("-") { -size.round() } else { size.round() }
}

fn read_metric(text: Str, scale: Scale) -> F64? {
  if text.strip_suffix("mm") is some(number) { return read_decimal(number) }
  if text.strip_suffix("cm") is some(number) { return (try read_decimal(number)) * 10.0 }
  if scale == :short and not text.ends_with("m") { return read_decimal(text) }

  // A comma is only taken for a decimal mark in meters, since "1,830 mm" means something else.
  number = text.strip_suffix("m") else text
  (try read_decimal(number.replace(",", "."))) * 1000.0
}

fn read_imperial(typed: Str, scale: Scale) -> F64? {
  text = with_plain_marks(typed)
  (before, after) = text.cut('\'')
  if after is some(rest) {
    extra = if rest.is_blank() { 0.0 } else { try read_mixed(rest.strip_suffix("\"") else rest) }
    return (try read_mixed(before)) * F64(foot) + extra * F64(inch)
  }

  if text.strip_suffix("\"") is some(number) { return (try read_mixed(number)) * F64(inch) }
  (try read_mixed(text)) * F64(if scale == :long { foot } else { inch })
}

// Respells every way of writing feet as ', inches as ", and a fraction with a slash.
fn with_plain_marks(typed: Str) -> Text {
  var text: Text = typed
  for mark in ["feet", "foot", "ft", "′", "’"] { text = text.replace(mark, "'") }
  for mark in ["inches", "inch", "in", "\u{2033}", "”"] { text = text.replace(mark, "\"") }
  for count in 1..inch { text = text.replace(eighths[count], " {count}/8") }
  text
}

// Reads "3", "3.5", "1/2" or "3 1/2".
fn read_mixed(text: Str) -> F64? {
  match text.words().list() {
    [only] => read_decimal(only) else read_fraction(only)
    [whole, fraction] => (try read_decimal(whole)) + (try read_fraction(fraction))
    else => none
  }
}

fn read_fraction(text: Str) -> F64? {
  (top, some(bottom)) = text.cut('/') else return none
  (try read_decimal(top)) / (try read_decimal(bottom))
}

fn read_decimal(text: Str) -> F64? {
  number = text.trim()
  if number.bytes.all(byte => byte.is_digit() or byte == '.') { number.to_float() } else { none }
}
