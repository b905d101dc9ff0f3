// The Python literals that an event can carry, and how Python compares them.

// The reader only passes on numbers that an F64 holds exactly.
pub type Value = text(Text) | number(F64) | flag(Bool) | null

pub type Comparison = equal | same | less | at_most | inside | starts_with | ends_with

pub type TextMethod = lower | upper | strip

// A value in a form that can be a key.
pub type Identity = text(Text) | bits(u64) | flag(Bool) | null

pub fn Value.identity(self) -> Identity {
  match self {
    :text(text) => :text(text)
    :number(number) => :bits(number.bits())
    :flag(flag) => :flag(flag)
    :null => :null
  }
}

// Different values never have the same text.
pub Value is Shown {
  fn text(self) -> Text {
    match self {
      :text(text) => "\"{text}\""
      :number(number) => "{number}"
      :flag(flag) => if flag { "True" } else { "False" }
      :null => "None"
    }
  }
}

const exact_limit = 9_007_199_254_740_992.0  // 2^53

// Reads a value from the command line. Whatever isn't another kind of value is text. A number
// that's too large to hold exactly, such as a 64-bit id, isn't known.
pub fn parse(word: Str) -> Value? {
  for quote in ["\"", "'"] {
    if word.strip_prefix(quote)?.strip_suffix(quote) is some(text) { return :text(text) }
  }

  match word {
    "True" | "true" => :flag(true)
    "False" | "false" => :flag(false)
    "None" | "null" => :null
    else => match word.to_float() {
      some(number) => if number.abs() < exact_limit { :number(number) } else { none }
      none => :text(word)
    }
  }
}

// A whole number that an F64 holds exactly, as it does those on either side.
pub type Whole = Int where -(1 << 53) < it < 1 << 53

pub fn Value.whole_number(self) -> Whole? {
  :number(number) = self else return none
  if number == number.floor() { Whole.of(try number.to_int()) } else { none }
}

// Returns what it gives in an f-string, which is only known for a text or a whole number.
pub fn Value.in_f_string(self) -> Text? {
  if self is :text(text) { text } else { "{try @whole_number()}" }
}

pub fn Value.is_truthy(self) -> Bool {
  match self {
    :text(text) => not text.is_empty()
    :number(number) => number != 0.0
    :flag(flag) => flag
    :null => false
  }
}

// In Python, True and False are also the numbers 1 and 0.
fn Value.as_number(self) -> F64? {
  match self {
    :number(number) => number
    :flag(flag) => if flag { 1.0 } else { 0.0 }
    :text(_) | :null => none
  }
}

// Returns none where Python has no settled answer: `1 < "a"` raises, and `"a" is "a"` varies.
pub fn compare(left: Value, comparison: Comparison, right: Value) -> Bool? {
  if comparison is :same {
    return if left != right { false } else if left is :flag(_) | :null { true } else { none }
  }

  if left is :text(a) and right is :text(b) { return compare_texts(a, comparison, b) }
  if left.as_number() is some(a) and right.as_number() is some(b) {
    return compare_numbers(a, comparison, b)
  }

  if comparison is :equal { left is :null and right is :null } else { none }
}

fn compare_texts(left: Str, comparison: Comparison, right: Str) -> Bool? {
  match comparison {
    :equal => left == right
    :less => left < right
    :at_most => left <= right
    :inside => right.contains(left)
    :starts_with => left.starts_with(right)
    :ends_with => left.ends_with(right)
    :same => none
  }
}

fn compare_numbers(left: F64, comparison: Comparison, right: F64) -> Bool? {
  match comparison {
    :equal => left == right
    :less => left < right
    :at_most => left <= right
    :same | :inside | :starts_with | :ends_with => none
  }
}

// Python's strip() also takes off the vertical tab and the four separators.
const python_spaces = ascii_set_where(c => c is 0x09..=0x0d | 0x1c..=0x20)

// Calls each method in turn. Returns none beyond ASCII, where the answer depends on Python's
// tables.
pub fn convert(text: Str, methods: [TextMethod]) -> Text? {
  claim (result is not none) == text.bytes.is_ascii()

  if not text.bytes.is_ascii() { return none }
  var converted: Text = text
  for method in methods {
    converted = match method {
      :lower => converted.lower_ascii()
      :upper => converted.upper_ascii()
      :strip => converted.trim_chars(python_spaces)
    }
  }

  converted
}
