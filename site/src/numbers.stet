// Reads the player's own numbers, which she types with a name and a number on each line.
import unicode

const max_name_size = 24

// One character can have any number of accents, and a browser is very slow to draw thousands.
const max_name_code_points = 400

const max_decimals = 3
const trillion = 1_000_000_000_000

// A number just as it was typed, with no rounding.
pub type Thousandths = Int where 0 <= it < 1000 * trillion

pub data Value { name: Text, amount: Thousandths }

// Values that can be charted, in the order typed.
pub type Numbers { pub readonly values: List<Value> }
  claim 2 <= @values.size <= 8
  claim any value in @values { value.amount > 0 }
  claim has_no_repeats(@values)

spec fn has_no_repeats(values: [Value]) -> Bool {
  every later in 0..values.size {
    every earlier in 0..later { values[earlier].name != values[later].name }
  }
}

pub fn Numbers.largest(self) -> Thousandths {
  claim result > 0 and any value in @values { value.amount == result }
  claim every value in @values { value.amount <= result }

  @values.map(value => value.amount).max() else panic("there are no values")
}

// `b` is `a` with every number multiplied by one factor, which needn't be whole.
pub spec fn is_scaled(a: Numbers, b: Numbers, times: Int, over: Int) -> Bool {
  times > 0 and over > 0 and a.values.size == b.values.size and every at, value in a.values {
    b.values[at].name == value.name and b.values[at].amount * over == value.amount * times
  }
}

// Scaling two numbers alike doesn't change how any multiples of them compare.
pub proof fn scale_keeps_order(
  from: (Int, Int),
  to: (Int, Int),
  times: Int,
  over: Int,
  m: Int,
  n: Int,
) {
  require times > 0 and over > 0
  require to.0 * over == from.0 * times and to.1 * over == from.1 * times
  claim (m * from.0 < n * from.1) == (m * to.0 < n * to.1)
  claim (m * from.0 > n * from.1) == (m * to.0 > n * to.1)
}

pub table Flaw      | reason: Str {
  no_divider        | "Put a colon or a tab between the name and the number."
  no_name           | "The name is missing."
  tab_in_name       | "A name can’t have a tab in it. Paste just two columns."
  long_name         | "A name can have at most 24 characters."
  repeated_name     | "An earlier line has the same name."
  no_number         | "The number is missing after the last colon or tab."
  negative          | "A number can’t be negative."
  not_a_number      | "Write the number in digits, such as 1,200 or 408.5."
  stray_comma       | "Commas can only group thousands, as in 1,200. Use a point for decimals."
  too_many_decimals | "A number can have at most three decimals."
  too_large         | "A number has to be below a trillion."
}

// Lines are counted from 1, and blank ones count too.
pub type Refusal = bad_line(line: Int, flaw: Flaw) | too_few | too_many(count: Int) | all_zero

pub fn Refusal.message(self) -> Text {
  match self {
    :bad_line(line, flaw) => "Line {line}: {flaw.reason}"
    :too_few => "Give at least 2 values, each on its own line."
    :too_many(count) => "Give at most 8 values. There are {count.with_commas()} here."
    :all_zero => "At least one number has to be above zero."
  }
}

pub fn parse(text: Str) -> Numbers {
  var values = List<Value>(), names = Set<Text>()
  for at, line in text.lines() {
    invariant has_no_repeats(values) and every earlier in values { names.has(earlier.name) }

    if unicode.trim(line).is_empty() { continue }
    value = parse_line(line) catch flaw { fail Refusal.bad_line(at + 1, flaw) }
    if names.has(value.name) { fail Refusal.bad_line(at + 1, :repeated_name) }
    names.add(value.name)
    values.push(value)
  }

  if values.size < 2 { fail Refusal.too_few }
  if values.size > 8 { fail Refusal.too_many(values.size) }
  if values.all(value => value.amount == 0) { fail Refusal.all_zero }
  Numbers { values }
}

// In much of the world "1.200" is twelve hundred, and the text can't settle which was meant.
pub fn point_warning(text: Str) -> Text? {
  for at, line in text.lines() {
    (_, number) = name_and_number(line) else continue
    figures = without_unit(number)
    if could_be_thousands(figures) {
      return "Line {at + 1}: {figures} is read as a decimal. For thousands, write {figures.replace(".", ",")}."
    }
  }

  none
}

fn could_be_thousands(figures: Str) -> Bool {
  (whole, some(decimals)) = figures.cut('.') else return false
  1 <= whole.size <= 3
    and not whole.starts_with("0")
    and decimals.size == 3
    and (whole + decimals).bytes.all(c => c.is_digit())
}

fn parse_line(line: Str) -> Value {
  (name, number) = name_and_number(line) else fail Flaw.no_divider
  Value { name: parse_name(name), amount: parse_number(number) }
}

fn name_and_number(line: Str) -> (Str, Str)? {
  divider = try line.bytes.find_last_where(c => c is '\t' | ':')
  (trim_spaces(line[..divider]), trim_spaces(line[divider + 1..]))
}

// Pasted text often has no-break spaces. A tab isn't a space here, since it divides columns.
fn trim_spaces(text: Str) -> Str { unicode.trim_where(text, c => c.is_space() and c != '\t') }

// An accented letter is one character, and the same one, however it's encoded.
fn parse_name(typed: Str) -> Text {
  if typed.is_empty() { fail Flaw.no_name }
  if typed.has('\t') { fail Flaw.tab_in_name }
  if typed.char_count() > max_name_code_points { fail Flaw.long_name }
  if unicode.grapheme_count(typed) > max_name_size { fail Flaw.long_name }
  unicode.nfc(typed)
}

fn parse_number(typed: Str) -> Thousandths {
  figures = without_unit(typed)
  if figures.is_empty() { fail Flaw.no_number }
  if figures.starts_with("-") or figures.starts_with("−") { fail Flaw.negative }

  (whole, after_point) = figures.cut('.')
  decimals = after_point else ""
  digits = whole.replace(",", "") + decimals
  if digits.is_empty() or not digits.bytes.all(c => c.is_digit()) { fail Flaw.not_a_number }
  if whole.has(',') and not groups_thousands(whole) { fail Flaw.stray_comma }
  if decimals.size > max_decimals { fail Flaw.too_many_decimals }

  // These are all digits, so only their size can stop them from being read.
  thousandths = digits + "0".repeat(max_decimals - decimals.size)
  Thousandths.of(thousandths.to_int() else fail Flaw.too_large) else fail Flaw.too_large
}

fn without_unit(typed: Str) -> Str {
  currency = ["$", "£", "€"].first_where(sign => typed.starts_with(sign)) else ""
  trim_spaces(typed.trim_prefix(currency).trim_suffix("%"))
}

// Whoever writes "0,125" means an eighth, so that isn't read as 125.
fn groups_thousands(whole: Str) -> Bool {
  groups = whole.split(',').list()
  1 <= groups[0].size <= 3
    and not whole.starts_with("0")
    and groups[1..].all(group => group.size == 3)
}
