// Reads the player's own numbers, which she types with a name and a number on each line.
import unicode

pub const min_values = 2
pub const max_values = 8

const max_name_size = 24

// One character can have any number of accents, and a browser is very slow to draw thousands.
const max_name_code_points = 400

const max_decimals = 3
const trillion = 1_000_000_000_000

// A number just as it was typed, with no rounding.
pub type Thousandths = Int where 0 <= it < 1000 * trillion

pub data Value { name: Text, amount: Thousandths }

// Values that can be charted, in the order typed.
pub type Numbers { pub readonly values: List<Value> }
  // These are the rule's own figures, so that a slip in the constants above can't pass.
  claim 2 <= @values.size <= 8
  claim any value in @values { value.amount > 0 }
  claim has_no_repeats(@values)

spec fn has_no_repeats(values: [Value]) -> Bool {
  every later in 0..values.size {
    every earlier in 0..later { values[earlier].name != values[later].name }
  }
}

pub fn Numbers.largest(self) -> Thousandths {
  claim result > 0 and any value in @values { value.amount == result }
  claim every value in @values { value.amount <= result }

  @values.map(value => value.amount).max() else panic("there are no values")
}

pub table Flaw      | reason: Str {
  no_divider        | "Put a colon or a tab between the name and the number."
  no_name           | "The name is missing."
  tab_in_name       | "A name can’t have a tab in it. Paste just two columns."
  long_name         | "A name can have at most 24 characters."
  repeated_name     | "An earlier line has the same name."
  no_number         | "The number is missing after the last colon or tab."
  negative          | "A number can’t be negative."
  not_a_number      | "Write the number in digits, such as 1,200 or 408.5."
  stray_comma       | "Commas can only group thousands, as in 1,200. Use a point for decimals."
  too_many_decimals | "A number can have at most three decimals."
  too_large         | "A number has to be below a trillion."
}

// Lines are counted from 1, and blank ones count too.
pub type Refusal = bad_line(line: Int, flaw: Flaw) | too_few | too_many(count: Int) | all_zero

pub fn Refusal.message(self) -> Text {
  match self {
    :bad_line(line, flaw) => "Line {line}: {flaw.reason}"
    :too_few => "Give at least {min_values} values, each on its own line."
    :too_many(count) => "Give at most {max_values} values. There are {count.with_commas()} here."
    :all_zero => "At least one number has to be above zero."
  }
}

// Text is either charted or refused, and only charts can come with a warning.
pub type Reading = accepted(numbers: Numbers, warning: Text?) | refused(Refusal)

pub fn reading_of(text: Str) -> Reading {
  var values = List<Value>(), names = Set<Text>(), warning: Text? = none
  for at, line in text.lines() {
    invariant has_no_repeats(values) and every earlier in values { names.has(earlier.name) }

    if unicode.trim(line).is_empty() { continue }
    (name, number) = parse_line(line) catch flaw { return :refused(:bad_line(at + 1, flaw)) }
    if names.has(name) { return :refused(:bad_line(at + 1, :repeated_name)) }
    if warning is none and number.could_be_thousands() { warning = point_warning(at + 1, number) }
    names.add(name)
    values.push(Value { name, amount: number.amount })
  }

  if values.size < min_values { return :refused(:too_few) }
  if values.size > max_values { return :refused(:too_many(values.size)) }
  if values.all(value => value.amount == 0) { return :refused(:all_zero) }
  :accepted(Numbers { values }, warning)
}

// A number that has been read, with what was typed before and after its point.
data Number { amount: Thousandths, whole: Str, decimals: Str }

// In much of the world "1.200" is twelve hundred, and the text can't settle which was meant.
fn Number.could_be_thousands(self) -> Bool { is_first_group(@whole) and @decimals.size == 3 }

fn point_warning(line: Int, number: Number) -> Text {
  (whole, decimals) = (number.whole, number.decimals)
  "Line {line}: {whole}.{decimals} is read as a decimal. For thousands, write {whole},{decimals}."
}

fn parse_line(line: Str) -> (Text, Number) {
  (name, number) = name_and_number(line) else fail Flaw.no_divider
  (parse_name(name), parse_number(number))
}

fn name_and_number(line: Str) -> (Str, Str)? {
  divider = try line.bytes.find_last_where(c => c is '\t' | ':')
  (trim_spaces(line[..divider]), trim_spaces(line[divider + 1..]))
}

// Pasted text often has no-break spaces. A tab isn't a space here, since it divides columns.
fn trim_spaces(text: Str) -> Str { unicode.trim_where(text, c => c.is_space() and c != '\t') }

// An accented letter is one character, and the same one, however it's encoded.
fn parse_name(typed: Str) -> Text {
  if typed.is_empty() { fail Flaw.no_name }
  if typed.has('\t') { fail Flaw.tab_in_name }
  if typed.char_count() > max_name_code_points { fail Flaw.long_name }
  if unicode.grapheme_count(typed) > max_name_size { fail Flaw.long_name }
  unicode.nfc(typed)
}

fn parse_number(typed: Str) -> Number {
  figures = without_unit(typed)
  if figures.is_empty() { fail Flaw.no_number }
  if figures.starts_with("-") or figures.starts_with("−") { fail Flaw.negative }

  (whole, after_point) = figures.cut('.')
  decimals = after_point else ""
  digits = whole.replace(",", "") + decimals
  if digits.is_empty() or not digits.bytes.all(c => c.is_digit()) { fail Flaw.not_a_number }
  if whole.has(',') and not groups_thousands(whole) { fail Flaw.stray_comma }
  if decimals.size > max_decimals { fail Flaw.too_many_decimals }

  // These are all digits, so only their size can stop them from being read.
  thousandths = digits + "0".repeat(max_decimals - decimals.size)
  amount = Thousandths.of(thousandths.to_int() else fail Flaw.too_large) else fail Flaw.too_large
  Number { amount, whole, decimals }
}

fn without_unit(typed: Str) -> Str {
  currency = ["$", "£", "€"].first_where(sign => typed.starts_with(sign)) else ""
  trim_spaces(typed.trim_prefix(currency).trim_suffix("%"))
}

fn groups_thousands(whole: Str) -> Bool {
  groups = whole.split(',').list()
  is_first_group(groups[0]) and groups[1..].all(group => group.size == 3)
}

// Whether these digits could be the thousands of a grouped number. Whoever writes "0,125" or
// "0.125" means an eighth, and not 125.
fn is_first_group(digits: Str) -> Bool { 1 <= digits.size <= 3 and not digits.starts_with("0") }
