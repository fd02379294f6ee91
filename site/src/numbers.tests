import ./helpers { budget, numbers_in }

fn pairs_in(text: Str) -> List<(Text, Int)> {
  numbers_in(text).values.map(value => (value.name, Int(value.amount)))
}

fn refusal_of(text: Str) -> Refusal? {
  if reading_of(text) is :refused(refusal) { refusal } else { none }
}

fn warning_for(text: Str) -> Text? {
  :accepted(_, warning) = reading_of(text) else panic("it's refused")
  warning
}

fn amount_of(typed: Str) -> Thousandths { parse_number(typed).amount }

fn good_lines(count: Int) -> Text {
  List.filled_by(count, at => "Item {at}: {at + 1}").join("\n")
}

test "the budget is read exactly, in the order typed" {
  expect pairs_in(budget) == [
    ("Rent", 1_200_000),
    ("Food", 432_000),
    ("Wages", 1_152_000),
    ("Travel", 408_500),
    ("Stamps", 3000),
    ("Fines", 0),
  ]
}

test "a line is divided by its last tab or colon, and spaces and blank lines are ignored" {
  expect pairs_in("10:30: 12.5%\n\n11:00\t100%") == [("10:30", 12_500), ("11:00", 100_000)]
  expect pairs_in(" \t\r\n  Fish  cakes  :  1 \r\n\u{a0}Tea:\u{a0}\t\u{a0}2\u{a0}\r\n\u{a0}")
    == [("Fish  cakes", 1000), ("Tea:", 2000)]
}

test amount_of {
  "0"                     => 0
  "0.001"                 => 1
  "999,999,999,999.999"   => 999_999_999_999_999
  "999999999999.999"      => 999_999_999_999_999
  "£12,345.6"             => 12_345_600
  "€ 7.25"                => 7250
  "12 %"                  => 12_000
  ".5"                    => 500
  "5."                    => 5000
  "000000000000000000007" => 7000
}

test "each bad line is refused with its own reason, and blank lines are counted" {
  (line, flaw) = each(
    ("Food 3", Flaw.no_divider),
    (": 3", Flaw.no_name),
    ("\t3", Flaw.no_name),
    ("Food\t2026\t3", Flaw.tab_in_name),
    ("\tFood: 3", Flaw.tab_in_name),
    ("Twenty-five letters, this: 3", Flaw.long_name),
    ("Rent: 3", Flaw.repeated_name),
    (" Rent \t3", Flaw.repeated_name),
    ("Food:", Flaw.no_number),
    ("Food: $", Flaw.no_number),
    ("Food: 3\t", Flaw.no_number),
    ("Food: -3", Flaw.negative),
    ("Food: $−3", Flaw.negative),
    ("Food: 0.1234", Flaw.too_many_decimals),
    ("Food: 0.1230", Flaw.too_many_decimals),
    ("Food: 1,000,000,000,000", Flaw.too_large),
    ("Food: 99999999999999999999999", Flaw.too_large),
  )

  expect refusal_of("Rent: 5\n\n{line}\nAlso bad") == Refusal.bad_line(3, flaw)
}

test "a comma that doesn't group thousands is never passed over" {
  number = each("1,20", "1,2000", "1234,567", ",123", "123,", "1,,234", "0,125", "1,23,456")
  expect parse_number(number) fails Flaw.stray_comma
}

test "nothing else is taken for a number" {
  number = each(".", ",", "+3", "1e3", "1 200", "1.2.3", "1.200,5", "$$3", "3%%", "3$", "%3", "٣")
  expect parse_number(number) fails Flaw.not_a_number
}

test "a point is only doubted after one to three digits that don't start with 0, and before three" {
  for number in ["1.200", "12.345", "999.999", "100.000"] {
    for typed in [number, "€{number}", "$ {number}", "{number} %", "\u{a0}£{number}\r"] {
      expect warning_for("A: 5\n\n \t\n1.000:00\t{typed}\nC: 3.142")
        == "Line 4: {number} is read as a decimal. For thousands, write {number.replace(".", ",")}."
    }
  }

  for number in [
    "1,200", "1200", "1.", "1.2", "1.20", ".125", "0.125", "01.200", "1200.500", "1,200.500",
  ] {
    expect warning_for("1.200: {number}\nB: 5") is none
  }
}

test "a name's characters are counted and compared as they're seen" {
  letter = each("W", "é", "e\u{301}", "🇫🇷", "👩‍👩‍👧")
  expect refusal_of("A: 1\n{letter.repeat(24)}: 2") is none
  expect refusal_of("A: 1\n{letter.repeat(25)}: 2") == Refusal.bad_line(2, :long_name)
  expect refusal_of("Café: 1\nCafe\u{301}: 2") == Refusal.bad_line(2, :repeated_name)
  expect refusal_of("rent: 1\nRent: 2") is none
}

test "a name's code points are counted as typed, and not as they're normalized" {
  expect refusal_of("A: 1\nx{"\u{344}".repeat(399)}: 2") is none
  expect refusal_of("A: 1\ne{"\u{301}".repeat(400)}: 2") == Refusal.bad_line(2, :long_name)
}

// The ways in which one character can grow without end: its start, and a piece that can be
// repeated. Normalizing makes some of these longer, and some shorter.
table Pile       | start: Str | piece: Str {
  accents        | "e"        | "\u{301}"
  double_accents | "x"        | "\u{344}"
  vowel_signs    | "क"        | "\u{93f}"
  selectors      | "a"        | "\u{fe0f}"
  joined_emoji   | "👩"       | "\u{200d}👩"
  flag_tags      | "🏴"       | "\u{e0067}"
  hangul_vowels  | "\u{ac00}" | "\u{1161}"
}

type CharacterCount = Int where 1 <= it <= 24
type PieceCount = Int where 0 <= it <= 800

test "however a name's characters are piled up, it's taken just if it has at most 400 code points" (
  pile: Pile,
  characters: CharacterCount,
  pieces: PieceCount,
) {
  name = "{pile.start}{pile.piece.repeat(pieces / characters)}".repeat(characters)
  expect unicode.grapheme_count(name) == characters
  expected: Refusal? = if name.char_count() > 400 { :bad_line(2, :long_name) } else { none }
  expect refusal_of("A: 1\n  {name}  : 2") == expected
}

test "it takes 2 to 8 values, of which one is above zero" {
  for count in 0..=1 { expect refusal_of(good_lines(count)) == Refusal.too_few }
  for count in 2..=8 { expect numbers_in(good_lines(count)).values.size == count }
  expect refusal_of(good_lines(9)) == Refusal.too_many(9)
  expect refusal_of("A: 0\nB: 0.000") == Refusal.all_zero
  expect refusal_of("A: 0\nB: 0.001") is none
}

test "a bad line is reported ahead of anything else that's wrong" {
  expect refusal_of("Oops") == Refusal.bad_line(1, :no_divider)
  expect refusal_of("{good_lines(11)}\nItem 9: 1") == Refusal.bad_line(12, :repeated_name)
  expect refusal_of("A: 0\nB: 0\nOops") == Refusal.bad_line(3, :no_divider)
}

type Unit = no_unit | dollars | pounds | euros | percent
data Typed { amount: Thousandths, unit: Unit, has_commas: Bool, has_tab: Bool, is_padded: Bool }

test "any number reads back exactly, however it's written" (lines: [Typed; 7]) {
  var text = "First: 1", expected: List<(Text, Int)> = [("First", 1000)]
  for at, typed in lines {
    (whole, decimals) = (typed.amount / 1000, ".{(typed.amount % 1000).zero_pad(3)}")
    full = if typed.has_commas { "{whole.with_commas()}{decimals}" } else { "{whole}{decimals}" }
    figures = if typed.is_padded { full } else { full.without_trailing_zeros() }
    number = match typed.unit {
      :no_unit => figures
      :dollars => "${figures}"
      :pounds => "£{figures}"
      :euros => "€{figures}"
      :percent => "{figures}%"
    }

    (gap, divider) =
      (if typed.is_padded { "  " } else { "" }, if typed.has_tab { "\t" } else { ":" })
    text.add("\n{gap}\n{gap}{at}:00{gap}{divider}{gap}{number}{gap}")
    expected.push(("{at}:00", typed.amount))
  }

  expect pairs_in(text) == expected
}

test "any text is read or refused, and a refusal names a line that's there" (text: Text) {
  if refusal_of("A: 1\nB: {text}") is some(:bad_line(line, _)) {
    expect 2 <= line <= 2 + text.count("\n")
  }
}
