test "a guess is a whole number from 0 to 100" {
  for typed in ["42", " 42 ", "42%", "42 % ", "042"] { expect parse_guess(typed) == 42 }
  expect parse_guess("0") == 0 and parse_guess("100") == 100
  for typed in ["", "%", "101", "-1", "4.5", "half", "4 2"] { expect parse_guess(typed) is none }
}
