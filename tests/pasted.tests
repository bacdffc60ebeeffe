// Numbers that are pasted from a typeset page, with its minus signs and no-break spaces.

import sigfig { exact, measured, parse }

const minus = "\u{2212}"
const no_break = "\u{a0}"

test "a typeset minus is read as a hyphen, and printed as one" {
  text = "{minus}4.7e{minus}4"
  expect each(measured(text), parse(text)).plain() == "-0.00047"
  expect exact("{minus}5/9") == exact("-5/9") and exact("{minus}ln(2)") == exact("-ln(2)")
  expect parse("{minus}5/9{no_break}(exact){no_break}").plain() == "-5/9 (exact)"
}

test "a no-break space can stand beside a number, and isn't part of its name" {
  figure = measured("{no_break}2.50{no_break}")
  expect figure.significant_digits() == 3 and figure.limited_by() == "2.50"
}

test "a name keeps the characters that it was given" {
  expect measured(" {minus}2.50{no_break}").limited_by() == "{minus}2.50"
  expect measured("2.50", "cell{no_break}A").limited_by() == "cell{no_break}A"
}

test "what isn't a number is still refused, and quoted as it was given" {
  text = each("1 200", "1{no_break}200", "{minus}{minus}1", "{no_break}{minus}x", "\u{2013}1")
  expect measured(text) fails :not_a_number(quoted) and quoted == text
  expect exact(text) fails :not_a_number(quoted) and quoted == text
  expect parse(text) fails :not_a_number(quoted) and quoted == text
}
