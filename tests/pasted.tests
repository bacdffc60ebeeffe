// Numbers that are pasted from a typeset page, with its minus signs and no-break spaces.

import sigfig { exact, measured, parse }

const minus = "\u{2212}"
const no_break = "\u{a0}"

test "a typeset minus is read as a hyphen, and printed as one" {
  text = "{minus}4.7e{minus}4"
  expect each(measured(text), parse(text)).plain() == "-0.00047"
  expect exact("{minus}5/9") == exact("-5/9") and exact("{minus}ln(2)") == exact("-ln(2)")
  expect parse("{minus}5/9{no_break}(exact){no_break}").plain() == "-5/9 (exact)"
}

test "a no-break space can stand beside a number, and isn't part of its name" {
  figure = measured("{no_break}2.50{no_break}")
  expect figure.significant_digits() == 3 and figure.limited_by() == "2.50"
}

test "a name keeps the characters that it was given" {
  expect measured(" {minus}2.50{no_break}").limited_by() == "{minus}2.50"
  expect measured("2.50", "cell{no_break}A").limited_by() == "cell{no_break}A"
}

test "what isn't a number is still refused, and quoted as it was given" {
  text = each("1 200", "1{no_break}200", "{minus}{minus}1", "{no_break}{minus}x", "\u{2013}1")
  expect measured(text) fails :not_a_number(quoted) and quoted == text
  expect exact(text) fails :not_a_number(quoted) and quoted == text
  expect parse(text) fails :not_a_number(quoted) and quoted == text
}

type Reader = measured | exact | parse

// Says what the text is read as, or why it's refused.
fn Reader.outcome(self, text: Str) -> Text {
  figure = match self {
    :measured => measured(text, "input")
    :exact => exact(text)
    :parse => parse(text, "input")
  } catch problem {
    return if problem == :not_a_number(text) { "refused, and quoted" } else { "{problem}" }
  }

  figure.explain()
}

// Every form of number is here.
const forms: List<Text> = [
  "-2.50e-3",
  " 1200. ",
  "-2.54e-2 (exact) ",
  "-5 / -9e-1",
  "-( -5/9 )^(1/3)",
  "-ln( 2e-1 )",
  " -3/2 * e^(-1) (exact)",
  "-1e-10001",
]

fn expect_same_when_pasted(typed: Str, choices: u64) {
  var pasted = ""
  for at, c in typed.char_list() {
    is_typeset = (choices >> at) & 1 == 1
    pasted += match c {
      '-' if is_typeset => minus
      ' ' if is_typeset => no_break
      else => "{c}"
    }
  }

  for reader in Reader.all { expect reader.outcome(pasted) == reader.outcome(typed) }
}

test "any of a number's hyphens and spaces can be typeset ones" (choices: u64) {
  for form in forms { expect_same_when_pasted(form, choices) }
}

test "a typeset minus or space is read wherever a plain one is, and nowhere else" {
  (form, extra) = (each(forms), each("-", " "))
  for at in 0..=form.size {
    expect_same_when_pasted("{form[..at]}{extra}{form[at..]}", u64(1) << at)
  }
}
