// How figures are written.
import ./rounding { divide_rounded }

// A share never rounds to 0% or 100% unless it's exactly that.
pub fn percent(part: Int, whole: Int) -> Text {
  if part == 0 or whole == 0 { return "0%" }
  match divide_rounded(100 * part, whole) {
    0 => "<1%"
    100 if part < whole => ">99%"
    rounded => "{rounded}%"
  }
}

// From 0 to 100, for the length of a bar.
pub fn share(part: Int, whole: Int) -> F64 {
  if whole == 0 { 0.0 } else { 100.0 * F64(part) / F64(whole) }
}

expect [0, 1, 5, 666, 999, 1000].map(part => percent(part, 1000))
  == ["0%", "<1%", "1%", "67%", ">99%", "100%"]

expect percent(0, 0) == "0%" and share(0, 0) == 0.0 and share(1, 4) == 25.0

pub fn signed(difference: Int) -> Text { sign(difference) + difference.abs().with_commas() }

// How far a figure is above or below the one that it's compared with.
pub fn signed_percent(figure: Int, reference: Int) -> Text {
  if reference == 0 and figure != 0 { return "from zero" }
  "{sign(figure - reference)}{share((figure - reference).abs(), reference).to_fixed(1)}%"
}

fn sign(difference: Int) -> Text {
  if difference > 0 { "+" } else if difference < 0 { "−" } else { "" }
}

expect [1200, -5, 0].map(signed) == ["+1,200", "−5", "0"]
expect signed_percent(150, 200) == "−25.0%" and signed_percent(201, 200) == "+0.5%"
