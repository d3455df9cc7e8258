// Compares words however an agency has written them.
import text_search

// Drops case, accents and punctuation, so that "Trip ID" and "trip_id" are one name.
pub fn simplify(text: Str) -> Text {
  var simple = ""
  folded = text_search.fold(text)
  for char in folded.chars {
    if char is 'a'..='z' | '0'..='9' { simple.push_char(char) }
  }

  simple
}

expect ["Trip ID", "trip_id", "% Férié"].map(text => simplify(text))
  == ["tripid", "tripid", "ferie"]
