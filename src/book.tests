import ./names
import ./sample { small_tower }

fn found(query: Str) -> Text {
  search(small_tower(), query).map(one => one.full_name()).join(", ")
}

test "each word narrows the book by name, trade or flat" {
  expect search(small_tower(), "").size == 9
  expect found("kar") == "Karim Fahmy, Karim Sabry"
  expect found("KARIM s") == "Karim Sabry"
  expect found("the dentist ") == "Adel Fahmy, Laila Habib"
  expect found("dent 1b") == "Laila Habib"
  expect found("arim") == "" and found("كريم") == ""
}

test "a whole word finds no other word" {
  words = (names.women + names.men + names.families + names.trades).map(word => word.lower_ascii())
  for word in words { expect words.count(other => other.starts_with(word)) == 1 }
}
