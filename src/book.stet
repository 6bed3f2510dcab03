// The residents' book: which people are on each of its pages.
import ./resident { Resident }
import ./tower { Tower }

// The residents who have a word that begins with each word of the query, by first name. "The" is
// ignored, since addresses are full of it.
pub fn search(tower: Tower, query: Str) -> List<Resident> {
  typed = query.lower_ascii()
  prefixes = typed.words().filter(word => word != "the")
  tower.residents
    .filter(one => {
      text = searchable_text(one).lower_ascii()
      prefixes.all(prefix => text.words().any(word => word.starts_with(prefix)))
    })
    .sorted_by(one => (one.name[..], one.family_name[..]))
}

fn searchable_text(one: Resident) -> Text {
  "{one.full_name()} {one.trade else ""} {one.flat.number()}"
}
