// The residents' book: which people are on each of its pages.
import ./floor_plan { Flat }
import ./resident { Kin, Resident, ResidentId }
import ./tower { Tower }

pub type Page = search(Text) | household(Flat) | relatives(ResidentId)

// A line on a page. On a page of relatives, `role` says which relative this is.
pub data Entry { resident: Resident, role: Text = "" }

pub fn entries(tower: Tower, page: Page) -> List<Entry> {
  match page {
    :search(query) => search(tower, query).map(resident => Entry { resident })
    :household(flat) => tower.household(flat).map(resident => Entry { resident })
    :relatives(id) => relatives(tower, id)
  }
}

fn relatives(tower: Tower, id: ResidentId) -> List<Entry> {
  Kin.all.flat_map(kin => tower.relatives(id, kin)
    .map(resident => Entry { resident, role: kin.name }))
}

// The residents who have a word that begins with each word of the query, by first name. "The" is
// ignored, since addresses are full of it.
fn search(tower: Tower, query: Str) -> List<Resident> {
  typed = query.lower_ascii()
  prefixes = typed.words().filter(word => word != "the")
  tower.residents
    .filter(one => {
      text = searchable_text(one).lower_ascii()
      prefixes.all(prefix => text.words().any(word => word.starts_with(prefix)))
    })
    .sorted_by(one => (one.name[..], one.family_name[..]))
}

fn searchable_text(one: Resident) -> Text {
  "{one.full_name()} {one.trade else ""} {one.flat.number()}"
}
