// The search's small language: what the player can type into the book, and whom it finds.
import ./gossip { Gossip, Note, notes_about }
import ./resident { Resident }
import ./tower { Tower }

// "partner" and "enemy", each with and without an added "s".
const bond_words: List<Text> =
  Gossip.all.filter_map(gossip => gossip.bond_noun()).flat_map(noun => ["{noun}", "{noun}s"])

// What the player has typed, split into lowercase words.
pub type Query { pub readonly words: List<Text> }

// One thing that a query asks of a resident: to live on a floor, or have a word that begins so.
type Term = floor(Int) | prefix(Text)

pub fn Query.new(typed: Str) -> Query { Query { words: split(typed) } }

// The residents who match every term of the query.
pub fn Query.finds(self, tower: Tower, notes: [Note]) -> List<Resident> {
  claim every one in result { tower.residents.has(one) }

  if @follows_a_bond() { return [] }
  terms = @terms()
  tower.residents.filter(one => {
    indexed = index_words(one, notes)
    terms.all(term => match term {
      :floor(floor) => one.flat.floor == floor
      :prefix(prefix) => indexed.any(word => word.starts_with(prefix))
    })
  })
}

// Whether the query seems to have a link in it, as "the mother of Karim" does.
pub fn Query.has_a_link(self) -> Bool { @words.has("of") or @follows_a_bond() }

// Whether the query goes on past a bond, as "tawla partner Sara" does, with or without "of".
// Following it is the player's job, and matching those words would find Sara herself.
fn Query.follows_a_bond(self) -> Bool {
  any at, word in @words {
    bond_words.has(word) and not @words[at + 1..].all(is_ignored)
  }
}

fn Query.terms(self) -> List<Term> {
  claim if @words is ["floor", number] and number.parse_digits(10) is some(floor) {
    result == [:floor(floor)]
  }

  var terms = List<Term>(), at = 0
  while at < @words.size {
    (term, word_count) = first_term(@words[at..])
    if term is some(asked) { terms.push(asked) }
    at += word_count
  }

  terms
}

// What the first of these words ask for, if anything, and how many of them that takes. The uncle
// says "floor 3" and a card says "flat 3A", so a query may too.
fn first_term(words: [Text]) -> (Term?, Size) {
  match words {
    ["floor", number, ..] if number.parse_digits(10) is some(floor) => (:floor(floor), 2)
    ["flat", next, ..] if next[0].is_digit() => (none, 1)
    [word, ..] if is_ignored(word) => (none, 1)
    else => (:prefix(words[0]), 1)
  }
}

// The words that a resident is found by. Those of a trade or of gossip have an "s" added, so that
// both "pigeon" and "pigeons" begin one.
fn index_words(one: Resident, notes: [Note]) -> List<Text> {
  gossip = notes_about(notes, one.id).map(note => note.gossip.phrase).join(" ")
  plurals = split("{one.trade else ""} {gossip}")
    .filter(word => not is_ignored(word))
    .map(word => "{word}s")
  split("{one.full_name()} {one.flat.number()}") + plurals
}

fn split(text: Str) -> List<Text> { text.words().map(word => word.lower_ascii()) }

// Labels are full of these.
fn is_ignored(word: Str) -> Bool { word is "the" | "of" }
