// What the building knows and the book doesn't. The player hears one piece with each delivery.
import ./resident { Resident, ResidentId, Sex }
import ./tower { Tower }

pub type Subject =
  | nickname(Sex)  // one person
  | habit          // a few people
  | flat           // a whole household
  | bond           // two people, whom it links as if they were relatives
  | teller         // whoever tells it

// In the order that they're heard. `keyword` goes in the book's margin, `phrase` goes in labels,
// and the % in `story` stands for the people or the flat.
//
// A bond's phrase has to end with its noun and "of". The search takes that noun from here, and
// finds nobody for a query that goes on past it, so it mustn't be a name, a trade or another
// gossip's word.
pub table Gossip | subject: Subject  | keyword: Str | phrase: Str             | story: Str {
  pigeons        | :habit            | "pigeon"     | "the pigeon keeper"     | "% keep pigeons on the roof. Each swears that the others steal them."
  countess       | :nickname(:woman) | "Countess"   | "the Countess"          | "% spent one summer in Vienna, and has been the Countess ever since."
  flood          | :flat             | "flooded"    | "the flooded flat"      | "A bath ran in % for the whole of Eid. It will always be the flooded flat."
  tawla          | :bond             | "tawla"      | "the tawla partner of"  | "% are tawla partners. They play every night, and neither has ever lost."
  zamalek        | :habit            | "Zamalek"    | "the Zamalek fan"       | "In a tower that lives for Ahly, % dare to be Zamalek fans."
  minister       | :nickname(:man)   | "Minister"   | "the Minister"          | "% once got a pothole mended with one phone call. We call him the Minister."
  afreet         | :flat             | "haunted"    | "the haunted flat"      | "% is the haunted flat. An afreet knocks on its pipes, but only at dawn."
  feud           | :bond             | "enemy"      | "the sworn enemy of"    | "% are sworn enemies. It began with a dripping air conditioner."
  cats           | :habit            | "cat"        | "the cat feeder"        | "% all feed the stair cat. Each thinks that it would starve otherwise."
  reuters        | :nickname(:woman) | "Reuters"    | "Reuters"               | "% hears of an engagement before the bride does. We call her Reuters."
  film           | :flat             | "film"       | "the film flat"         | "% is the film flat. Soad Hosny shot a scene there, and the sofa hasn't been moved since."
  oud            | :habit            | "oud"        | "the oud player"        | "% play the oud after midnight. One of them is good."
  pickles        | :bond             | "pickle"     | "the pickle partner of" | "% are partners in a secret pickle business. That's the smell in the garage."
  admiral        | :nickname(:man)   | "Admiral"    | "the Admiral"           | "% owns a third of a felucca, and answers to the Admiral."
  mango          | :flat             | "mango"      | "the mango flat"        | "% is the mango flat. Someone spat a stone into a balcony pot, and now it bears fruit."
  coffee         | :habit            | "coffee"     | "the coffee reader"     | "% read coffee cups. All of them have seen a parcel in your future."
  sphinx         | :nickname(:woman) | "Sphinx"     | "the Sphinx"            | "% has never said a word at a residents' meeting, and always gets her way. She's the Sphinx."
  supper         | :teller           | "supper"     | "the supper bringer"    | "It's % who leaves a covered plate on your uncle's bench each night. He has always known."
}

// The "partner" of "the tawla partner of". Other gossip has none.
pub fn Gossip.bond_noun(self) -> Str? {
  if @subject is not :bond { return none }
  [.., noun, "of"] =
    @phrase.words().list() else panic("a bond's phrase ends with a noun and \"of\"")
  noun
}

// A piece of gossip as the notebook has it, with whom it's about in this tower.
pub data Note { gossip: Gossip, people: List<ResidentId> }

pub spec fn tells_of(notes: [Note], gossip: Gossip) -> Bool {
  any note in notes { note.gossip == gossip }
}

pub spec fn tells_about(notes: [Note], gossip: Gossip, id: ResidentId) -> Bool {
  any note in notes { note.gossip == gossip and note.people.has(id) }
}

pub fn is_heard(notes: [Note], gossip: Gossip) -> Bool {
  claim result == tells_of(notes, gossip)

  notes.any(note => note.gossip == gossip)
}

pub fn is_known_for(notes: [Note], gossip: Gossip, id: ResidentId) -> Bool {
  claim result == tells_about(notes, gossip, id)

  notes.any(note => note.gossip == gossip and note.people.has(id))
}

pub fn notes_about(notes: [Note], id: ResidentId) -> List<Note> {
  notes.filter(note => note.people.has(id))
}

// Labels go by `people`, while the player goes by the story. The story of a flat names just the
// flat, and that of a nickname or a bond is worded for one person or for two.
pub spec fn Note.agrees_with_story(self, tower: Tower) -> Bool {
  residents = tower.residents
  @people.size > 0
    and (every id in @people { id < residents.size })
    and @people.all_distinct(id => id)
    and match @gossip.subject {
      :nickname(sex) => @people.size == 1 and residents[@people[0]].sex == sex
      :habit => @people.size >= 2
      :flat => every id: ResidentId {
        if id < residents.size {
          @people.has(id) == (residents[id].flat == residents[@people[0]].flat)
        }
      }
      :bond => @people.size == 2
      :teller => @people.size == 1
    }
}

pub fn Note.is_well_cast(self, tower: Tower) -> Bool {
  claim result == @agrees_with_story(tower)

  if @people.is_empty() { return false }
  for i, id in @people {
    if id >= tower.residents.size or @people[..i].has(id) { return false }
  }

  first = tower.residents[@people[0]]
  match @gossip.subject {
    :nickname(sex) => @people.size == 1 and first.sex == sex
    :habit => @people.size >= 2
    :flat => tower.residents.all(one => @people.has(one.id) == (one.flat == first.flat))
    :bond => @people.size == 2
    :teller => @people.size == 1
  }
}

pub fn Note.text(self, tower: Tower) -> Text {
  people = @people.map(id => tower.residents[id])
  subject = if @gossip.subject is :flat { people[0].flat.number() } else { name_list(people) }
  @gossip.story.replace("%", subject)
}

fn name_list(people: [Resident]) -> Text {
  var list = ""
  for i, one in people {
    if i > 0 {
      list.add(if i == people.size - 1 { " and " } else { ", " })
    }

    list.add("{one.full_name()} ({one.flat.number()})")
  }

  list
}
