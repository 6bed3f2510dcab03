// Lists the lines that a sender might write, with whom each fits.
import ./floor_plan { Direction }
import ./gossip { Gossip, Note }
import ./label { Landmark, Line, Link }
import ./names
import ./resident { Kin, ResidentId, Tie }
import ./tower { Tower }
import ./week { most_fits, several }

pub data Clue { line: Line, fits: List<ResidentId> }

// The clues with this many links that need only the book.
pub fn from_book(tower: Tower, link_count: Size) -> List<Clue> {
  lines = book_landmarks().map(landmark => Line { links: [], landmark })
  lengthen(tower, [], lines, link_count)
}

// The clues with this many links that mention this note.
pub fn from_note(tower: Tower, note: Note, link_count: Size) -> List<Clue> {
  lines: List<Line> = if note.gossip.subject is :bond {
    book_landmarks().map(landmark => Line { links: [:bond(note.gossip)], landmark })
  } else {
    [Line { links: [], landmark: :known_for(note.gossip) }]
  }

  lengthen(tower, [note], lines, link_count)
}

fn book_landmarks() -> List<Landmark> {
  (names.women + names.men).map(name => Landmark.name(name))
    + names.trades.map(trade => Landmark.trade(trade))
}

// Puts links in front of the lines, in every natural way, until they have `link_count`.
fn lengthen(tower: Tower, notes: [Note], lines: [Line], link_count: Size) -> List<Clue> {
  links = Kin.all.map(kin => Link.kin(kin)) + Direction.all.map(direction => Link.lives(direction))
  var unfinished = lines.map(line => Clue { line, fits: line.matches(tower, notes) })
  var finished = List<Clue>()
  while unfinished.pop() is some(clue) {
    if clue.line.links.size >= link_count {
      if several <= clue.fits.size <= most_fits { finished.push(clue) }
      continue
    }

    for link in links {
      if clue.line.links.first() is some(next) and not is_natural(link, next) { continue }
      fits = link.follow_back(tower, notes, clue.fits)
      if fits.is_empty() { continue }
      unfinished.push(Clue { line: Line { ..clue.line, links: [link] + clue.line.links }, fits })
    }
  }

  finished
}

// Whether a sender would write one link and then the other. Nobody says "above the wife of", which
// is just "above", or doubles back as in "below someone above".
fn is_natural(link: Link, next: Link) -> Bool {
  match (link, next) {
    (:kin(kin), :kin(next_kin)) => reaches_further(kin.tie, next_kin.tie)
    (:lives(_), :kin(next_kin)) => next_kin.tie is not :spouse
    (:lives(_), :lives(_)) => false
    else => true
  }
}

// The other pairs lead back to the same close family, as "the son of the mother of" does.
table reaches_further(tie: Tie, next: Tie) -> Bool {
  :parent  | :parent or :spouse => true
  :child   | :child or :sibling => true
  :sibling | :parent or :spouse => true
  :spouse  | :child or :sibling => true
  _        | _                  => false
}
