// The command line, which is a bookmark in words. Each `read_` function here undoes the `write_`
// function above it.
import cli
import ./book
import ./bookmark { Bookmark, ParcelNumber }
import ./game { best_tip }
import ./resident { Resident, ResidentId }
import ./stars { Star, Stars, is_starred }
import ./tower { Tower }
import ./week { Week }

// Deliver parcels in a Cairo tower, to people described only by their relatives, trades and
// neighbors.
pub data Options {
  tower: Int?,               // play this tower, and not a random one
  parcel: ParcelNumber = 1,  // begin at this parcel, with the notes of those before it
  tips: Size = 0,            // begin with this many pounds
  stars: Text?,              // begin with these stars, such as Nour-Ghali:1,Soheir-Ghali:12
  rang: Bool,                // begin with the uncle already rung about this parcel
  wrong: Text?,              // begin with these wrong doors, such as Sara-Lotfy,Farida-Fahmy
}
  where tower is not none or parcel == 1, "--parcel needs --tower",
    tower is not none or stars is none, "--stars needs --tower",
    tower is not none or not rang, "--rang needs --tower",
    tower is not none or wrong is none, "--wrong needs --tower",
    tips <= best_tip * (parcel - 1), "--tips is more than the earlier parcels could earn"

Options is cli.Cli { stars as "--stars STARS", wrong as "--wrong NAMES" }

pub fn write_bookmark(bookmark: Bookmark, tower: Tower) -> Text {
  var text = "--tower {bookmark.tower} --parcel {bookmark.parcel} --tips {bookmark.tips}"
  if not bookmark.stars.is_empty() { text.add(" --stars {write_stars(bookmark.stars, tower)}") }
  if bookmark.has_rung { text.add(" --rang") }
  if not bookmark.wrong_doors.is_empty() {
    text.add(" --wrong {write_wrong_doors(bookmark.wrong_doors, tower)}")
  }

  text
}

// `week` is that of `tower_number`, which the caller picks if the options have none.
pub fn read_bookmark(options: Options, tower_number: Int, week: Week) -> Bookmark {
  parcel = week.parcels[options.parcel - 1]
  Bookmark {
    tower: tower_number,
    parcel: options.parcel,
    tips: options.tips,
    stars: read_stars(options.stars, week.tower, parcel.label.lines.size),
    has_rung: options.rang,
    wrong_doors: read_wrong_doors(options.wrong, week.tower, parcel.recipient),
  }
}

// Such as Nour-Ghali:1,Soheir-Ghali:12.
fn write_stars(starred: Stars, tower: Tower) -> Text {
  people = book.in_book_order(tower.residents.filter(one => is_starred(starred, one.id)))
  people
    .map(one => {
      lines = starred.keys().filter(star => star.resident == one.id).map(star => star.line + 1)
      "{write_name(one)}:{lines.sorted().map(line => "{line}").join("")}"
    })
    .join(",")
}

// Whoever really fits the label makes no difference.
fn read_stars(given: Str?, tower: Tower, line_count: Size) -> Stars {
  entries = given else return Set()
  var found = Set<Star>()
  for entry in entries.split(',') {
    (name, after_name) = entry.cut(':')
    resident = read_name(name, tower, "--stars")
    digits = after_name else ""
    if digits.is_empty() or not digits.bytes.all(digit => 1 <= Int(digit) - '0' <= line_count) {
      fail invalid("--stars needs lines from 1 to {line_count} for each name, as in {name}:12")
    }

    for digit in digits.bytes { found.add(Star { resident, line: digit - '1' }) }
  }

  found
}

// Such as Sara-Lotfy,Farida-Fahmy.
fn write_wrong_doors(doors: [ResidentId], tower: Tower) -> Text {
  doors.map(id => write_name(tower.residents[id])).join(",")
}

// This fails unless each of them would turn the parcel down.
fn read_wrong_doors(given: Str?, tower: Tower, owner: ResidentId) -> List<ResidentId> {
  names = given else return []
  names.split(',').map(name => {
    id = read_name(name, tower, "--wrong")
    if id == owner { fail invalid("--wrong can't name the parcel's owner") }
    id
  })
}

// Such as Sara-Lotfy, which a shell takes as one word.
fn write_name(one: Resident) -> Text { "{one.name}-{one.family_name}" }

// A refusal begins with `option`, the one that gave the name.
fn read_name(name: Str, tower: Tower, option: LogLine) -> ResidentId {
  tower.residents.find_where(one => write_name(one).equals_no_case_ascii(name))
    else fail invalid("{option} takes residents as First-Last, and {name} isn't one")
}

fn invalid(message: LogLine) -> cli.Error { cli.invalid("parcels", message) }
