import codec
import sha256
import ./resident { Kin }

fn link_count(parcel: Parcel) -> Int { parcel.label.lines.sum(line => line.links.size) }

test "a week's labels go to different people, and grow more roundabout" {
  week = invent_week(each(1, 2, 3, 4, 5, 0, -1, Int.max_value()))
  expect week.parcels.size == 18 and week.notes.map(note => note.gossip) == Gossip.all
  expect Set.of(week.parcels.map(parcel => parcel.recipient)).size == 18
  expect week.parcels.map(link_count) == [2, 2, 2, 3, 3, 3, 4, 4, 4, 5, 5, 5, 6, 6, 6, 7, 7, 7]

  // The last parcel also looks back to an older note.
  expect Gossip.all.count(gossip => week.parcels[17].label.lines.any(line => line.mentions(gossip)))
    == 2
}

// A player returns to a game by its tower's number, so a change to the search would strand them.
test "a tower's number always gives the same labels" {
  week = invent_week(1)
  expect week.parcels[0].label.lines.map(line => line.wording())
    == ["the daughter of Rania", "above the mechanic"]
  expect week.parcels[17].label.lines.map(line => line.wording()) == [
    "the sister of someone above the oud player",
    "the daughter of someone across the landing from Sara",
    "below the daughter of someone across the landing from the Sphinx",
  ]
}

// Stands for all that a player can see of a week: the book, the labels, their owners and the
// gossip.
fn fingerprint(tower_number: Int) -> Text {
  week = invent_week(tower_number)
  var text = ""
  for one in week.tower.residents {
    text.add("{one.full_name()} {one.age} {one.trade else ""} {one.flat.number()}\n")
    for kin in Kin.all {
      for relative in week.tower.relatives(one.id, kin) {
        text.add("{kin.name} {relative.full_name()}\n")
      }
    }
  }

  for i, parcel in week.parcels {
    for line in parcel.label.lines { text.add("{line.wording()}\n") }
    text.add("{week.tower.residents[parcel.recipient].full_name()}\n")
    text.add("{week.notes[i].text(week.tower)}\n")
  }

  codec.hex(sha256.sha256(text)[..8])
}

// If one of these changes, options that were printed earlier lead to another game.
test fingerprint {
  1    => "a211285bbca3791d"
  2    => "b2c737c11bf99a5c"
  3    => "6370d2be97d63020"
  2027 => "781fd3f18c4c83a2"
  9999 => "8adf2fbdb2e5473b"
  -7   => "2953fcf91a492a48"
}
