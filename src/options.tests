import ./senders

test "a bookmark reads back as it was written" (
  parcel: ParcelNumber,
  has_rung: Bool,
  guesses: List<(u8, u8)>,
  doors: List<u8>,
) {
  set_time_limit(120s)
  week = senders.invent_week(1)
  (in_hand, people) = (week.parcels[parcel - 1], week.tower.residents.size)
  stars = guesses.map(((id, line)) => Star {
    resident: id % people,
    line: line % in_hand.address.parts.size,
  })

  bookmark = Bookmark {
    tower: 1,
    parcel,
    tips: 5 * (parcel - 1),
    stars: Set.of(stars),
    has_rung,
    wrong_doors: doors.map(id => Size(id % people)).filter(id => id != in_hand.recipient),
  }

  written = write_bookmark(bookmark, week.tower)
  expect read_bookmark(cli.parse<Options>("parcels", written.words().list()), 1, week) == bookmark
}
