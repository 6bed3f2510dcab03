// The six days that the uncle is away, and how roundabout each day's labels are.

pub const parcels_per_day = 3

// `links` says how many links each line of a label has. The first line mentions the latest note,
// and with `recalls`, the second mentions an older one.
pub table Day | title: Str  | links: List<Size> | recalls: Bool {
  saturday    | "Saturday"  | [1, 1]            | false
  sunday      | "Sunday"    | [2, 1]            | false
  monday      | "Monday"    | [2, 2]            | true
  tuesday     | "Tuesday"   | [2, 2, 1]         | false
  wednesday   | "Wednesday" | [2, 2, 2]         | true
  thursday    | "Thursday"  | [3, 2, 2]         | true
}

pub const parcel_count = Day.all.size * parcels_per_day

// Parcels are counted from 0.
pub fn day_of(parcel: Size) -> Day { Day.all[parcel / parcels_per_day] }
