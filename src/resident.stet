// A person in the residents' book, and how two people are related.
import ./floor_plan { Flat }

// A resident's position in the tower's list.
pub type ResidentId = Size

// Stands for a married couple. Either of them, or both, may have died or live elsewhere.
pub type Couple = distinct Int

pub type Age = Int where 0 <= it <= 120

pub type Sex = woman | man

// No tie is stored. Every tie follows from `marriage` and `parents`, so its two ends can't differ.
pub data Resident {
  id: ResidentId,
  name: Text,
  family_name: Text,
  sex: Sex,
  age: Age,
  trade: Text? = none,
  flat: Flat,
  marriage: Couple? = none,
  parents: Couple? = none,
}

// A tie is always family. Two people whom gossip links have a bond.
pub type Tie = spouse | parent | child | sibling

pub table Kin | tie: Tie | sex: Sex {
  wife        | :spouse  | :woman
  husband     | :spouse  | :man
  mother      | :parent  | :woman
  father      | :parent  | :man
  daughter    | :child   | :woman
  son         | :child   | :man
  sister      | :sibling | :woman
  brother     | :sibling | :man
}

pub fn Resident.full_name(self) -> Text { "{@name} {@family_name}" }

// Whether this resident is the other's spouse, parent, child or sibling.
pub fn Resident.has_tie(self, tie: Tie, other: Resident) -> Bool {
  @id != other.id and match tie {
    :spouse => is_same_couple(@marriage, other.marriage)
    :parent => is_same_couple(@marriage, other.parents)
    :child => is_same_couple(@parents, other.marriage)
    :sibling => is_same_couple(@parents, other.parents)
  }
}

// What each family word means, written apart from the table and the code that work it out.
pub spec fn Resident.is_the(self, kin: Kin, other: Resident) -> Bool {
  @id != other.id and match kin {
    :wife => @sex is :woman and @marriage is not none and @marriage == other.marriage
    :husband => @sex is :man and @marriage is not none and @marriage == other.marriage
    :mother => @sex is :woman and @marriage is not none and @marriage == other.parents
    :father => @sex is :man and @marriage is not none and @marriage == other.parents
    :daughter => @sex is :woman and @parents is not none and @parents == other.marriage
    :son => @sex is :man and @parents is not none and @parents == other.marriage
    :sister => @sex is :woman and @parents is not none and @parents == other.parents
    :brother => @sex is :man and @parents is not none and @parents == other.parents
  }
}

// Whether this resident is the other's mother, son and so on.
pub fn Resident.is_kin(self, kin: Kin, other: Resident) -> Bool {
  claim result == @is_the(kin, other)

  @sex == kin.sex and @has_tie(kin.tie, other)
}

fn is_same_couple(a: Couple?, b: Couple?) -> Bool { a is not none and a == b }

pub proof fn ties_agree_from_both_ends(a: Resident, b: Resident) {
  claim (a.is_kin(:mother, b) or a.is_kin(:father, b))
    == (b.is_kin(:daughter, a) or b.is_kin(:son, a))
  claim (a.is_kin(:wife, b) or a.is_kin(:husband, b))
    == (b.is_kin(:wife, a) or b.is_kin(:husband, a))
  claim (a.is_kin(:sister, b) or a.is_kin(:brother, b))
    == (b.is_kin(:sister, a) or b.is_kin(:brother, a))
}

// A parent of yours is a parent of your brothers and sisters too.
pub proof fn siblings_share_parents(parent: Resident, child: Resident, sibling: Resident) {
  require parent.id != sibling.id
  claim if parent.has_tie(:parent, child) and sibling.has_tie(:sibling, child) {
    parent.has_tie(:parent, sibling)
  }
}
