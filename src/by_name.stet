// Numbers that belong to a name, such as scores. Names that differ only in case are the same name.
import ./player_name { NameKey, are_distinct, is_same_name, key_of }
import ./round { Entry }

// A number for each name, under the name's key, so that it outlasts a connection.
pub type ByName = Map<NameKey, Int>

// The points of the seat with this name, or 0 if there's none.
pub spec fn earned(entries: [Entry], points: [Size], name: Str) -> Int {
  seat = entries.find_where(entry => is_same_name(entry.name, name)) else return 0
  points.get(seat) else 0
}

pub fn award_points(edit scores: ByName, entries: [Entry], points: [Size]) {
  proved require are_distinct(entries.map(entry => entry.name))
  claim every name: Text {
    number_for(scores, name) == number_for(old scores, name) + earned(entries, points, name)
  }

  for seat, entry in entries {
    invariant every name: Text {
      number_for(scores, name)
        == number_for(old scores, name) + earned(entries[..seat], points, name)
    }

    if points[seat] > 0 { scores.get_or_insert(key_of(entry.name), 0) += points[seat] }
  }
}

pub spec fn number_for(numbers: ByName, name: Str) -> Int { numbers.get(key_of(name)) else 0 }
