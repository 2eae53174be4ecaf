// The five mornings, in order: how long there is until the shop opens, the tremor and the needles.
import ./hand { Rhythm }
import ./needles { Eye }

pub table Morning | title: Str  | seconds: Size | rhythm: Rhythm        | eyes: [Eye; needles.count] {
  monday          | "Monday"    | 120           | :usual                | needles.monday
  tuesday         | "Tuesday"   | 90            | :upside_down          | needles.tuesday
  wednesday       | "Wednesday" | 75            | :backward             | needles.wednesday
  thursday        | "Thursday"  | 65            | :backward_upside_down | needles.thursday
  friday          | "Friday"    | 55            | :usual                | needles.friday
}

// Returns none after Friday.
pub fn Morning.next(self) -> Morning? { Morning.all.get(Int(self) + 1) }

test "no eye is larger than the one before it" {
  (eyes, index) = (each(Morning.all).eyes, each(1..needles.count))
  expect eyes[index].size() <= eyes[index - 1].size()
}
