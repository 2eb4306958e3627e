// Rows for the small surveys that tests write by hand. Positions are in meters.

pub const header = "name,easting,northing\n"

// Two villages, 2 km apart. Only the western one has churches. The rows repeat, so they need
// `model.separate_places`.
pub fn villages() -> Text {
  "Kilmore,0,0\n".repeat(30) + "Rathmore,0,0\n".repeat(10) + "Rathbeg,2000,0\n".repeat(40)
}

// Rows for different names at one position, of which the first few are churches. Any kind is in a
// fourth column.
pub fn village(churches: Int, names: Int, east: Int, north: Int = 500, kind: Str = "") -> Text {
  ending = if kind.is_empty() { "\n" } else { ",{kind}\n" }
  List
    .filled_by(
      names,
      index => "{if index < churches { "Kil" } else { "Bal" }}{kind}{index},{east},{north}{ending}",
    )
    .join("")
}

// Villages of so many names each, a kilometer apart from west to east.
pub fn street(churches: [Int], names: Int, west: Int, kind: Str = "") -> Text {
  List
    .filled_by(
      churches.size,
      index => village(churches[index], names, west + 1000 * index, kind: kind),
    )
    .join("")
}

// Rows for places a meter apart, each with a name, or a name and a second form.
pub fn lane(forms: [Text], west: Int) -> Text {
  List.filled_by(forms.size, index => "{forms[index]},{west + index},500\n").join("")
}

// Rows for places a meter apart, with so many of each name, and then Gorts to make up 40.
pub fn district(names: [(Int, Str)], west: Int, filler: Str = "Gort") -> Text {
  var all = names.flat_map(((count, name)) => List<Text>.filled(count, name))
  all.grow_to(40, filler)
  lane(all, west)
}
