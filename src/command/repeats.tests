// Rows that list the same place again.
import random
import server/scenarios { run_command, write_file }
import ../main { complaint, map_survey, saved_map, with_tool }
import ../samples { header, street, village }

// Each list has ways to write one name, in the order of their code points.
const name_forms: List<List<Text>> = [
  ["KIL-MÓR", "Kil  Mo\u{301}r", "Kil Mór", "kil mór.", "«Kil Mór»"],
  ["KIL MOR", "Kil (Mor)"],
  ["Kilmor", "Kil\u{ad}mor", "kilmor"],
  ["Mor Kil"],
  ["Rath's End", "Rath’s End"],
  ["Raths End", "raths end"],
]

// Each list has ways to write one number.
const east_forms: List<List<Text>> = [["0", "-0", "0.0"], ["1", "+1", "1e0"], ["1.000000001"]]
const north_forms: List<List<Text>> = [["2", "2.00"], ["-50", "-5e1"]]

test "one name that's listed three times counts once, and isn't outlined" with scenarios {
  with_tool(() => {
    repeats = "Kilbride,20000,500\nKilbride,20000,500\nKILBRIDE,20000.0,500\n"
    result = map_survey(header + street([0; 13], 30, 14_000) + repeats)
    expect saved_map().texts[0] == "1 of 391 names (0.26%)" and saved_map().outlines.is_empty()
    expect result == complaint(0, "warning: 2 repeated rows were left out")
  })
}

test "a single repeated row gets its warning too" with scenarios {
  with_tool(() => {
    write_file("survey", header + village(1, 30, 0) + "Bal1,0,500\n")
    expect run_command("survey elements -o map.svg")
      == complaint(0, "warning: 1 repeated row was left out")
  })
}

test "case and punctuation don't make another place, but accents, words and positions do"
    with scenarios {
  with_tool(() => {
    same = "Dún Mór,100,200\nDÚN-MÓR,100.0,200\ndún  mór,100,200\n"
    write_file(
      "survey",
      header + same + "Dun Mor,100,200\nDún Mór,101,200\nDún Mór Upper,100,200\n",
    )
    result = run_command("survey elements")
    expect result.exit_code == 1 and result.stdout == ""
    expect result.stderr.lines() == [
      "hexnames: warning: 2 repeated rows were left out",
      "hexnames: the survey has 4 names, and a hexagon needs 30. Lower --evidence, or give a --width",
    ]
  })
}

test "a place counts once, however often and in whatever form or order it's listed" (seed: u32)
    with scenarios {
  headings = each("name,easting,northing\n", "name,longitude,latitude\n")
  var rng = random.new(seed), once = List<Text>(), merged = List<Text>()
  for forms in name_forms {
    for easts in east_forms {
      for norths in north_forms {
        // The churches are mostly in the north, so that there's often a caption to name them.
        is_usual = (norths[0] == "2") == forms[0].lower_ascii().contains("kil")
        if not once.is_empty() and not rng.chance(if is_usual { 0.9 } else { 0.1 }) { continue }
        listed = List.filled_by(1 + rng.below(3), _ => rng.below(forms.size))
        once.push("{forms[listed.sorted()[0]]},{easts[0]},{norths[0]}\n")
        for form in listed {
          (east, north) = (easts[rng.below(easts.size)], norths[rng.below(norths.size)])
          merged.push("{forms[form]},{east},{north}\n")
        }
      }
    }
  }

  rng.shuffle(edit merged)
  width = if headings.contains("easting") { 20 } else { 1_000_000 }
  with_tool(() => {
    write_file("survey", headings + once.join(""))
    plain = run_command("survey elements --width {width} --evidence 2")
    expect plain.stdout.contains(">{once.size.with_noun("name", "names")} in ")
    expect not plain.stderr.contains("repeated")

    write_file("survey", headings + merged.join(""))
    repeated = run_command("survey elements --width {width} --evidence 2")
    expect repeated.stdout == plain.stdout

    left_out = (merged.size - once.size).with_noun("repeated row was", "repeated rows were")
    expect repeated.stderr.contains("warning: {left_out} left out\n") == (merged.size > once.size)
  })
}
