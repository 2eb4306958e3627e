// The warnings of stray places and sparse hexagons.
import server/scenarios { CommandResult, run_command, write_file }
import ../main { complaint, saved_map, saved_text, with_tool, write_places }
import ../samples { header, village, villages }

// Maps 20 names at one position and Farside at this easting, and returns what the command says.
fn with_farside_at(east: Str) -> CommandResult {
  write_file("survey", header + village(0, 20, 500) + "Farside,{east},500\n")
  run_command("survey elements --width 1000000 --evidence 2 -o map.svg")
}

fn farside_warning(distance: Str) -> CommandResult {
  complaint(
    0,
    "warning: Farside is {distance} from the middle of the survey, which stretches the map. Check its coordinates",
  )
}

type Decimeters = Int where 0 <= it <= 1_000_000

test "a stray place, or too narrow a width, gets a warning and a picture" with scenarios {
  with_tool(() => {
    expect run_command("survey elements -o map.svg") == CommandResult {}
    expect run_command("survey elements -o map.svg --width 100 --evidence 50") == complaint(
      0,
      "warning: over a third of the hexagons have fewer than 50 names. Try a larger --width",
    )
    write_places(villages() + "Typo,502000,0\n")
    expect run_command("survey elements -o map.svg") == complaint(
      0,
      "warning: Typo is 500 km from the middle of the survey, which stretches the map. Check its coordinates",
    )
  })
}

test "a third of the hexagons may be sparse, and any more get a warning" with scenarios {
  with_tool(() => {
    one_of_three = villages() + "Kilbeg,1000,0\n".repeat(29)
    write_places(one_of_three)
    expect run_command("survey elements -o map.svg --width 100") == CommandResult {}
    expect saved_text().contains("109 names in 3 hexagons, 100 m wide (1 with fewer than 30 names)")

    write_places(one_of_three + "Rath,500,0\n".repeat(30) + "Rath,1500,0\n")
    expect run_command("survey elements -o map.svg --width 100") == complaint(
      0,
      "warning: over a third of the hexagons have fewer than 30 names. Try a larger --width",
    )
    expect saved_text().contains("140 names in 5 hexagons, 100 m wide (2 with fewer than 30 names)")
  })
}

test "a place is stray from five times as far out as the rest, in any direction" with scenarios {
  (near, far) = each(("4990,0", "5010,0"), ("0,-4990", "0,-5010"))
  rows = ["-1000,0", "0,0", "1000,0"].map(point => "Rath,{point}\n".repeat(30)).join("")
  with_tool(() => {
    write_places(rows + "Typo,{near}\n")
    expect run_command("survey elements -o map.svg") == CommandResult {}

    write_places(rows + "Typo,{far}\n")
    expect run_command("survey elements -o map.svg --width 100 --evidence 31").stderr.lines() == [
      "hexnames: warning: Typo is 5 km from the middle of the survey, which stretches the map. Check its coordinates",
      "hexnames: warning: over a third of the hexagons have fewer than 31 names. Try a larger --width",
    ]
  })
}

test "a stray place that's near is given in meters" with scenarios {
  with_tool(() => {
    expect with_farside_at("540") == farside_warning("40 m")
    expect saved_map().texts[0] == "0 of 21 names (0%)" and saved_map().outlines.is_empty()
  })
}

test "a stray place's distance is right to a meter, or from 1 km to a tenth of that" (
  drawn: Decimeters,
) with scenarios {
  with_tool(() => {
    for decimeters in [drawn, drawn % 10_000, 4, 5, 9994, 9995, 10_496] {
      said = with_farside_at("{500 + decimeters / 10}.{decimeters % 10}")
      meters = (decimeters + 5) / 10
      if meters == 0 {
        expect said == CommandResult {}
      } else if meters < 1000 {
        expect said == farside_warning("{meters} m")
      } else {
        // A distance that's exactly halfway may go either way.
        nearest = [decimeters + 499, decimeters + 500].map(each => F64(each / 1000) / 10.0)
        expect nearest.any(kilometers => said == farside_warning("{kilometers} km"))
      }
    }
  })
}
