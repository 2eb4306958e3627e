// hexnames SURVEY ELEMENTS [--out FILE]
import cli
import io
import system
import ./atlas
import ./elements
import ./hexagons { Width }
import ./page
import ./sizing { Evidence }
import ./survey { Place }
import ./survey_file
import ./warnings
import ./wording

type Heading = Text
  where not survey_file.is_for_names_or_coordinates(it), "can't be a column of names or coordinates"

fn is_same_column(one: Heading?, other: Heading?) -> Bool {
  (some(first), some(second)) = (one, other) else return false
  elements.lower_case(first) == elements.lower_case(second)
}

// Maps where elements such as "church" are unusually common in place names, as an SVG picture.
data Options {
  survey: cli.File,  // a CSV file with name, and latitude and longitude or easting and northing
  elements: cli.File,  // a line for each element, such as "church: kil-, cill, -kirk"
  out: cli.File?,  // save the picture here, and don't print it
  title: Text = "Elements in place names",  // the heading of the page
  evidence: Evidence = 30,  // how many names a hexagon needs in order not to be sparse
  width: Width?,  // make the hexagons this wide, and don't choose a size
  kind: Heading?,  // compare each name with its own kind, which this column of the survey gives
  also: Heading?,  // search a second form of each name too, which this column of the survey gives
} where not is_same_column(kind, also), "--also and --kind can't be the same column"

Options is cli.Cli {
  survey as "SURVEY",
  elements as "ELEMENTS",
  out as "-o --out FILE",
  title as "--title TEXT",
  evidence as "--evidence NAMES",
  width as "--width METERS",
  kind as "--kind COLUMN",
  also as "--also COLUMN"
}

// The ways that a run can fail. Each one holds the message for the user.
type Failure = bad_input(Text) | unusable_file(Text) | write_failed(Text)

fn read_text(file: cli.File) -> Text {
  io.read_text(file.path()) catch e { fail Failure.unusable_file("{e}") }
}

fn protect_inputs(options: Options) {
  out = options.out else return
  for input in [options.survey, options.elements] {
    is_input = io.is_same_file(out.path(), input.path()) catch e {
      fail Failure.unusable_file("{e}")
    }

    if is_input { fail Failure.unusable_file("--out is one of the inputs") }
  }
}

fn hexagon_width(places: [Place], options: Options) -> Width {
  if options.width is some(width) { return width }
  sizing.choose_width(places.map(place => place.point), options.evidence) else {
    found = wording.counted(places.size, "name")
    fail Failure.bad_input(
      "the survey has {found}, and a hexagon needs {options.evidence}. Lower --evidence, or give a --width"
    )
  }
}

fn warn(messages: [Text]) {
  for message in messages {
    Log.line("hexnames: warning: {system.unquoted_line(message)}")
  }
}

fn run(options: Options) {
  protect_inputs(options)
  wanted = elements.parse(read_text(options.elements)) catch elements.ListError(e) {
    fail Failure.bad_input("{options.elements.text()}: {e.message()}")
  }

  surveyed = survey.parse(
    read_text(options.survey),
    options.kind,
    options.also,
  ) catch survey_file.SurveyError(e) {
    fail Failure.bad_input("{options.survey.text()}: {e.message()}")
  }

  warn(warnings.about_rows(surveyed))
  places = surveyed.places
  width = hexagon_width(places, options)
  atlas = atlas.build(places, wanted, width, options.evidence, surveyed.kinds)
  warn(warnings.about_map(places, atlas))

  picture = page.draw(atlas, options.title, surveyed.second_heading)
  io.save_or_print(options.out?.path(), add => add(picture)) catch e {
    fail Failure.write_failed("couldn't write the picture: {e}")
  }
}

// Prints the message on standard error, with any control characters escaped, and returns the code.
fn report_error(exit_code: u8, message: Str) -> u8 {
  io.report(exit_code, "hexnames: {system.unquoted_line(message)}")
}

fn main() -> u8 {
  options = cli.read<Options>("hexnames") catch e { return cli.report(e) }
  run(options) catch failure {
    return match failure {
      :bad_input(message) => report_error(1, message)
      :unusable_file(message) => report_error(2, message)
      :write_failed(message) => report_error(3, message)
    }
  }

  0
}
