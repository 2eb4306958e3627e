// How wide text may be. SVG doesn't wrap text, and the viewer picks the font, so this allows for a
// wide one. Widths are in hundredths of the font's size.
import unicode
import unicode/wrapping

// Those of DejaVu Serif, or of DejaVu Sans where it stands in, rounded up. A few, such as J, have
// more room, since other serif fonts draw them wider.
const rows: List<(Int, Text)> = [
  (35, " ',.:;ijlıŀłіјլյʻʼ‘’"),
  (40, "-|()[]fſչ"),
  (45, "!ItŧΙІ"),
  (50, "\"/\\rªºշւ"),
  (55, "*?`JszĳεζιЈгьѕէა“”"),
  (60, "cevxyβξρςτвезстухэєջბგევიკმნპჟქყშჩძწჭჰə"),
  (65, "$0123456789_–abdghknopqu\{}«»ðøþđħĸŋγδηθκλνουχЗабдклорцъяђћբեըիծկհձղմնսվրցքօზსხ"),
  (70, "FLPSTYZµÞßĿŁŦΓΖΡΤΥαμπσЅГРТЬинпчџզժճոռցჯ"),
  (75, "ABEVXΑΒΔΕΛΞΣΧφБВЕУХգդუ"),
  (80, "CKRΚψЄАКСЧЪЭмфթტ"),
  (85, "#+<=>DGOQU^~Ð×ØĐĲŊΘΟΦΩωЂДЛОФЯыљֆდორფƏ"),
  (90, "&HNwĦŉΗΝΠΨЋЏИНПЦюњთღ"),
  (95, "æжшщպտփ"),
  (100, "%mœЫախ"),
  (105, "@MWÆΜМ"),
  (120, "ŒЉЊЖШЩЮლ"),
  (175, "ǄǅǱǲѬᙰᙱᙲᙳᙴᙵᙶᚅᚊᚏᚔ⅒ⅧⅷꙬꚘꝎﬗ𐌌"),
]

const listed: Map<Char, Int> =
  Map.of_pairs(rows.flat_map(((room, chars)) => chars.char_list().map(char => (char, room))))

fn char_width(char: Char) -> Int {
  if listed.get(char) is some(room) { return room }

  // An accent seldom widens its letter, but a Greek capital has it at the side.
  base = unicode.nfd("{char}").char_list()[0]
  if listed.get(base) is some(room) {
    return room + if unicode.script(base) is :greek and unicode.is_upper(base) { 45 } else { 10 }
  }

  // A mark takes no room, unless the font lacks it and draws a box.
  if unicode.category(char) is :nonspacing_mark | :format { return 65 }
  if unicode.is_punctuation_or_symbol(char) { 175 } else { 130 }
}

fn width(text: Str) -> Int { unicode.nfc(text).char_list().sum(char => char_width(char)) }

// Each letter keeps its marks, unless there are so many that they're longer than a line.
fn letters(text: Str, max_width: Int) -> List<Text> {
  var found = List<Text>()
  for letter in unicode.graphemes(text) {
    if width(letter) <= max_width {
      found.push(letter)
    } else {
      for char in letter.chars { found.push("{char}") }
    }
  }

  found
}

// Breaks the text at spaces, and a word that's longer than a line between its letters.
pub fn wrap(text: Str, max_width: Int) -> List<Text> {
  var lines = List<Text>()
  for row in wrapping.at_spaces(text, F64(max_width), word => F64(width(word))) {
    var line = "", used = 0
    for letter in letters(row, max_width) {
      room = width(letter)
      if used + room > max_width and not line.is_empty() {
        lines.push(replace(edit line, ""))
        used = 0
      }

      line.add(letter)
      used += room
    }

    lines.push(line)
  }

  lines
}

expect wrap("ill ill WWW", 300) == ["ill ill", "WW", "W"]
expect wrap("WÓ\u{304}W", 210) == ["W", "Ó\u{304}", "W"]
expect wrap("ᄀᄀᄀ", 300) == ["ᄀᄀ", "ᄀ"]
