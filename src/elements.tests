fn finds(spellings: Str, name: Str) -> Bool { parse("x: {spellings}")[0].is_in(SearchKey(name)) }

test "a hyphen says where the word may go on" {
  names = ["Kil", "Kilmore", "Upper Kilmore", "Ballykil", "Ballykilmore", "Rathmore"]
  expect names.map(name => finds("kil", name)) == [true, false, false, false, false, false]
  expect names.map(name => finds("kil-", name)) == [true, true, true, false, false, false]
  expect names.map(name => finds("-kil", name)) == [true, false, false, true, false, false]
  expect names.map(name => finds("-kil-", name)) == [true, true, true, true, true, false]
}

test "any spelling will do" {
  expect finds("kil-, -kirk", each("Kilmore", "Falkirk", "Kilkirk"))
  expect not finds("kil-, -kirk", "Kirkton")
}

test "punctuation and any kind of space separate words" {
  expect finds("wood", each("Green-Wood", "(Wood)", "Wood's End", "Old\u{a0}Wood", "Old\nWood"))
  expect not finds("woods", "Wood's End")
  expect finds("st. mary's", each("St Mary’s Well", "ST.  MARY'S"))
  expect finds("-wood", "Greenwo\u{ad}od")
}

test "accents only matter where the spelling has them" {
  expect finds("dun", each("Dún Mór", "DUN MOR", "Du\u{301}n"))
  expect finds(each("-ö", "-Ö", "-o\u{308}"), each("Värmdö", "VÄRMDO\u{308}"))
  expect not finds("-ö", "Örebro")
}

test "a list may have comments, blank lines and a byte-order mark" {
  list = parse("\u{feff}# Irish\r\n\r\nholy well: tober- ,tobar # Both are common.\r\nfort: rath-")
  expect list.map(element => element.label) == ["holy well", "fort"]
  expect list[0].spellings.map(spelling => spelling.written) == ["tober-", "tobar"]
}

test "a mistake in a list is refused with its line" {
  expect parse("# Nothing yet\n") fails ListError.empty
  expect parse("\n{each("church", "church:", ": kil-")}") fails ListError.bad_line(2)
  expect parse("fort: dun\nFort: rath") fails ListError.repeated(2, "Fort")
  written = each("", "-", "kil*", "kil; cill")
  expect parse("church: kirk, {written}") fails ListError.bad_spelling(1, written)
}

test "a missing comma, or a hyphen inside quotes, is refused" {
  written = each("kil- cill", "kil- -kirk", "cill -kirk", "'kil-'", "kil-.")
  expect parse("church: temple-, {written}") fails ListError.bad_spelling(1, written)
}

test "a hyphen may join a spelling's words" {
  expect finds(each("st.-jean", "st-je-", "-jean-sur-", "jean-sur mer"), "St-Jean-sur-Mer")
  expect finds("'s-hertogen-", "'s-Hertogenbosch")
}

test "an invisible character doesn't hide a spelling's hyphen" {
  expect finds(each("kil-\u{200b}", "\u{200e}-more", "kil- \u{200e}"), "Kilmore")
}

table Piece | text: Str {
  letter    | "k"
  hyphen    | "-"
  space     | " "
  period    | "."
  quote     | "'"
  invisible | "\u{200e}"
}

// A name is made from the spelling, with more letters wherever a hyphen doesn't join two words.
test "a spelling is refused, or its words go on at every loose hyphen" (pieces: List<Piece>) {
  written = pieces.map(piece => piece.text).join("")
  parts = written.split('-').list()
  var name = ""
  for index, part in parts {
    if index > 0 {
      joins = parts[index - 1].cut_last(' ').1 else parts[index - 1]
      name += if joins.contains("k") and part.cut(' ').0.contains("k") { "-" } else { "more" }
    }

    name += part
  }

  is_found = finds(written, name) catch _ { return }
  expect is_found
}

// Every way to put up to two marks in a row.
fn gaps() -> List<Text> {
  marks: List<Text> = ["", " ", "\u{a0}", ".", "'", "’", "\u{200e}"]
  Set.of(marks.flat_map(first => marks.map(second => first + second))).keys()
}

fn words_of(text: Str) -> Text {
  spaced = text.replace("\u{200e}", "").replace(".", " ").replace("'", " ").replace("’", " ")
  " {unicode.words(spaced).join(" ")} "
}

// A hyphen at an end stands for more letters, or none, right where it's written.
test "a spelling finds just the names that have its words, once its hyphens are filled in" {
  names = ["k", "mk", "km", "mkm", "m k", "k.m", "m'km", "mk’m", "m.k m", "m"]
  starts: List<Text> = gaps().flat_map(gap => [gap, "-{gap}"])
  ends: List<Text> = gaps().flat_map(gap => [gap, "{gap}-"])
  for start in starts {
    for end in ends {
      written = "{start}k{end}"
      visible = written.replace("\u{200e}", "").replace("\u{a0}", " ")
      if visible.contains("- ") or visible.contains(" -") {
        expect parse("x: {written}") fails ListError.bad_spelling(1, unicode.trim(written))
        continue
      }

      element = parse("x: {written}")[0]
      filled = [("", ""), ("m", ""), ("", "m"), ("m", "m")].map(
        ((before, after)) => words_of("{start.replace("-", before)}k{end.replace("-", after)}")
      )
      found = names.filter(name => element.is_in(SearchKey(name)))
      meant = names.filter(name => filled.any(words => words_of(name).contains(words)))
      expect (written, found) == (written, meant)
    }
  }
}

test "case is ignored in Turkish, where the capital of ı is I and that of i is İ" {
  expect finds("ırmak", each("Irmak", "IRMAK"))
  expect finds("iç-", "İçel")
}

// The ö keeps the spelling from being matched without its accents.
test "every letter finds itself in any case" {
  for code in 0..0x2_0000 {
    char = Char.of(u32(code)) else continue
    letter = "{char}"
    if not unicode.is_letter(char) { continue }
    for other in [unicode.upper(letter), unicode.lower(letter), unicode.lower_simple(letter)] {
      if other != letter {
        expect finds("{letter}ö", "{other}ö") and finds("{other}ö", "{letter}ö")
      }
    }
  }
}

// Each is a letter as it's written, without its accents, and as the nearest plain letters.
const letters: List<(Text, Text, Text)> = [
  ("a", "a", "a"),
  ("e", "e", "e"),
  ("ae", "ae", "ae"),
  ("æ", "æ", "ae"),
  ("ǣ", "æ", "ae"),
  ("o", "o", "o"),
  ("ö", "o", "o"),
  ("ø", "ø", "o"),
  ("ǿ", "ø", "o"),
  ("ə", "ə", "e"),
  ("ə\u{301}", "ə", "e"),
  ("и", "и", "и"),
  ("й", "й", "й"),
  ("か", "か", "か"),
  ("が", "が", "が"),
]

test "a spelling is a name as it's written, without its accents or in plain letters, or misses it" {
  words = letters.flat_map(
    first => letters.map(second => (first.0 + second.0, first.1 + second.1, first.2 + second.2))
  )
  keys = words.map(word => SearchKey(unicode.upper(word.0)))
  for (spelling, _, _) in words {
    element = parse("x: {spelling}")[0]
    for index, (name, unaccented, plain) in words {
      is_meant = spelling == name or spelling == unaccented or spelling == plain
      expect (spelling, name, element.is_in(keys[index])) == (spelling, name, is_meant)
    }
  }
}

test "whatever letter a spelling has, it finds a name that only adds accents" {
  var missed = ""
  for code in 0..0x2_0000 {
    char = Char.of(u32(code)) else continue
    letter = "{char}"
    if not unicode.is_letter(char) or unicode.is_default_ignorable(char) { continue }

    // Arabic's tatweel only stretches a word, so it's ignored as an accent is.
    if unicode.nfd(letter) != letter or char == '\u{640}' { continue }
    element = parse("x: {letter}a")[0]
    if not ["{letter}á", "{letter}\u{304}a"].all(name => element.is_in(SearchKey(name))) {
      missed += letter
    }
  }

  expect missed == ""
}
