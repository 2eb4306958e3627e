// Elements of place names, such as "church", and the spellings by which they're found.
import text_search
import unicode

// A name made ready for searching: its words in lower case, with a space on both sides of each.
// `plain` has no accents, and the nearest plain letters for the likes of æ and ø.
pub type SearchKey { with_accents: Text, plain: Text }

// `pattern` has a space at each end that has to be the end of a word, so kil- is " kil".
// `plain_pattern` is only there if the spelling has no accents, but a letter such as æ.
pub type Spelling { pub readonly written: Text, pattern: Text, plain_pattern: Text? }

pub data Element { label: Text, spellings: List<Spelling> }

pub type ListError =
  | empty
  | bad_line(line: Int)
  | bad_spelling(line: Int, written: Text)
  | repeated(line: Int, label: Text)

pub fn ListError.message(self) -> Text {
  match self {
    :empty => "there are no elements"
    :bad_line(line) =>
      "line {line}: expected an element and its spellings, as in church: kil-, -kirk"
    :bad_spelling(line, written) =>
      "line {line}: \"{written}\" isn't a spelling, such as cill, kil- or -kirk"
    :repeated(line, label) => "line {line}: {label} is already listed"
  }
}

fn is_in_word(char: Char) -> Bool {
  not char.is_space() and not unicode.is_punctuation_or_symbol(char)
}

// A soft hyphen or a joiner is invisible, so it mustn't keep a spelling from matching.
fn without_invisibles(text: Str) -> Text {
  var visible = ""
  for char in text.chars {
    if not unicode.is_default_ignorable(char) { visible.push_char(char) }
  }

  visible
}

// Turkish pairs ı with I and i with İ, so in order to ignore case, all four are one letter.
pub fn lower_case(text: Str) -> Text {
  unicode.name_key(without_invisibles(text)).replace("i\u{307}", "i").replace("ı", "i")
}

pub fn lower_case_words(text: Str) -> Text {
  unicode
    .split_where(lower_case(text), char => not is_in_word(char))
    .filter(word => not word.is_empty())
    .join(" ")
}

// Drops the marks that folding does, but keeps the letters. So ǣ is æ, and й is still й.
fn without_accents(text: Str) -> Text {
  var bare = ""
  for char in text.chars {
    if char.utf8_size() == 1 {
      bare.push_char(char)
      continue
    }

    plain = text_search.fold("{char}")
    if plain.is_empty() { continue }
    base = unicode.nfd("{char}").char_list()[0]
    bare.push_char(if text_search.fold("{base}") == plain { base } else { char })
  }

  bare
}

pub fn SearchKey.new(name: Str) -> SearchKey {
  with_accents = " {lower_case_words(name)} "
  SearchKey { with_accents, plain: text_search.fold(with_accents) }
}

pub fn SearchKey.has_words(self) -> Bool { not @with_accents.trim().is_empty() }

// A hyphen in the middle of a spelling has to join two words, as in st.-jean.
fn has_loose_hyphen(middle: Str) -> Bool {
  unicode.words(middle).any(
    word => word.contains("-") and word.split('-').any(part => lower_case_words(part).is_empty())
  )
}

// Refuses other punctuation and loose hyphens, since kil*, kil;cill, kil- cill or kil - would
// quietly find the wrong names.
fn Spelling.parse(written: Str) -> Spelling? {
  for char in written.chars {
    if not (is_in_word(char) or char.is_space() or char is '-' | '.' | '\'' | '’') { return none }
  }

  untrimmed = without_invisibles(written)
  visible = unicode.trim(untrimmed)
  words = lower_case_words(visible)
  middle = visible.trim_prefix("-").trim_suffix("-")
  if words.is_empty() or has_loose_hyphen(middle) or unicode.trim(middle) != middle { return none }

  // A word only goes on where its hyphen is right beside a letter, so st.- is the whole word st.
  chars = middle.char_list()
  start = if visible.starts_with("-") and is_in_word(chars[0]) { "" } else { " " }
  end = if visible.ends_with("-") and is_in_word(chars[chars.size - 1]) { "" } else { " " }
  pattern = "{start}{words}{end}"
  plain = text_search.fold(pattern)
  has_other_letters = plain != pattern and without_accents(pattern) == pattern
  Spelling { written, pattern, plain_pattern: if has_other_letters { plain } else { none } }
}

// The pattern keeps its accents, so dun finds Dún, but the Swedish -ö doesn't find every final o.
fn Spelling.is_in(self, name: SearchKey) -> Bool {
  if name.plain.contains(@pattern) or name.with_accents.contains(@pattern) { return true }

  // sæbol finds Sæból, but not Saebol. Dropping accents is slow, so most names are ruled out first.
  plain = @plain_pattern else return false
  name.plain.contains(plain) and without_accents(name.with_accents).contains(@pattern)
}

pub fn Element.is_in(self, name: SearchKey) -> Bool {
  @spellings.any(spelling => spelling.is_in(name))
}

fn parse_element(text: Str, line: Int) -> Element {
  (label, some(list)) = text.cut(':') else fail ListError.bad_line(line)
  if label.is_blank() or list.is_blank() { fail ListError.bad_line(line) }

  var spellings = List<Spelling>()
  for part in list.split(',') {
    written = unicode.trim(part)
    spellings.push(Spelling.parse(written) else fail ListError.bad_spelling(line, written))
  }

  Element { label: unicode.trim(label), spellings }
}

// Reads lines such as "church: kil-, cill, -kirk". A # starts a comment.
pub fn parse(text: Str) -> List<Element> {
  var elements = List<Element>(), labels = Set<Text>()
  for index, line in text.trim_prefix("\u{feff}").lines() {
    (content, _) = line.cut('#')
    if content.is_blank() { continue }
    element = parse_element(content, index + 1)
    if not labels.add(unicode.name_key(element.label)) {
      fail ListError.repeated(index + 1, element.label)
    }

    elements.push(element)
  }

  if elements.is_empty() { fail ListError.empty }
  elements
}
