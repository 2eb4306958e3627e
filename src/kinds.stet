// The kinds of name in a survey, such as townland and field.
import unicode
import ./elements

// `column` is the heading that they were read from. `labels` has one for each kind that has a
// place, in the order of their words, with the blank kind last.
pub data Kinds { column: Text, labels: List<Text> }

// Numbers the kinds as they're met. For each kind's words, it keeps the form that's first by code
// point, so that the order of the rows can't choose it.
pub type Register { forms: Map<Text, Text> }

pub fn Register.new() -> Register { Register { forms: Map() } }

// Returns the kind's number.
pub fn Register.add(edit self, written: Str) -> Size {
  form = unicode.trim(written)
  number = @forms.position_or_insert(elements.lower_case_words(form), form)
  edit shown = @forms.value_at(number)
  if form < shown { shown = form }
  number
}

pub fn Register.is_before(self, one: Size, other: Size) -> Bool {
  words = @forms.key_at(one)
  other_words = @forms.key_at(other)
  (words.is_empty(), words[..]) < (other_words.is_empty(), other_words[..])
}

pub fn Register.label(self, number: Size) -> Text {
  if @forms.key_at(number).is_empty() { "(blank)" } else { @forms.value_at(number) }
}
