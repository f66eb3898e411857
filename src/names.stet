// How names are compared. Case, accents, styles, spaces and punctuation don't tell two names apart,
// so a name's key leaves them out. Some jobs need more than the key: its words for resemblance, its
// symbols for the studio's rules and for telling owners apart, and a second key for searching.
import system
import text_search
import unicode
import ./styles

// Returns the key of each word in a name.
pub fn words(name: Str) -> List<Text> {
  unicode.split_where(name, is_separator).map(word => fold(word)).filter(word => word != "")
}

// Returns the form in which a name is searched for and compared: "Café Noir™" is "cafenoir".
pub fn key(name: Str) -> Text { words(name).join("") }

// Returns a name's key at a register that keeps letters such as œ and ø, as the demo's do. That
// takes each character apart and keeps just the letters and digits, so й is и and ™ is tm. The
// result is only for searching, since different names can share it.
pub fn second_key(name: Str) -> Text {
  // A search that covers the rest of the name finds it whatever its ending adds.
  (start, _) =
    unicode.split_suffix_where(name, c => is_separator(c) or unicode.is_default_ignorable(c))
  Text.from_chars(unicode.fold_full(unicode.nfkd(start)).char_list().filter(is_alphanumeric))
}

fn is_alphanumeric(c: Char) -> Bool {
  unicode.is_letter(c) or unicode.category(c) is :decimal_number | :letter_number | :other_number
}

pub fn without_separators(name: Str) -> Text { unicode.split_where(name, is_separator).join("") }

// A byte that isn't UTF-8, or the � that another program left in its place, stands for a letter
// that we can't know. The key would leave it out, and so be that of a different name.
pub fn is_damaged(name: Str) -> Bool { system.has_escapes(name) or name.contains("\u{fffd}") }

// Returns each symbol and punctuation mark in a name, with how many of the key's letters precede
// it.
pub fn symbols(name: Str) -> List<(Char, Size)> {
  parts = unicode.split_where(name, is_separator)
  var found = List<(Char, Size)>(), letters: Size = 0
  for at, c in name.char_list().filter(is_separator) {
    letters += fold(parts[at]).char_count()
    if is_symbol_char(c) { found.push((c, letters)) }
  }

  found
}

// Returns the symbols in a name that show letters, though its key leaves them out.
pub fn lettered_symbols(name: Str) -> List<Char> {
  name.char_list().filter(c => is_symbol_char(c) and not is_trademark_sign(c) and shows_letters(c))
}

// These show letters, but only say that a name is a trademark. The range holds a raised MC, MD and
// MR, for the French "marque de commerce" and "marque déposée" and the Spanish "marca registrada".
fn is_trademark_sign(c: Char) -> Bool { c is '™' | '℠' | '🅪'..='🅬' }

fn shows_letters(symbol: Char) -> Bool {
  is_half_of_flag = symbol is '🇦'..='🇿'  // A flag is the two letters of its country's code.
  is_chinese = unicode.script(symbol) is :han  // These are mostly radicals, such as ⻄.
  is_half_of_flag or is_chinese or key(unicode.nfkc("{symbol}")) != ""  // NFKC spells out ㈱ and ⒜.
}

pub fn is_symbol(text: Str) -> Bool { text.char_list() is [c] and is_symbol_char(c) }

fn is_symbol_char(c: Char) -> Bool {
  unicode.is_punctuation_or_symbol(c) and not styles.is_letter_in_disguise(c)
}

fn is_separator(c: Char) -> Bool { c.is_space() or c.is_unsafe_to_print() or is_symbol_char(c) }

// Symbols have to be gone before this, since it would spell ™ as "tm". Spelling a character out can
// also bring in new separators, as it does for ½.
fn fold(word: Str) -> Text {
  var folded = ""
  for c in text_search.fold(unicode.name_key(styles.remove(word))).chars {
    if not is_separator(c) and not unicode.is_default_ignorable(c) { folded.push_char(c) }
  }

  folded
}
