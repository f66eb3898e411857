// Styled letters and digits, and the plain ones that they show.
import unicode

// Spells ₂ as 2, 𝐊 and Ⓚ as K, and ｶ as カ, and leaves out a circle or a keycap around a letter.
pub fn remove(word: Str) -> Text {
  var plain = ""
  for c in word.chars {
    if unicode.category(c) is :enclosing_mark { continue }
    for part in decomposed(c).chars {
      if plain_forms.get(part) is some(form) { plain.add(form) } else { plain.push_char(part) }
    }
  }

  plain
}

// Unicode calls these symbols, so a name would lose them before `remove` saw them. Each needs a
// plain form from `decomposed` or `plain_forms`, or it would stay in a key as it is, and each
// symbol in `plain_forms` has to be here. styles.tests checks both.
pub table is_letter_in_disguise(c: Char) -> Bool {
  'Ⓐ'..='ⓩ'               => true  // circled letters
  '🄫'..='🄮'               => true  // circled italic C and R, and circled CD and WZ
  '🄰'..='🅩'               => true  // squared letters, and white ones in black circles
  '🅰'..='🆬'               => true  // white letters in black squares, and squared words such as OK
  '\u{2f00}'..='\u{2fd5}' => true  // the Kangxi radicals, each of which shows a Chinese character
  '\u{fdfc}'              => true  // the Arabic word rial
  else                    => false
}

// Gives most styles their plain forms, including those in `is_letter_in_disguise` that
// `plain_forms` leaves out. Other scripts are left alone, since NFKC would take some of their
// everyday letters apart, such as Thai's ำ, and a register wouldn't find them that way.
fn decomposed(c: Char) -> Text {
  if unicode.script(c) is :common | :latin | :greek | :katakana | :arabic | :hebrew | :han {
    unicode.nfkc("{c}")
  } else {
    "{c}"
  }
}

// The styles that NFKC doesn't know. Those that are symbols are in `is_letter_in_disguise` too.
const plain_forms: Map<Char, Text> = Map.of_pairs(
  pairs("ᴀʙᴄᴅᴇꜰɢʜɪᴊᴋʟᴍɴᴏᴘꞯʀꜱᴛᴜᴠᴡʏᴢ", "a b c d e f g h i j k l m n o p q r s t u v w y z")
    + pairs("ꞮƦ", "i r")  // These are the upper case of ɪ and ʀ.
    + pairs("ᴁɶᴃᴆⱻʛ𝼂ᵻ𝼐ᴌ𝼄ꟺᴐᴕᴚꝶᵾᴣ", "æ œ ƀ ð ǝ ɠ ᵷ ɨ ʞ ł ɬ ɯ ɔ ȣ ɹ ꝵ ꞹ ʒ")
    + run_from('🅐', alphabet)
    + run_from('🅰', alphabet)
    + run_from('🆊', "p ic pa sa ab wc dj cl cool free id new ng ok sos up vs 3d 2ndscr 2k 4k 8k")
    + run_from('🆠', "5.1 7.1 22.2 60p 120p d hc hdr hi-res lossless shv uhd vod")
    + run_from('⓫', "11 12 13 14 15 16 17 18 19 20 {one_to_ten} 0")
    + run_from('❶', "{one_to_ten} {one_to_ten} {one_to_ten}")
    + run_from('㉈', "10 20 30 40 50 60 70 80")
    + run_from('🄋', "0 0")
)

const alphabet = "a b c d e f g h i j k l m n o p q r s t u v w x y z"
const one_to_ten = "1 2 3 4 5 6 7 8 9 10"

fn pairs(styled: Str, forms: Str) -> List<(Char, Text)> {
  (chars, words) = (styled.char_list(), forms.words().list())
  List.filled_by(chars.size, at => (chars[at], "{words[at]}"))
}

// Pairs the forms with the characters that follow each other in Unicode, from `first` on.
fn run_from(first: Char, forms: Str) -> List<(Char, Text)> {
  words = forms.words().list()
  List.filled_by(words.size, at => {
    (Char.of(u32(Int(first) + at)) else panic("a run has only characters"), "{words[at]}")
  })
}
