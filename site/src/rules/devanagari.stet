// Which characters of Devanagari are consonants, full vowels and vowel signs.

// The vowel that a consonant has when there's no sign on it.
pub const inherent_vowel = "अ"

// A nukta is the dot in ड़, and is part of its consonant.
const nukta = '\u{093c}'

pub fn is_consonant(character: Char) -> Bool {
  character == nukta or character is 'क'..='ह' | '\u{0958}'..='\u{095f}' | 'ॸ'..='ॿ'
}

pub fn is_full_vowel(character: Char) -> Bool { character is 'ऄ'..='औ' | 'ॠ' | 'ॡ' | 'ॲ'..='ॷ' }

// The halant and the marks for nasals aren't among these.
pub fn is_vowel_sign(character: Char) -> Bool {
  character is '\u{093a}' | '\u{093b}' | '\u{093e}'..='\u{094c}' | '\u{094e}' | '\u{094f}'
    | '\u{0955}'..='\u{0957}' | '\u{0962}' | '\u{0963}'
}
