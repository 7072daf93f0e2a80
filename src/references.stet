// References are typed, or pasted from a letter or a remittance, so they're compared by how they
// read.
import sha256
import unicode

// How the funder's reference for a payment or a remittance is stored.
pub fn tidied(reference: Str) -> Text { unicode.nfc(unicode.upper(unicode.trim(reference))) }

// The reading itself can be too long for an index, since one character may read as 18.
pub fn reading_hash(reference: Str) -> [u8; 32] { sha256.sha256(reading_of(reference)) }

// Each case and each remittance stores a hash of this. So if you change it, add a migration that
// sets every case's `reading_hash` to null, and the server will work them out again as it starts.
// Nothing does that for remittances yet.
pub fn reading_of(reference: Str) -> Text {
  visible = unicode.split_where(reference, c => is_invisible(c)).join("")
  letters = unicode.name_key(unicode.upper(unicode.nfkc(visible)))
  unicode.words(unicode.split_where(letters, c => is_dash(c)).join("-")).join(" ")
}

fn is_invisible(c: Char) -> Bool {
  unicode.is_default_ignorable(c) or (unicode.category(c) == :control and not c.is_space())
}

fn is_dash(c: Char) -> Bool { unicode.category(c) == :dash_punctuation or c == '\u{2212}' }
