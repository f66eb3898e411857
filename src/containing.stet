// Lemmas for the report's proofs: what's in a piece of text is in any text that's built from it.

pub proof fn appended(first: [u8], second: [u8], part: [u8]) {
  claim if first.contains(part) or second.contains(part) { (first + second).contains(part) }
}

pub proof fn joined(parts: [[u8]], separator: [u8]) {
  claim every part in parts { parts.join(separator).contains(part) }
}
