// Hides the numbers in a text.

// Text in which each # stands for a run of digits.
pub type Mask = Text where it.contains("#"), "needs a # to stand for a number"

// Replaces each match of `mask` with the mask itself.
pub fn apply(mask: Mask, text: [u8]) -> List<u8> {
  var masked = List<u8>(), at = 0
  while at < text.size {
    if match_end(mask, text, at) is some(end) {
      masked.extend(mask)
      at = end
    } else {
      masked.push(text[at])
      at += 1
    }
  }

  masked
}

const digits = ascii_set("0123456789")

fn match_end(mask: Mask, text: [u8], start: Size) -> Size? {
  var at = start
  for index, wanted in mask.bytes {
    byte = try text.get(at)
    if wanted != '#' {
      if byte != wanted { return none }
      at += 1
      continue
    }

    // A number is taken whole, and `####` means the same as `#`.
    if not byte.is_digit() or (index == 0 and at > 0 and text[at - 1].is_digit()) { return none }
    if mask.get(index + 1) != '#' { at = text.skip(at, digits) }
  }

  at
}
