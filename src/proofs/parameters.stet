// Lemmas for the proofs of parameters.stet.
part of parameters

proof fn nothing_added(text: [u8]) {
  claim only_adds(text, text)

  if text.size > 0 { nothing_added(text[..text.size - 1]) }
}

proof fn appending_only_adds(original: [u8], text: [u8], added: [u8]) {
  require only_adds(original, text)
  claim only_adds(original, text + added)

  if added.size > 0 { appending_only_adds(original, text, added[..added.size - 1]) }
}

proof fn inserting_only_adds(original: [u8], text: [u8], at: Int, added: [u8]) {
  require only_adds(original, text), 0 <= at <= text.size
  claim only_adds(original, text[..at] + added + text[at..])
  decreases text.size

  if at == text.size {
    appending_only_adds(original, text, added)
  } else if original.size > 0 {
    rest = text[..text.size - 1]
    if only_adds(original, rest) {
      inserting_only_adds(original, rest, at, added)
    } else {
      inserting_only_adds(original[..original.size - 1], rest, at, added)
    }
  }
}
