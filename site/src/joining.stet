// A fact about joined texts, for the proof that a word is read as it was written.

pub proof fn splits_back(texts: [Text], separator: Str) {
  require texts.size > 0 and separator.size == 1
  require every text in texts { not text.bytes.has(separator[0]) }

  spec parts = texts.join(separator).parts(separator[0])
  claim parts.size == texts.size and (every i, text in texts { parts[i] == text.bytes })

  decreases texts.size

  last = texts.size - 1
  if last > 0 { splits_back(texts[..last], separator) }
}
