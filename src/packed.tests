type PieceSize = Int where 1 <= it <= 20

test "a text unpacks as it was, whichever of its words are common" (
  words: List<(Text, Bool)>,
  piece_size: PieceSize,
) {
  common = Glossary.of(words.filter(((_, is_common)) => is_common).map(((word, _)) => word))
  text = words.map(((word, _)) => word).join(`"`).repeat(2)
  var unpacked = ""
  Packed.of(text, Frozen.of(common)).unpack(piece_size, piece => unpacked.add(piece))
  expect unpacked == text
}

test "a text keeps no copy of a common word, and one of any other" {
  packed = Packed.of(`["S","S-E","S-E"]`, Frozen.of(Glossary.of(["S"])))
  expect packed.own == ["[", ",", "S-E", "]"]
}
