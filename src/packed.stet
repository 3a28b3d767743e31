// Keeps a table's text small while it's being sent.
//
// A table can take 300 KB, which a dead or slow connection holds for a minute. Nearly all of that
// is names between quotes, and the routers' are the same for every stream.

// Distinct words, each with its position as its code.
pub type Glossary { words: List<Text> = [], codes: Map<Text, Size> = Map() }

pub fn Glossary.of(words: [Text]) -> Glossary {
  var glossary = Glossary {}
  for word in words { _ = glossary.add(word) }
  glossary
}

fn Glossary.add(edit self, word: Str) -> Size {
  if @codes.get(word) is some(code) { return code }
  @codes[word] = @words.size
  @words.push(word)
  @words.size - 1
}

// A text, split at each quote. The codes of its `own` words follow those of the `common` ones.
pub type Packed { common: Frozen<Glossary>, own: List<Text>, codes: List<u16> }

pub fn Packed.of(text: Str, common: Frozen<Glossary>) -> Packed {
  var own = Glossary {}, codes = List<u16>()
  for word in text.split('"') {
    codes.push(u16(common.codes.get(word) else (common.words.size + own.add(word))))
  }

  Packed { common, own: own.words, codes }
}

// Passes the text to `add`, in pieces of about this many bytes.
pub fn Packed.unpack<E>(self, piece_size: Size, add: fn(Str) fails E) fails E {
  var piece = ""
  for at, code in @codes {
    if piece.size >= piece_size {
      add(piece)
      piece.clear()
    }

    if at > 0 { piece.push('"') }
    piece.add(@common.words.get(code) else @own[code - @common.words.size])
  }

  add(piece)
}
