// Sets of parts, with 64 to a word. Unlike a BitSet, one stores no empty words, so that very many
// small sets on a large map take little memory.
import ./routes { Part }

const parts_per_word = 64

// The words are in order.
pub type PartSet { words: List<Word> }

// Bit n stands for the part `first + n`.
data Word { first: Part, bits: u64 }

pub fn PartSet.of(take parts: List<Part>) -> PartSet {
  parts.sort_by_int(part => part)
  var set = PartSet { words: [] }
  for part in parts {
    bit = part % parts_per_word
    set.push(Word { first: part - bit, bits: u64(1) << bit })
  }

  set
}

pub fn PartSet.union(self, other: PartSet) -> PartSet {
  var set = PartSet { words: [] }, next = 0
  for word in @words {
    while next < other.words.size and other.words[next].first < word.first {
      set.push(other.words[next])
      next += 1
    }

    set.push(word)
  }

  for word in other.words[next..] { set.push(word) }

  set
}

pub fn PartSet.count(self) -> Size { @words.sum(word => word.bits.count_ones()) }

// At most that many of its parts, from the lowest up.
pub fn PartSet.lowest(self, count: Size) -> List<Part> {
  var parts = List<Part>()
  for word in @words {
    var bits = word.bits
    while bits != 0 and parts.size < count {
      parts.push(word.first + bits.trailing_zeros())
      bits &= bits - 1
    }
  }

  parts
}

// The word can't come before the last one.
fn PartSet.push(edit self, word: Word) {
  if edit @words.last() is some(last) and last.first == word.first {
    last.bits |= word.bits
  } else {
    @words.push(word)
  }
}
