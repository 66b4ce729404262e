// The rule that each word is spelled one way. Two spellings that a reader would take for one word
// would be counted as two, which could split a vote, or give a server a second one.
import unicode
import ./mistake { Mistake }

// A name or a baseline, and where it was written.
pub data Mention { line_number: Int, word: Text }

// They differ, but only by case, kind of dash, invisible characters or how an accent was typed.
pub spec fn is_respelling(one: Text, other: Text) -> Bool {
  one != other
    and (unicode.fold_simple(one) == unicode.fold_simple(other)
      or match_but_for_dashes(one.char_list(), other.char_list())
      or appearance(one) == appearance(other))
}

spec fn match_but_for_dashes(one: [Char], other: [Char]) -> Bool {
  one.size == other.size and every at in 0..one.size {
    one[at] == other[at] or (is_dash(one[at]) and is_dash(other[at]))
  }
}

spec fn is_dash(char: Char) -> Bool {
  char == '\u{2212}' or unicode.category(char) == :dash_punctuation
}

// Refuses the first word that's a second spelling of an earlier one.
pub fn check_spellings(mentions: [Mention]) {
  claim if succeeds {
    every one in mentions {
      every other in mentions { not is_respelling(one.word, other.word) }
    }
  } by {
    dashes_look_alike(one.word, other.word)
  }

  var first_uses = Map<Text, Size>()
  for at, mention in mentions {
    invariant every i in 0..at {
      first_uses.get(appearance(mentions[i].word)) is some(use)
        and mentions[use].word == mentions[i].word
    }

    invariant every i in 0..at {
      first_uses.get(appearance(unicode.fold_simple(mentions[i].word))) is some(use)
        and mentions[use].word == mentions[i].word
    }

    word = mention.word

    // The two keys differ only if an accent follows a Greek iota subscript, whose capital is a
    // letter. Take α, the subscript and then an acute. Splitting the accents first moves the acute
    // onto the α, which matches ᾴ, the same word typed another way. Folding the case first leaves
    // it on the ι, which matches αί, the same word in another case. Each key misses the other's
    // match. They share one map, since one word's first key may be another's second.
    as_typed = first_uses.get_or_insert(appearance(word), at)
    as_folded = first_uses.get_or_insert(appearance(unicode.fold_simple(word)), at)
    for use in [as_typed, as_folded] {
      first = mentions[use]
      if first.word != word {
        fail Mistake.look_alike(mention.line_number, word, first.line_number)
      }
    }

    prove mentions[as_typed].word == word
    prove mentions[as_folded].word == word
  }
}

// The word without its invisible characters, in one case, and with each dash and each accent
// written in one way.
fn appearance(word: Str) -> Text {
  visible = word.char_list().map(plain_dash).filter(char => not unicode.is_default_ignorable(char))

  // Accents are split off first, since a letter such as ǰ has no capital of its own.
  unicode.fold_simple(unicode.nfd(Text.from_chars(visible)))
}

fn plain_dash(char: Char) -> Char {
  if char == '\u{2212}' or unicode.category(char) == :dash_punctuation { '-' } else { char }
}

proof fn dashes_look_alike(one: Text, other: Text) {
  claim if match_but_for_dashes(one.char_list(), other.char_list()) {
    appearance(one) == appearance(other)
  }

  if match_but_for_dashes(one.char_list(), other.char_list()) {
    prove one.char_list().map(plain_dash) == other.char_list().map(plain_dash)
  }
}
