// Guards against a name whose quotes were forgotten. `read_wine` refuses one that a comment may
// have cut short. `check` refuses words that spell a longer name, once all the file's names are
// known.
import unicode
import ./words { Words }

// Nobody can tell `Lot # 5` from `Lot` and a comment, and a wrong guess could mix two wines.
pub fn read_wine(edit words: Words, wanted: Str = "a wine's name") -> Text {
  if not words.comment.is_empty() and words.unread.size == 1 and not words.unread[0].is_quoted {
    fail words.mistake("put quotes around a wine's name if a # comes next")
  }

  words.name(wanted)
}

pub type Subject = wines | tank

// The rest of a line, in which a name that lacks its quotes could be taken for another.
pub data Mention { subject: Subject, words: Words }

pub fn check(mentions: [Mention], wines: [Text], tanks: [Text]) {
  (long_wines, long_tanks) = (LongNames(wines), LongNames(tanks))
  for Mention { subject, words } in mentions {
    match subject {
      :wines => {
        refuse_bad_wine(words)
        refuse_spelled_name(words, long_wines)
      }
      :tank => refuse_spelled_name(words, long_tanks)
    }
  }
}

// A word that's refused by itself is reported before anything that it helps to spell.
fn refuse_bad_wine(take words: Words) {
  while not words.is_done() { _ = read_wine(edit words) }
}

// Fails if words with no quotes spell one of the names. They may run on into the comment.
fn refuse_spelled_name(words: Words, names: LongNames) {
  // A quoted word is a gap, which is in no spelling.
  bare = words.unread.map(word => if word.is_quoted { " " } else { unicode.name_key(word.text) })
  line = bare + spelling(words.comment)
  for at, word in bare {
    alike = names.by_first_word.get(word) else continue
    name = alike.first_where(each => line[at..].first_items(each.spelling.size) == each.spelling)
      else continue
    fail words.mistake(
      "put quotes around \"{name.text}\" if it's one name, or else around each name"
    )
  }
}

// Neither case nor the space between words matters.
fn spelling(text: Str) -> List<Text> { text.words().map(word => unicode.name_key(word)) }

data LongName { text: Text, spelling: List<Text> }

// The names that have two or more words.
type LongNames { by_first_word: Map<Text, List<LongName>> }

fn LongNames.new(names: [Text]) -> LongNames {
  long = names
    .map(text => LongName { text, spelling: spelling(text) })
    .filter(name => name.spelling.size > 1)
  LongNames { by_first_word: long.group_by(name => copy name.spelling[0]) }
}
