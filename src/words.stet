// Splits one line of a cellar file into words, and reads them from left to right.
import time
import ./cellar { Liters, max_liters }

// `line` is none if the mistake is in the file as a whole.
pub data Mistake { line: Int?, message: Text }

pub Mistake is Shown {
  fn text(self) -> Text {
    if @line is some(line) { "line {line}: {@message}" } else { @message }
  }
}

pub data Word { text: Text, is_quoted: Bool }

// `comment` begins with its #.
pub type Words {
  pub readonly line: Int,
  pub readonly unread: Deque<Word>,
  pub readonly comment: Text = "",
}

// An editor may show these as the end of a line, so a comment mustn't silently run on past one.
fn is_line_break(char: Char) -> Bool {
  char is '\r' | '\u{b}' | '\u{c}' | '\u{85}' | '\u{2028}' | '\u{2029}'
}

// A comment begins with a # that stands alone or starts the line. If "#5" began one too, then
// `Lot #5` and `Lot #6` would silently be the same wine.
pub fn Words.new(line: Int, text: Str) -> Words {
  var words = Words { line, unread: Deque() }, rest = text.trim()
  if rest.chars.any(is_line_break) { fail words.mistake("a line has to end with LF or CR LF") }
  if rest.starts_with("#") { return Words { ..words, comment: rest } }

  while not rest.is_empty() {
    if rest.strip_prefix("\"") is some(quoted) {
      (name, some(after)) = quoted.cut('"') else fail words.mistake("a quote isn't closed")
      words.unread.push_back(Word { text: name, is_quoted: true })
      rest = after.trim()
    } else {
      word = rest.words().first() else panic("trimmed text that isn't empty has a word")
      if word == "#" {
        words.comment = rest
        break
      }

      words.unread.push_back(Word { text: word, is_quoted: false })
      rest = rest[word.size..].trim()
    }
  }

  words
}

pub fn Words.mistake(self, message: Str) -> Mistake { Mistake { line: @line, message } }

pub fn Words.unexpected(self, wanted: Str, found: Str) -> Mistake {
  @mistake("expected {wanted}, but found \"{found}\"")
}

pub fn Words.is_done(self) -> Bool { @unread.is_empty() }

pub fn Words.next(edit self, wanted: Str) -> Text {
  @unread.pop_front()?.text else fail @mistake("expected {wanted}, but the line ends")
}

// Reads the next word only if it's this one.
pub fn Words.accept(edit self, keyword: Str) -> Bool {
  is_next = @unread.first() is some(word) and word.text == keyword
  if is_next { _ = @unread.pop_front() }
  is_next
}

pub fn Words.keyword(edit self, keyword: Str) {
  word = @next("\"{keyword}\"")
  if word != keyword { fail @unexpected("\"{keyword}\"", word) }
}

pub fn Words.finish(self) {
  if @unread.first() is some(word) { fail @unexpected("the end of the line", word.text) }
}

pub fn Words.name(edit self, wanted: Str) -> Text {
  word = @next(wanted)
  if word.is_blank() or word.chars.any(char => char.is_unsafe_to_print()) {
    fail @unexpected(wanted, word)
  }

  word.trim()
}

// Reads a number of liters, or any other whole number in the same range.
pub fn Words.number(edit self, what: Str, least: Liters) -> Liters {
  wanted = "{what} from {least} to {max_liters}"
  word = @next(wanted)
  if word.parse_digits(10) is some(number) and least <= number <= max_liters {
    return Liters(number)
  }

  fail @unexpected(wanted, word)
}

pub type Percent = Int where 0 <= it <= 100

pub fn Words.percent(edit self) -> Percent {
  wanted = "a whole percentage from 0% to 100%"
  word = @next(wanted)
  digits = word.strip_suffix("%") else fail @unexpected(wanted, word)
  if digits.parse_digits(10) is some(number) and number <= 100 { return Percent(number) }
  fail @unexpected(wanted, word)
}

pub fn Words.date(edit self) -> time.Date {
  wanted = "a date such as 2027-09-15"
  word = @next(wanted)
  time.Date.parse(word) else fail @unexpected(wanted, word)
}
