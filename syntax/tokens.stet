// Splits a text into words, numerals and signs, and steps through them.

import unicode
import ../refusal { Refusal }

// `text` has its ASCII letters in lower case, and typographic signs replaced by plain ones.
pub data Token { text: Text, at: Size, follows_space: Bool, follows_hyphen: Bool }

// The refusal for a token that has no place where it stands.
pub fn Token.unexpected(self) -> Refusal { :unexpected(@text, @at) }

pub type Tokens {
  pub readonly all: List<Token>,
  pub readonly position: Size = 0,

  // True once a fraction such as 1/25.000 has been read, for unclear_numbers.stet to judge.
  pub readonly has_point_in_fraction: Bool = false,
}

// Hyphens that only join words, as in "1-in-5". Any other may be a minus sign or a separator.
const hyphenated: List<Text> = [
  "-in-", "-to-", "-out-of-", "-basis", "-percent", "-per-cent", "-point", "odds-",
]

pub fn Tokens.new(source: Str) -> Tokens fails Refusal {
  var lowered = source.lower_ascii()
  for words in hyphenated { lowered = lowered.replace(words, words.replace("-", " ")) }

  written = unicode.char_indices(lowered).list()
  chars = written.map(((_, char)) => plain_form(char))
  var all = List<Token>(), end = 0
  for start, char in chars {
    if start < end or char == ' ' { continue }
    end = token_end(chars, start)

    var text = ""
    for inner in chars[start..end] { text.push_char(inner) }
    at = written[start].0
    follows_space = chars.get(start - 1) == ' '
    all.push(Token { text, at, follows_space, follows_hyphen: source.get(at - 1) == '-' })
  }

  if all.last()?.text == "." { _ = all.pop() }
  if all.is_empty() { fail :empty }
  Tokens { all }
}

fn plain_form(char: Char) -> Char {
  match char {
    '\t' | '\n' | '\r' | '\u{a0}' | '\u{2000}'..='\u{200a}' | '\u{202f}' | '\u{3000}' => ' '
    '\u{2010}'..='\u{2013}' | '−' => '-'
    '∶' | '：' => ':'
    '\u{2044}' | '\u{2215}' => '/'
    '％' => '%'
    else => char
  }
}

fn token_end(chars: [Char], start: Size) -> Size {
  require start < chars.size
  claim start < result <= chars.size

  is_word = unicode.is_letter(chars[start])
  is_numeral = is_digit_at(chars, start) or chars[start] == '.' and is_digit_at(chars, start + 1)
  for at in start + 1..chars.size {
    continues = if is_word {
      unicode.is_letter(chars[at])
    } else {
      is_numeral and is_in_numeral(chars, at)
    }

    if not continues { return at }
  }

  chars.size
}

// A comma between digits stays in the numeral, so that "12,5%" can't become a list of 12 and 5%.
fn is_in_numeral(chars: [Char], at: Size) -> Bool {
  require at < chars.size

  match chars[at] {
    '0'..='9' => true
    '.' | ',' => is_digit_at(chars, at + 1)
    // A space groups thousands in "25 000", but starts a fraction in "33 100/301".
    ' ' => [1, 2, 3].all(ahead => is_digit_at(chars, at + ahead))
      and chars.get(at + 4) is not some('0'..='9' | '/')
    else => false
  }
}

fn is_digit_at(chars: [Char], at: Int) -> Bool { chars.get(at) is some('0'..='9') }

// Makes one token of the `count` that start at `start`.
pub fn Tokens.join(edit self, start: Size, count: Size) {
  if count == 0 or start + count > @all.size { panic("only tokens that were seen are joined") }
  text = @all[start..start + count].map(token => token.text).join("")
  @all[start].text = text
  @all.remove_range(start + 1, start + count)
}

pub fn Tokens.is_done(self) -> Bool { @position >= @all.size }

// Returns the text of the next token, or of one that many places later. Past the end, that's "".
pub fn Tokens.peek(self, ahead: Size = 0) -> Str {
  if @all.get(@position + ahead) is some(token) { token.text } else { "" }
}

// Returns the text of the token that was just read, or of one that many places earlier. Before the
// start, that's "".
pub fn Tokens.previous(self, behind: Size = 0) -> Str {
  if @all.get(@position - 1 - behind) is some(token) { token.text } else { "" }
}

// Returns the tokens that were read since `position` was `start`.
pub fn Tokens.since(self, start: Size) -> [Token] {
  if not (start <= @position <= @all.size) { panic("that position was passed") }
  @all[start..@position]
}

// Notes that the tokens since `start` were read as a fraction.
pub fn Tokens.note_fraction(edit self, start: Size) {
  if @since(start).any(token => token.text.has('.')) { @has_point_in_fraction = true }
}

// Returns the tokens that haven't been read yet.
pub fn Tokens.unread(self) -> [Token] {
  if @position > @all.size { panic("only tokens that were seen are skipped") }
  @all[@position..]
}

// Says whether there's a space before the next token.
pub fn Tokens.follows_space(self) -> Bool { @all.get(@position)?.follows_space == true }

// Says whether a hyphen was written before the next token, even one that counts as a space.
pub fn Tokens.follows_hyphen(self) -> Bool { @all.get(@position)?.follows_hyphen == true }

// Says whether a token touches the ones on both sides, as the slash of "1/3" does.
pub fn Tokens.is_tight(self, ahead: Size = 0) -> Bool {
  at = @position + ahead
  at + 1 < @all.size and not @all[at].follows_space and not @all[at + 1].follows_space
}

pub fn Tokens.skip(edit self, count: Size = 1) {
  if @position + count > @all.size { panic("only tokens that were seen are skipped") }
  @position += count
}

// Says whether these tokens come next. They're given with spaces between them.
pub fn Tokens.is_at(self, spelling: Str) -> Bool {
  claim if result { has_words(@all, spelling) }

  for ahead, word in spelling.words().list() {
    if @peek(ahead) != word { return false }
  }

  true
}

// Says that each word of the spelling is somewhere among the tokens.
pub spec fn has_words(tokens: [Token], spelling: Str) -> Bool {
  opaque
  every word in spelling.word_list() {
    any token in tokens { token.text == word }
  }
}

// Says whether one of these spellings, of two words each, is anywhere in the text.
pub fn Tokens.has_any_pair(self, spellings: [Str]) -> Bool {
  for spelling in spellings {
    (first, second) = spelling.cut(' ')
    for at in 1..@all.size {
      if @all[at - 1].text == first and second == @all[at].text { return true }
    }
  }

  false
}

// Skips these tokens if they come next.
pub fn Tokens.accept(edit self, spelling: Str) -> Bool {
  if not @is_at(spelling) { return false }
  @skip(spelling.words().list().size)
  true
}

// Skips the first of the spellings that comes next, so list one before any that it starts with.
pub fn Tokens.accept_any(edit self, spellings: [Str]) -> Bool {
  for spelling in spellings {
    if @accept(spelling) { return true }
  }

  false
}

data Bookmark { position: Size, has_point_in_fraction: Bool }

fn Tokens.bookmark(self) -> Bookmark {
  Bookmark { position: @position, has_point_in_fraction: @has_point_in_fraction }
}

fn Tokens.go_back(edit self, to: Bookmark) {
  @position = to.position
  @has_point_in_fraction = to.has_point_in_fraction
}

// Runs `reader`, and goes back to where it started if that finds nothing.
pub fn Tokens.attempt<T: Owned>(edit self, reader: fn(edit Tokens) -> T?) -> T? {
  start = @bookmark()
  found = reader(edit self)
  if found is none { @go_back(start) }
  found
}

// The same, for a reader that only says whether it found what it wanted.
pub fn Tokens.accept_if(edit self, reader: fn(edit Tokens) -> Bool) -> Bool {
  start = @bookmark()
  is_found = reader(edit self)
  if not is_found { @go_back(start) }
  is_found
}

// Says whether `reader` finds what it wants, and goes back to where it started either way.
pub fn Tokens.sees(edit self, reader: fn(edit Tokens) -> Bool) -> Bool {
  start = @bookmark()
  is_found = reader(edit self)
  @go_back(start)
  is_found
}

// The refusal for a next token that has no place there.
pub fn Tokens.unexpected(self) -> Refusal {
  token = @all.get(@position) else return :incomplete
  token.unexpected()
}

// Words that are left over could change the meaning, as in "5% or more", so they're refused.
pub fn Tokens.finish(self) fails Refusal {
  if not @is_done() { fail @unexpected() }
}
