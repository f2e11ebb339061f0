// A pattern's templates, and the form in which they're compared with names and with each other.

import unicode

// What a template has on each side of the base.
pub data Template { before: List<Piece>, after: List<Piece> }

pub type Piece = literal(Text) | number

// One loosened character of a template, or its number.
pub type Token = char(Char) | digits

// What shows that a text is a marker: a word or a sign, only brackets around its number, or
// nothing.
pub type Kind = labeled | bracketed | bare

pub fn tokens_of(pieces: [Piece], normalize: fn(Str) -> Text) -> List<Token> {
  pieces.flat_map(piece => match piece {
    :literal(text) => normalize(text).char_list().map(c => Token.char(loosened(c)))
    :number => [Token.digits]
  })
}

// Programs and their versions differ in a marker's case, and in their kinds of dash and space.
pub fn loosened(c: Char) -> Char {
  // Every name is matched many times over, and ASCII needs no tables.
  if Int(c) < 128 { return c.lower_ascii() }
  match unicode.category(c) {
    :dash_punctuation => '-'
    :math_symbol if c == '\u{2212}' => '-'  // the minus sign
    :space_separator => ' '
    else => unicode.fold_char(c)
  }
}

pub fn kind_of(tokens: [Token]) -> Kind {
  has_word = not letters_of(tokens).is_empty()
  if has_word or not tokens.has(:digits) { return :labeled }
  has_bracket = tokens.any(token => token is :char(c) and unicode.category(c) is :close_punctuation)
  if has_bracket { :bracketed } else { :bare }
}

pub fn letters_of(tokens: [Token]) -> List<Char> {
  tokens.filter_map(token => if token is :char(c) and unicode.is_letter(c) { c } else { none })
}
