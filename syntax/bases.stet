// Finds the basis that a laboratory writes after a ratio or a split, as in "1:10 v/v". Its letters
// would otherwise be taken for two names.

import ../refusal { Refusal }
import ./cues { read_closing }
import ./tokens { Tokens }

// Returns the tokens of a ratio or a split, where a closing "v/v" or "w/w" is one token, and a cue.
// They're refused anywhere else. So is "w/v", since a weight and a volume don't make up one whole.
pub fn tokens_with_basis(text: Str) -> Tokens fails Refusal {
  var tokens = Tokens(text)
  at = find_basis(tokens) else return tokens
  tokens.join(at, 3)

  var ahead = copy tokens
  ahead.skip(at)
  refusal = ahead.unexpected()
  _ = read_closing(edit ahead)
  _ = ahead.accept(")")
  if not ahead.is_done() { fail refusal }
  tokens
}

fn find_basis(tokens: Tokens) -> Size? {
  for at in 0..tokens.all.size {
    if tokens.peek(at + 1) != "/" { continue }
    if (tokens.peek(at), tokens.peek(at + 2)) is ("v", "v") | ("w", "w" | "v") { return at }
  }

  none
}
