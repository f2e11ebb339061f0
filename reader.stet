// What's needed to read a name by itself. It knows nothing of the other names in a place.

import ./markers { Recognizer }
import ./rules { Rules }

pub type Reader {
  pub readonly rules: Rules,
  pub readonly recognizer: Recognizer,

  // This one knows only the pattern that new names are written in.
  pub readonly own: Recognizer,
}

pub fn Reader.new(rules: Rules) -> Reader {
  claim identical(result.rules, rules)
  claim result.recognizer == Recognizer(rules.patterns())

  Reader { rules, recognizer: Recognizer(rules.patterns()), own: Recognizer([rules.pattern]) }
}

// Returns the key of `text` without its certain markers.
pub fn Reader.core_key(self, text: Str) -> Text { @rules.comparison.key(@recognizer.core(text)) }
