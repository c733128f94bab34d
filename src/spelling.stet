// When two spellings are one word, and how a word is shown. The rest of the game knows a word only
// by the text that it's shown as.
import unicode

// Returns the word in `known_words` that this is a spelling of.
//
// In a new game at most one word fits. But a game that was saved under the earlier rule may have
// several that now differ too little, such as "¡ven" and "ven", so the matches are tried in order.
pub fn find(typed: Str, known_words: [Text]) -> Text? {
  shown_as(typed, known_words)
    else meant_earlier(typed, known_words)
    else unpunctuated(typed, known_words)
    else first_alike(typed, known_words)
}

// The word that's shown just like this. It comes first so that any word can be typed back.
fn shown_as(typed: Str, known_words: [Text]) -> Text? {
  if known_words.has(typed) { typed } else { none }
}

// The word that this spelling said under the earlier rule, so "¡VEN" still says "¡ven".
fn meant_earlier(typed: Str, known_words: [Text]) -> Text? {
  shown_as(earlier_key(typed), known_words)
}

// The word that has no punctuation at its ends, so "(ven)" says "ven" and not "¡ven".
fn unpunctuated(typed: Str, known_words: [Text]) -> Text? {
  meant_earlier(shown(typed), known_words)
}

// Today's rule, by which "FUSS" says "fuß". Of several words, it's the first that was said.
fn first_alike(typed: Str, known_words: [Text]) -> Text? {
  wanted = key(typed)
  if wanted.is_empty() { return none }
  known_words.first_where(word => key(word) == wanted)
}

// The key to compare with the game's own names, such as "dog", in a question for the trainer. An
// earlier game's word, such as "(dog)", keeps its punctuation, so it still isn't such a name.
pub fn key_as_name(typed: Str, known_words: [Text]) -> Text {
  meant_earlier(typed, known_words) else key(typed)
}

// Spellings have the same key if they differ only in case, in punctuation at their ends or in
// invisible characters. It's empty if there's nothing else.
pub fn key(typed: Str) -> Text {
  unicode.trim_where(unicode.name_key(visible(typed)), is_punctuation)
}

// How words were told apart, and stored, before all punctuation and invisible characters were
// ignored. Saved games depend on it, so it mustn't change.
fn earlier_key(typed: Str) -> Text {
  unicode.trim_where(unicode.name_key(typed), c => is_quote(c) or c is '!' | '?' | '.' | ',' | '…')
}

// How a new word is shown. It's empty if there's only punctuation and invisible characters. One
// that comes after a letter or a symbol is kept, since it may change how that looks, as in an
// emoji.
pub fn shown(typed: Str) -> Text {
  (_, from_start) = unicode.split_prefix_where(typed, is_ignored_at_ends)
  (core, ending) = unicode.split_suffix_where(from_start, is_ignored_at_ends)
  (marks, _) = unicode.split_prefix_where(ending, unicode.is_default_ignorable)
  unicode.lower(without("{core}{marks}", c => c.is_unsafe_to_print()))
}

pub fn visible(text: Str) -> Text { without(text, unicode.is_default_ignorable) }

fn without(text: Str, is_dropped: fn(Char) -> Bool) -> Text {
  unicode.split_where(text, is_dropped).join("")
}

fn is_ignored_at_ends(c: Char) -> Bool { is_punctuation(c) or unicode.is_default_ignorable(c) }

fn is_punctuation(c: Char) -> Bool { unicode.category(c).label.starts_with("P") }

// Straight, curly, angled, cornered or full-width.
fn is_quote(c: Char) -> Bool {
  c is '"' | '\'' | '‘'..='\u{201f}' | '«' | '»' | '‹' | '›' | '「'..='』' | '\u{ff02}' | '\u{ff07}'
}
