// Tells the full stop of an abbreviation from one that ends a sentence. It goes by fixed lists.
import ./cues
import ./lexicon
import ./words { Word, lower_at }

// Whether the word at a position is a full stop that doesn't end its sentence, as in "Aux. Pump".
pub fn is_inside_sentence(all: [Word], stop: Int) -> Bool {
  word = all.get(stop - 1) else return false
  if lower_at(all, stop) != "." { return false }
  if never_ends_sentence(word.lower) { return true }
  is_name = comes_before_name(word.lower)
    or (word.is_capitalized and may_come_before_name(word.lower) and not follows_figure(all, stop))
  is_name and not cues.opens_sentence(all[stop + 1..])
}

// Whether a full stop may just be an abbreviation's. It isn't in "5 sec." or before "The".
pub fn may_be_inside_sentence(all: [Word], stop: Int) -> Bool {
  (lower, next) = (lower_at(all, stop - 1), lower_at(all, stop + 1))
  is_next_new = (lexicon.is_determiner(next) and next != "a") or lexicon.is_pronoun(next)
  lower_at(all, stop) == "."
    and (may_come_before_name(lower) or lower is "etc" | "u.s" | "u.k" | "inc" | "spec" | "req")
    and not (follows_figure(all, stop) or is_next_new)
}

// Whether a full stop within one sentence parts nothing, so that no split is made at it.
pub fn is_inside_name(sentence: [Word], stop: Int) -> Bool {
  (is_inside_sentence(sentence, stop) or may_be_inside_sentence(sentence, stop))
    and lower_at(sentence, stop - 1) is not "e.g" | "i.e" | "etc" | "cf" | "vs" | "incl" | "approx"
    and lower_at(sentence, stop + 1) is not "" | "and" | "but" | "," | ";" | ":" | "."
}

fn follows_figure(all: [Word], stop: Int) -> Bool {
  any at in stop - 3..stop - 1 { all.get(at)?.is_number() == true }
}

table never_ends_sentence(lower: Str) -> Bool {
  "e.g" or "i.e" or "cf" or "vs" or "fig" or "ref" or "incl" or "approx" or "rev" => true
  else => false
}

table comes_before_name(lower: Str) -> Bool {
  "aux" or "ext" or "emerg" or "prim" or "hyd" or "elec" or "mech" or "maint" or "appx" => true
  else => false
}

// With no capital, these often end a sentence, as in "shall close the app."
table may_come_before_name(lower: Str) -> Bool {
  "no" or "nos" or "sec" or "sect" or "para" or "ch" or "vol" or "ver" or "std" or "eq" => true
  "max" or "min" or "nom" or "typ" or "temp" or "dr" or "app" or "int" or "alt" or "sys" => true
  "ctrl" or "diag" or "chap" or "tab" or "tbl" or "art" or "pt" or "avg" or "abs" => true
  else => false
}
