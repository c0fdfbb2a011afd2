// Tells whether a rewording can be about the same thing as before, by the subjects of the two. It
// goes by wordings, since those are all that's saved of an earlier edition.
import ../reading/lexicon
import ../reading/phrases
import ../reading/roles
import ../reading/span { Span }
import ../reading/words { Word, lower_at }

// The subjects of the last edition, and of the new one.
pub data Cast { before: Set<Text?>, after: Set<Text?> }

// One subject only follows another if it looks like a renaming.
pub fn Cast.allows(self, was: Text?, now: Text?) -> Bool {
  was == now or was is none or now is none or not (@after.has(was) or @before.has(now))
}

// It's in lower case, with no articles or conditions. It's none for "it" and "they".
pub fn subject_of(wording: Str) -> Text? {
  all = roles.assigned(words.scan(wording, Span { from: 0, to: wording.size }))
  front = all[..try roles.main_binding(all)]
  parts = stretches(front).map(it => front[it.from..it.to])
  names = parts.map(part => name_of(without_conditions(part)))

  // In "if hot channel A shall", there's no telling where the condition ends.
  name = names.last_where(it => not it.is_empty()) else name_of(parts[parts.size - 1])
  if name is "" | "it" | "they" { none } else { name }
}

// What lies between the commas, apart from a last phrase such as that of "the fan, when hot,
// shall".
fn stretches(front: [Word]) -> List<Span> {
  cuts = List
    .filled_by(front.size, at => Span { from: at, to: at + 1 })
    .filter(it => front[it.from].lower is "," | ":" | "then")
  found = span.between(0, cuts, front.size)
  is_set_off = found.size > 2 and lower_at(front, front.size - 1) == ","
  if is_set_off { found[..found.size - 2] } else { found }
}

fn without_conditions(stretch: [Word]) -> [Word] {
  is_remark = lexicon.opens_remark(lower_at(stretch, 0))
    or phrases.after_description_opening(stretch, 0) is not none
  if is_remark { return [] }
  start = if phrases.opens_phrase_before_subject(stretch) { subject_start(stretch) } else { 0 }
  rest = stretch[start..]
  rest[..rest.find_where(word => word.role is :condition | :limit) else rest.size]
}

// Where the subject starts in "if the check fails the host", or else the end.
fn subject_start(all: [Word]) -> Int {
  for at in reverse 1..all.size {
    is_determiner = lexicon.is_determiner(all[at].lower) and at + 1 < all.size
    if (is_determiner or lexicon.is_pronoun(all[at].lower)) and phrases.may_follow_phrase(all, at) {
      return at
    }
  }

  all.size
}

fn name_of(subject: [Word]) -> Text {
  var kept = List<Text>()
  for at, word in subject {
    // "No fan" is still about the fan, and the "is" is that of "is required to".
    is_small = word.is_mark() or word.negates() or word.lower is "is" | "are" | "also" | "only"
    if not (is_small or stands_as_article(subject, at)) { kept.push(word.lower) }
  }

  kept.join(" ")
}

// The "A" of "channel A" is a name.
fn stands_as_article(subject: [Word], at: Int) -> Bool {
  if subject[at].lower != "a" { return subject[at].lower is "the" | "an" }
  at + 1 < subject.size and (at == 0 or not subject[at - 1].is_full_word())
}
