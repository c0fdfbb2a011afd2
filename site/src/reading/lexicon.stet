// The kinds of English word that help to tell where a sentence, a phrase or a duty ends and the
// next begins. Each function takes one word in lower case.

// These nearly always bind. `roles.assigned` knows more, but needs a whole sentence.
pub fn is_modal(lower: Str) -> Bool { lower is "shall" | "must" | "should" | "will" | "may" }

// These set a condition or a limit wherever they are. `roles.assigned` knows more of them too.
pub table is_plain_condition(lower: Str) -> Bool {
  "if" or "when" or "whenever" or "while" or "unless" or "until" or "during" or "within" => true
  else => false
}

pub table is_determiner(lower: Str) -> Bool {
  "the" or "a" or "an" or "each" or "every" or "all" or "any" or "no" => true
  "its" or "their" or "this" or "these" or "those" => true
  else => false
}

pub fn is_article(lower: Str) -> Bool { lower is "the" | "a" | "an" }

pub fn is_relative(lower: Str) -> Bool { lower is "that" | "which" | "who" }

pub fn is_pronoun(lower: Str) -> Bool { lower is "it" | "they" | "them" }

pub table is_preposition(lower: Str) -> Bool {
  "to" or "in" or "into" or "on" or "onto" or "at" or "by" or "for" or "from" or "with" => true
  "of" or "via" or "over" or "through" or "as" or "using" or "per" or "across" => true
  "between" or "among" or "against" => true
  else                              => false
}

// These never end a shared start or begin a shared ending, as the others can.
pub table is_rarer_preposition(lower: Str) -> Bool {
  "inside" or "outside" or "near" or "behind" or "beyond" or "above" or "below" or "along" => true
  "around" or "about" or "towards" or "toward" or "despite" or "since" or "without" => true
  "like" or "unlike" => true
  else               => false
}

// Words that open a remark on what came before, as in "unlike CAN", "e.g. CAN" or "which is slow".
pub fn opens_remark(lower: Str) -> Bool {
  is_rarer_preposition(lower) or lower is "such" | "e.g" | "i.e" | "that" | "which" | "("
}

// Words that can come between "and" and the verb that it introduces.
pub fn is_adverb(lower: Str) -> Bool {
  lower is "then" | "also" | "not" | "never" | "always" | "first"
    or (lower.ends_with("ly") and not is_verb(lower))
}

// These are only taken for adverbs before a phrase or a binding word, as in "and thus shall".
pub table is_rarer_adverb(lower: Str) -> Bool {
  "even" or "just" or "right" or "long" or "soon" or "again" or "later" or "afterwards" => true
  "thus" or "hence" or "so" or "yet" or "still" or "instead" or "however" or "meanwhile" => true
  "further" or "furthermore" or "moreover" or "likewise" or "nevertheless" => true
  else => false
}

// Verbs that show a clause, though they aren't read as binding beside a "shall".
pub table is_auxiliary(lower: Str) -> Bool {
  "will" or "won't" or "may" or "can" or "cannot" or "can't" or "could" or "would" => true
  "is" or "are" or "has" or "does" => true
  else                             => false
}

// Verbs that make sense with no object, so "stop and report the fault" needn't stop the fault.
pub table stands_alone(lower: Str) -> Bool {
  "stop" or "halt" or "start" or "restart" or "reset" or "reboot" or "boot" or "wait" => true
  "resume" or "continue" or "exit" or "return" or "abort" or "terminate" or "retry" => true
  "run" or "sleep" or "block" or "fail" or "recover" or "respond" or "yield" or "pause" => true
  else => false
}

// Words that make one duty of several things, as "compare the input and the output" does.
pub table is_collective(lower: Str) -> Bool {
  "between" or "both" or "together" or "simultaneously" or "concurrently" or "atomically" => true
  "respectively" or "same" or "single" or "combined" or "total" or "sum" or "difference" => true
  "prevent" or "avoid" or "prohibit" or "forbid" => true
  "compare" or "combine" or "merge" or "swap" or "exchange" or "separate" or "connect" => true
  "synchronize" or "synchronise" or "distinguish" or "correlate" or "add" or "multiply" => true
  else => false
}

// A unit with no capital is never taken for the start of a clause.
pub table is_unit(lower: Str) -> Bool {
  "v" or "vdc" or "vac" or "w" or "wh" or "ω" or "hz" or "khz" or "mhz" or "ghz" => true
  "kb" or "mb" or "gb" or "tb" or "kib" or "mib" or "gib" or "mb/s" or "gb/s" => true
  "kbps" or "mbps" or "gbps" or "mbit" or "gbit" or "mbit/s" or "gbit/s" or "mbaud" => true
  "volts" or "amps" or "watts" or "ohms" => true
  else                                   => false
}

// The lists needn't be complete. A verb that they lack is usually given away by the "the" after it.
pub fn is_verb(lower: Str) -> Bool { only_verbs.has(lower) or verbs_and_nouns.has(lower) }

pub fn is_only_verb(lower: Str) -> Bool { only_verbs.has(lower) }

fn set_of(list: Str) -> Set<Text> { Set.of(list.words().list().map(word => "{word}")) }

const only_verbs = set_of("""
  accept acquire activate add allocate allow apply assign authenticate be begin calculate
  calibrate collect compare comply compress configure confirm contain continue convert create
  deactivate decrypt deliver deny detect discard emit encrypt enforce ensure enter exceed expose
  generate halt have identify ignore implement include indicate inform initialise initialize
  initiate invoke isolate keep leave maintain meet modify notify operate perform preempt preserve
  prevent produce protect provide raise recover reduce refuse reject remain remove respond retain
  retransmit synchronise synchronize terminate tolerate validate verify warn
  """)

const verbs_and_nouns = set_of("""
  abort acknowledge alert assert block boot broadcast buffer cancel capture check clear close
  complete compute copy correct count decode delete disable disconnect dispatch display document
  drop enable encode erase execute exit export fail filter flag flush forward free grant guarantee
  handle hold increment inhibit issue limit load lock log mark mask measure monitor move offer
  open overwrite pause permit poll process publish put queue read reboot receive record refresh
  release reload reply report request reset restart restore resume retry return run sample save
  schedule select send service set shut sign signal sleep start stop store supply support suspend
  switch test timestamp trace track transfer transmit trigger turn unlock update use wait wake
  write yield
  """)
