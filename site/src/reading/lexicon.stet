// The kinds of English word that help to tell where one duty ends and the next begins. Each
// function takes a word in lower case.

pub table is_determiner(lower: Str) -> Bool {
  "the" or "a" or "an" or "each" or "every" or "all" or "any" or "no" => true
  "its" or "their" or "this" or "these" or "those" => true
  else => false
}

pub fn is_pronoun(lower: Str) -> Bool { lower is "it" | "they" | "them" | "itself" }

pub table is_preposition(lower: Str) -> Bool {
  "to" or "in" or "into" or "on" or "onto" or "at" or "by" or "for" or "from" or "with" => true
  "of" or "via" or "over" or "through" or "as" or "using" or "per" or "across" => true
  "between" or "among" or "against" => true
  else                              => false
}

// Words that can come between "and" and the verb that it introduces.
pub fn is_adverb(lower: Str) -> Bool {
  lower is "then" | "also" | "not" | "never" | "always" | "first"
    or (lower.ends_with("ly") and not is_verb(lower))
}

// Verbs that make sense with no object, so "stop and report the fault" needn't stop the fault.
pub table stands_alone(lower: Str) -> Bool {
  "stop" or "halt" or "start" or "restart" or "reset" or "reboot" or "boot" or "wait" => true
  "resume" or "continue" or "exit" or "return" or "abort" or "terminate" or "retry" => true
  "run" or "sleep" or "block" or "fail" or "recover" or "respond" or "yield" or "pause" => true
  else => false
}

// Words that make one duty of several things, as "compare the input and the output" does.
pub table is_collective(lower: Str) -> Bool {
  "between" or "together" or "simultaneously" or "concurrently" or "atomically" => true
  "respectively" or "same" or "single" or "combined" or "total" or "sum" or "difference" => true
  "compare" or "combine" or "merge" or "swap" or "exchange" or "separate" or "connect" => true
  "synchronize" or "synchronise" or "distinguish" or "correlate" or "add" or "multiply" => true
  else => false
}

// The list needn't be complete. A verb that it lacks is usually given away by the "the" after it.
pub fn is_verb(lower: Str) -> Bool { verbs.has(lower) }

const verbs = Set.of(verb_list.words().list().map(verb => "{verb}"))

const verb_list = """
  abort accept acknowledge acquire activate add alert allocate allow apply assert assign
  authenticate be begin block boot broadcast buffer calculate calibrate cancel capture check clear
  close collect compare complete comply compress compute configure confirm contain continue convert
  copy correct count create deactivate decode decrypt delete deliver deny detect disable discard
  disconnect dispatch display document drop emit enable encode encrypt enforce ensure enter erase
  exceed execute exit export expose fail filter flag flush forward free generate grant guarantee
  halt handle have hold identify ignore implement include increment indicate inform inhibit
  initialise initialize initiate invoke isolate issue keep leave limit load lock log maintain mark
  mask measure meet modify monitor move notify offer open operate overwrite pause perform permit
  poll preempt preserve prevent process produce protect provide publish put queue raise read reboot
  receive record recover reduce refresh refuse reject release reload remain remove reply report
  request reset respond restart restore resume retain retransmit retry return run sample save
  schedule select send service set shut sign signal sleep start stop store supply support suspend
  switch synchronise synchronize terminate test timestamp tolerate trace track transfer transmit
  trigger turn unlock update use validate verify wait wake warn write yield
  """
