import ./span { Span }

fn read(source: Str) -> List<Word> {
  assigned(words.scan(source, Span { from: 0, to: source.size }))
}

fn with_role(role: Role, source: Str) -> List<Text> {
  read(source).filter(word => word.role == role).map(word => word.lower)
}

test "a sentence binds as firmly as its firmest word" {
  expect force(read("The kernel SHALL boot and may log.")) == :mandatory
  expect force(read("The kernel is required to boot.")) == :mandatory
  expect force(read("The kernel should boot.")) == :recommended
  expect force(read("The kernel will boot.")) == :expected
  expect force(read("The kernel may boot.")) == :permitted
}

test "a permission that's denied is mandatory" {
  expect force(read(each("A task may not block.", "No task may block."))) == :mandatory
}

test "a word that only looks binding doesn't bind" {
  source = each(
    "The word “shall” marks a duty.",
    "It was released in May 2026.",
    "These are tasks that may block.",
    "The kernel does not have to boot.",
  )
  expect force(read(source)) is none
}

expect with_role(:binding, "If a task will overrun, it must stop.") == ["must"]
expect with_role(:condition, "Should the link fail, it must stop at once.") == ["should"]
expect with_role(:condition, "In safe mode it must log in the event log on reset.") == ["in", "on"]
expect with_role(:negation, "It must not wait, and end no later than noon.") == ["not"]
expect with_role(:alternative, "Use A and/or B unless otherwise agreed.") == ["and/or"]
expect read("It mustn’t block.")[1].negates()
expect with_role(:alternative, "It must boot in 2 s or less, and log.").is_empty()
expect force(read("Recursion is not permitted.")) == :mandatory

test "a word in an opening condition doesn't change how firmly a sentence binds" {
  expect force(read("If no key is held, the unit may halt.")) == :permitted
  expect force(read("If the host must wait, the unit should log.")) == :recommended
  expect force(read("If hot, no task may block.")) == :mandatory
  expect force(read("Under no circumstances, tasks may block.")) == :mandatory
  expect force(read("Only if hot, the unit may halt.")) == :mandatory
  expect force(read("If hot the unit shall log, and should halt.")) == :mandatory
}

test "any condition can be put in front of any sentence, which binds just as firmly" {
  sentence = each("it", "no task") + " " + each("shall", "must", "should", "will", "may", "may not")
  condition =
    each("If no key is held", "When only one task runs", "Unless it is hot", "While no bus is up")
  expect force(read("{condition}, {sentence} halt.")) == force(read("{sentence} halt."))
}
