# Shall

Shall is a web page for an engineer who has to test a product against a customer's specification, where one sentence can hide five obligations. It breaks the customer's prose into single numbered requirements, carries the conditions into each one, and marks timing that's too vague to test. When the customer sends a revision, the requirements that survive keep their identifiers.

The page has no server, and saves its work in the browser. It's written in Stet, whose pages are experimental.

## Running it

Run these in the project's folder.

    stet run --watch    # serves the page and prints its address; needs Node 22.15 or later
    stet prove          # proves the claims
    stet test           # runs the tests; the page tests need Chromium

## Making a checklist

Open the page, paste this text, and press *Break it down*.

```text
3 Cooling
3.1 If the case is hot, the controller shall start the fan and alert the host.
3.2 The controller shall log:
- the temperature
- the fan speed
3.3 The controller shall report a stall promptly.
3.4 The controller shall not restart or shut down during a test.
```

Each sentence is now shown beside the requirements that came of it. Press *Issue edition 1* to fix their identifiers, and open *Checklist*. There, *Copy as Markdown* in the *Export* menu gives this:

```markdown
- [ ] **REQ-001** If the case is hot, the controller shall start the fan.
- [ ] **REQ-002** If the case is hot, the controller shall alert the host.
- [ ] **REQ-003** The controller shall log the temperature.
- [ ] **REQ-004** The controller shall log the fan speed.
- [ ] **REQ-005** The controller shall report a stall promptly.
- [ ] **REQ-006** The controller shall not restart or shut down during a test.
```

Both duties of 3.1 have its condition, and the "or" of 3.4 has kept that sentence whole. REQ-005 is marked as vague, since "promptly" gives no number to test against.

With a real specification, the job goes like this.

1. **Paste** English prose, open a text file, or press *Try a sample*.
2. **Read the breakdown.** Four stages find words such as "shall", repeat the words before a list for each of its items, propose splits at "and", and mark vague timing. Point at a requirement to light up its source words. Each split has a switch, a doubtful one starts switched off, and one that's refused says why.
3. **Attach context.** Where a heading or another sentence sets a condition, press its *Attach to…* and pick the sentence or the heading that it governs. The page marks those that may need this. Each attachment is listed under the heading or the sentence that was attached, where it can be removed.
4. **Issue the edition.** That fixes its identifiers. Until then it's a draft, and uses none up.
5. **Work through the checklist.** Pass or fail each requirement, and export a spreadsheet, Markdown, or the timing questions for the customer.
6. **Paste a revision.** *Changes* shows what becomes of each identifier, and lets you overrule a match before you issue it. An attachment that can't be carried over has to be pointed at the new text or dropped first.
7. **Take back an edition** that was issued by mistake. While there's no draft, *Take back edition N* asks, and then turns the newest into the draft again. Correct its text or attach what was forgotten, and issue it under the same number.

The *Specifications* menu switches between customers' texts and downloads a backup. Open a backup from *Start another*.

## What's proved, and what's only tested

The page reads English by rules of thumb, so those only propose a split or a match. Small proved functions then check each proposal, and refuse one that would break a rule. Starting from the text as the page has read it, these things are proved, however the switches are set:

- A requirement has only the customer's words, in the customer's order, and the source positions that are saved cover just those words.
- A requirement has every condition that comes before the first word such as "shall" in its sentence. It only goes without a later condition or a negation in the few cases that [the rule](#a-requirement-retains-its-conditions-and-negations) lists.
- A requirement has every "or" of its sentence, with the words on either side of it.
- A retired identifier only comes back for the same wording, under the same heading and with the same context.
- A requirement is shown as passed only if a pass was recorded for its present wording, heading and context.

These things are only tested:

- **Reading the text is only tested.** That's finding headings, sentences, lists and their items, and telling which words are conditions, deadlines, negations, alternatives, clause numbers or mere punctuation. It goes by fixed lists of words, and no proof notices if it's wrong. A condition in unusual words can be missed. A wrapped line can be taken for a heading, or a figure for a clause number, and its words are then left out of the requirement.
- **That safe splits are made at all is only tested.** The proofs would hold too if nothing were ever split. Nor do they rule out a crash or a hang while a text is broken down.
- **The rest of the page is only tested.** That's marking vague timing, telling which rewordings are the same requirement, recording a result or a note, saving, backups, exports and all that the page draws.

So read the breakdown before you issue it. Every sentence is shown there, including those that gave no requirement.

## The rules

Each rule below says what's proved of it, and a rule that says nothing about that is only tested. Its *limits* are the cases in which it's known to fall short.

| To look up | See |
|-|-|
| What the brief asks for | [The brief's three rules](#the-briefs-three-rules) |
| Why words were left out, cut off, or run together | [Reading the text](#reading-the-text) |
| Why a list has too many items, or too few | [Reading lists](#reading-lists) |
| Why a sentence was split, or wasn't | [Splitting sentences](#splitting-sentences) |
| How a heading or another sentence sets a condition | [Context](#context) |
| What a revision does to identifiers and results | [Editions](#editions) |
| What happens to saved work | [Saved work](#saved-work) |

The rules use these words.

- A *binding word* is one such as "shall", "must" or "should", and a sentence that has one *binds*. A *duty* is one thing that it asks for.
- A *lead-in* is the words that introduce a list.
- A *row* is a heading, or a sentence with any list that it has. The breakdown shows the text a row at a time.
- A requirement's *sentence* is all of its row that's outside any list, along with its own item and the lead-ins to that.
- A requirement's *heading* is all the headings that it's under, as in "Fan › Timing".
- A requirement's *context* is the other rows that the engineer has attached to govern it.
- A *piece* is one of the parts that a split makes. A sentence that *stays whole* is left as one requirement. A split that *starts switched off* says why, and is only made if the engineer switches it on.
- *Twins* are requirements, or rows, with the same words under the same heading.
- A *drawn* test runs on many random inputs.

## The brief's three rules

### Every requirement points to its exact source words, and retains their conditions and negations

#### A requirement has the customer's words

**Proved:** after any number of splits, a requirement has only words of the sentence and the list that it came from, in the customer's order. Every word under a binding word is in some requirement, apart from punctuation, "and", "but" and whatever was read as a bullet or a clause number. Spaces and capitals aside, a wording is those words just as the customer wrote them, and a full stop. The source positions that are saved cover those words, and nothing else but the blanks between them. Its source line is the one that it starts on. An edition is issued with just those requirements, and the text that they came from.

**Only tested:** that cutting a text into words skips nothing but page numbers and running headers, which characters are blanks, the spaces in a wording, and what's highlighted and exported. Drawn texts with odd blanks, Windows line ends and letters of several bytes are followed to the highlights, the spreadsheet and a backup.

#### A requirement retains its conditions and negations

A duty goes without another's condition if it has its own in that place, as in "open if hot and close if cold". Its own has to say when it applies. "For safety", "if possible", "without braking" and "for each task" don't, so "log the fault if hot and, for safety, stop the motor" stays whole. A phrase of the last three kinds only takes the place of another like it. An exception such as "unless idle" and a condition such as "if hot" take each other's place only if the exception comes first.

**Proved of the final requirements:**
- Each has every condition of its sentence that comes before the first binding word.
- It can lack a later condition in just three cases: it has another in its place, it has a binding word after that condition, or the condition comes at the front of a later duty or clause ("and, if hot, open").
- It can lack a negation only if its duty ends before the negation, or it has a binding word after it.
- Nothing in a list's item frees it from the lead-in, or from words after the list.
- If it has a condition, it has any negation just before that, as in "never when idle", and any other word there that was found to modify it, as in "other than when idle" and "5 ms after reset".

**Proved of each split:**
- Each item of a list gets every word around the list.
- Within a sentence, a condition only takes another's place if it's in the piece's own duty, and only a clause with its own binding word starts afresh.
- A condition that opens a duty goes to the later duties of the same "shall", and one that opens a clause goes to the later clauses.
- A phrase between commas that's found after "and" or "but" is kept as a condition is.

**Only tested:**
- The kinds of condition are told apart, and the rest of a condition stays with its first word, which is all that the proofs follow.
- An "and" inside a condition isn't cut.
- "Shall not A and B", "only A and B", "other than A and B" and a list of conditions stay whole.
- A split starts switched off if it would share the condition of a closing prohibition, as in "shall log and shall not restart unless asked".

**Limits:**
- A condition doesn't carry from another sentence or a heading by itself. In "If hot, the unit shall halt. It shall log the fault.", the second has none, though it would with "also" or "then". Nor does the heading "In safe mode" carry, or a later "Exception: …". Those have to be attached as [context](#context).
- Two conditions that say when are taken to be rivals, so "log the fault during boot and halt if the key is held" gives each duty one.
- An "and" is taken to be inside an "if" if a plural or a verb such as "misses" suggests it, and the "if" isn't repeated. So "halt if tasks overrun and miss the tick when busy" stays whole, but with a second "if" it's split.

**These splits are wrong, and start switched on:**
- A list of conditions is split if an item has a word such as "must", "will" or "needs to", so that one condition alone seems to be enough.
- A duty can get a condition that isn't its own, even the opposite one. That happens in "When the door opens, it shall stop and shall restart when the door closes", in "If hot, it shall stop the pump, and if cold, start the fan" and in "It shall log every command; the fan shall run if hot".
- An exception after "besides" or "but" can become a duty, as in "accept all commands but reset and halt".
- A closing "in an emergency", "any time the door opens", "immediately", "for 5 s" or "every second" stays with the last duty alone.

### Alternatives joined by "or" are never split

**Proved:** after any number of splits, a requirement has every "or" of its sentence, with the word just before it and the word just after. No switch overrides this, so "shall log A or B, and shall halt" stays whole too.

**Only tested:**
- The rest of each alternative stays with its "or".
- Alternatives are kept together by "one of the following", "at least two", "; or, failing that,", an "or" between items or at the margin after them, and a next sentence starting "Alternatively". So are they by a sentence straight after a list that opens with "Either" or "Any one".
- If a list's last item has an "or", and the item before ends in a comma, the list starts switched off.

**Limits:**
- With no comma, the bullets "CAN" and "SPI or USB" are two duties.
- The "or" of "5 ms or less" doesn't count.
- "Either channel shall halt" holds a list before it too, as does a capitalized "Either" further on in its last item, or in a middle one that has no "or".
- Bullets with no lead-in are separate sentences, which a later "Either" or "Any one" doesn't gather. In "a) …. b) …, or c) …." the first is a duty by itself.
- The numbered clauses after "…one of the following requirements." are separate duties, and so are the items after "chosen from:".

### A retired identifier is never given to a different requirement

An identifier is *retired* once an edition is issued without its requirement. A requirement that's unchanged keeps its identifier, and so does one whose context alone changes. [Editions](#editions) says how a rewording is matched, and what becomes of the identifiers of an edition that's taken back.

**Proved:**
- Whatever is done to a specification, a retired identifier can come back only for the very same wording under the same heading with the same context. Once it's back, it can be reworded like any other.
- No two requirements of an edition are given the same identifier.
- A requirement with the same wording under the same heading keeps its identifier in the next edition, whatever its context is and whatever matches the engineer overrules. The proof lets twins change places. It needs the saved identifiers to agree with the last edition. The page keeps them so, and refuses a backup in which they don't, but it trusts what's already in the browser's storage.

**Only tested:** that the same sentence gives the same wording again, and that a requirement which moves to another heading keeps its identifier.

**Limits:** the rule is about one saved specification. A restored backup is a separate copy, which numbers on from where it was made.

## Reading the text

All of this section is only tested. The rules for full stops, wrapped lines, numbers and pages are tested on drawn texts too.

### A sentence is a requirement if it has a binding word

It binds as firmly as its firmest word. "Shall", "must" and "needs to" are mandatory, "should" and "ought to" are recommended, "will" is expected, and "may" is permitted.

**Limits:**
- The word "cannot" doesn't bind, so "The unit cannot open the door" is no requirement. Nor is "A watchdog is required".
- Beside a "shall", "will" only binds straight after "and" or "but", so "shall log and the host will retry" is one mandatory requirement.
- "Tasks with no deadline may be delayed" is taken to be mandatory.

### A sentence isn't cut inside a quotation, or at a known abbreviation

That covers a quotation in double, single or angle marks that opens within a sentence and is closed, wherever it wraps. An abbreviation that comes before a name, such as "Aux.", "Ext." or a capitalized "App.", only ends a sentence before a *plain opening* such as "The", "If" or "In flight". One such as "max." also ends it after a figure, or if both sides have a binding word. A line with a plain opening needs no full stop before it.

**Limits:**
- The abbreviations are fixed lists, in reading/abbreviations.stet. Any other cuts its sentence if a capital follows, and can lose a negation or a condition that way. So can "the max. Torque" between two binding words.
- "…shall close the App. Tasks shall wait." is read as one sentence, and so is "See the app. Tasks shall wait."
- A quotation has to close before the next blank line, and one in single marks ends at a plural's apostrophe. One that opens a sentence is still cut into sentences, unless a word in lower case follows it.
- A sentence that starts in lower case or with a figure is read as part of the one before, and can get its condition, as "mq_receive shall…" and "64 levels shall…" do. Lines copied from a table run together in that way, and a last column such as "Test" starts the next line's wording.
- A sentence with "instead" in it, or one that opens as "This controller shall apply…" or "In this system" does, is joined to the one before even if it has its own number. Each can then get the other's condition.

### A sentence keeps its words wherever it's wrapped, at 56 columns or more

A line is *full* if the next line's first word wouldn't have fitted on it in 56 columns. A full line that looks like a heading is read as the start of a sentence. It's still a heading if a blank line, a subheading or a plain opening follows it, or if it has a chapter's number such as "3" and no plain opening of its own.

**Limits:**
- A long heading straight above "Tasks shall…" goes into that requirement's wording, even if it's numbered "3.1".
- In a narrower text, a first line with no binding word is taken for a heading if the next starts with a capital. At any width, so is one that's numbered like a chapter, as in "3 Partitions other than the…".
- A name that looks like a plain opening, such as "The Hague", starts a new sentence if it starts a line.
- A wrapped line that starts with "(b)", or with a dash or a plus and a space, is taken for an item, apart from the minus of the next rule.
- A blank line ends a sentence, even before a figure.

### A figure that starts a line is kept, with its minus

A number is only left out if it's plainly a clause number. Before a known unit, as in "10 Mbps" or "2.5 A for", it's always a figure. In an unfinished sentence, after a colon or in a list with no bullets, it's a clause number only if what follows it opens a sentence or an order, has a binding word of its own, or is a heading over something, or if it's one of a series such as 3.1 and 3.2. After a full line, "10.", "(3)" and "B." are kept too, unless they're in a series.

A hyphen or a dash before a number is a minus, and not a bullet, if the line before ends in a word, isn't a heading, and neither neighboring line is a bullet.

**Limits:**
- At the start of a sentence, "2.5 A loads shall" loses its figure, since it looks like "3.2 A task shall". So do the items "802.1 Bridging" and "802.2 Link", which are a series.
- A last item such as "4 Digital input" is taken for a heading if a sentence follows it, and so is "4 Timers" in chapter 3, unless the item before has a figure too.
- A heading such as "4 Diagnostics" or "4 CAN bus" is taken for a last item if neither chapter 3 nor 5 is there and no extra blank line sets it apart.
- The minus is lost in "• It shall run down to" and then "- 40 C", or if the next line is a bullet. A neighboring line counts as a bullet if it's one of an item's later lines, or if it starts with another such minus that doesn't follow a word such as "to".
- A blank line before a minus ends the paragraph, unless the line before ends in a word such as "to".
- A list of one item such as "- 40 tasks", with no colon before it, keeps its dash.

### Page numbers and running headers are skipped

Where the pages break changes no requirement, heading or source word. A line such as "Page 3 of 10" is skipped. So is a running header, wherever it comes, which is a repeated line with no binding word that stands next to two or more page numbers, blank lines aside.

So that no condition is lost, these lines are never taken for a header:
- one that opens with a condition or an "or";
- one that starts in lower case and is an item, ends in punctuation, or has a condition, a limit, a negation or an "or";
- any other that has one of those four, if it's an item, ends in a comma, a semicolon or a colon, or says "apply".

So "Uncontrolled when printed" is skipped, and "If printed, this copy is uncontrolled" isn't.

**Limits:**
- After blank lines, a capital or a number only goes on with the sentence if the line before is long, or ends in a comma or a word such as "the" or "unless".
- A header is read, and can end up in a wording, if it changes from page to page or if another of its lines comes between it and the page number.
- A real heading or item that falls beside two page numbers is skipped.

### Headings nest by their numbers or their Markdown levels

A heading with neither is under the last numbered one. The document's title is left out of a requirement's heading, and so are the numbers, even in Markdown.

**Limits:**
- A number before a unit or a word in lower case, as in "## 5 ms tick" or "## 3.1 mq_send", may be a figure, and stays in the name.
- A heading that ends in "A", as "3 Channel A" does, is missed, so what's under it gets the heading and the context before.
- "4. Safety" after the items "1." and "2." becomes one more item.
- A bullet with no words joins the list after it to the heading above. After a lone "#" it crashes the page, and a first draft with that in it can only be deleted.

### A timing with no number is marked as vague

A phrase such as "promptly" or "negligible jitter" is marked, and becomes a question for the customer.

**Limits:** it isn't marked if the vague word comes after its noun, as in "The jitter shall be negligible", and nor is "as soon as reasonably practicable".

## Reading lists

All of this section is only tested, on drawn lists too.

### Each item is a requirement, with its lead-in and what follows the list

A list can have bullets, letters, clause numbers or none. With none, either all of its lines have a binding word or none has. A condition or an "or" at the margin after the last item is about the whole list, even if it has only wrapped there after a comma.

A sentence that binds and ends in a full stop leads in to a list as a colon would, if it says "these" or "following", or if its first item is a plain order, or has a letter and is neither a duty nor a statement. The wording keeps that full stop.

**Limits:**
- If the last item's line has 60 characters or more, it's taken to have wrapped, so a condition at the margin such as "during a test" goes to that item alone. An indent counts, and a letter such as "é" counts as more than one.
- With no bullets, the rest of a wrapped item can become an item of its own, if the line before has fewer than 60 characters.
- With no bullets and no colon, only plain orders are items.
- A paragraph with no full stop is taken to lead in to any bullet after it.

### Where a list's end is unclear, it gets an extra item and doesn't lose one

Under a lead-in that binds, items with no bullets go on over blank lines. They end at a paragraph that binds, a statement such as "It is small.", a numbered or Markdown heading, or a heading after items that had full stops or no blank lines between them.

**Limits:**
- After "CAN" and "SPI" with blank lines between, the heading "Timing" is one more item, and so is a statement with no verb such as "is" or "applies".
- Items that have a binding word of their own end at a blank line. So after "When the door is open, the following apply:" only the first such paragraph gets the condition, and no row is marked.
- A note at the margin between two items ends the list, and the later items are left out or lose their lead-in.

### A bullet with no more indent doesn't run into the item before

A bullet or a letter of another style stands beside the nearest item or lead-in that binds, if it binds itself. If it doesn't, it's the list's next item, so long as it's the only one in its style or the item before ends in punctuation.

Where a bullet that binds leads in to bullets of the same style and indent, its list ends before the first that has a binding word of its own. A binding word isn't a bullet's own if it comes straight after "that", "which" or "who", or if the bullet opens with a plain order such as "log the fault". But if the lead-in has a condition, a limit, a negation or a choice, and its very first item binds, the list doesn't end, so that no item loses that.

**Limits:**
- A bullet of another style is inside the item before if that ends in a colon or "that", or is a bare condition, or if the bullet comes between two items that don't both bind. So is one that doesn't bind and may complete the item, as "the time" does after "log". So are two such as "- USB" and "- I2C" after "b) SPI".
- Among bullets of one style, "tell the host it must wait" ends the list, and that item and those after it lose their lead-in and its condition. A bullet such as "When hot:" whose own first item binds ends it too.

## Splitting sentences

A sentence is split at "and" between clauses, verbs or objects. The brief's rules on conditions, negations and alternatives hold of every split, and so do those below. If any one of them refuses a split, no switch makes it, and if any doubts it, it starts switched off. Where there are several reasons, the page shows just one.

### No requirement gets a later clause's binding word without that clause's subject

That holds as far as the words show a subject. They're those between the clause's "and" and its binding word, and they're read in one of these ways.

- **A subject with a condition after it** keeps that condition, and earlier clauses go without it. So "the pump shall stop and the current during start-up shall be low" gives "The pump shall stop".
- **A phrase with no comma** is never split off unasked, if it opens with a condition, a limit, a preposition, "thereafter" or "therefore", after any adverbs. Switched on, the piece takes the earlier subject, and keeps the phrase: "The bootloader if the check fails shall erase the image". The same goes for other words that plainly hold no subject, as in "and thus shall" and "and by default, shall", and for a phrase after a mere semicolon.
- **A phrase and then a subject** starts switched off too, and keeps that subject: "On reset the host shall clear the log". The sign of a subject is a "the", "a", "an" or "it" that follows neither a preposition nor the words that open a condition or a limit. After a semicolon, so is a plural that the phrase can do without, as in "; during boot interrupts shall".
- **An unclear subject** keeps the sentence whole. The limits say which those are.
- **Any other words** are taken for the subject.

**Proved of each split between clauses:** every piece has a binding word to itself. A piece with no subject of its own is never cut off from the subject of an earlier clause. A binding word in a shared ending, other than in an example or a description, comes with a subject of its own, if any later clause has one. Once a phrase is found to have no subject, what's proved of a phrase between commas after "and" holds of it too.

**Only tested:** where a clause starts, that a binding word isn't a condition's own, which splits start switched off, which subject a piece takes, and whether the words before its binding word really are a subject. The proof takes any word for one, other than an adverb or a phrase that was found after "and". Drawn sentences of up to four clauses are checked by how they were built.

**Limits:**
- A subject is unclear if it could be a verb or a delay ("and restart after reset shall", "and 5 ms after reset shall"), or if the binding word could be the condition's own ("and the time when the host must wait"), or if a lone comma follows it ("and the time, shall"). So is one that may be an object or a duty with a clause inside it ("and the cause that the host shall read", "and halt should power fail").
- A binding word other than "shall" or the one before may go on with an earlier "if" or "that", unless a comma comes between. So "shall halt if the fan is off and the pump must run" stays whole.
- The sentence stays whole if the condition after a subject has an "and" in it and isn't between commas, or if another subject's clause follows.
- It stays whole if a later clause may fall under an opening phrase, or if the phrase may go on from a subject ("and the data in RAM and in flash shall").
- A subject is wrongly found in "and if the host sends a frame shall reply", so switched on, that piece has none. The one in "and on reset each host shall" and in "and no more than 5 tasks shall" is missed, so those get the earlier subject as well.
- A later clause with no "shall", "must" or "should" ("and the host will retry") stays with the duty before it, and is only told from an object by a verb such as "will", "can" or "is".
- A subject with an "and" in it can be cut there if the duty before it has an object, by a split that starts switched off. Switched on, "log the fault and the fan and the pump shall stop" gives "log the fan".

### A phrase between commas stays with all that it governs

Whatever its words are, such a phrase is never a requirement itself. If it speaks of an order, as "in turn" does and "in order to" doesn't, the split starts switched off.

- **Straight after a binding word,** it's in every requirement that answers to that word. "Shall, on an alarm, stop and brake" gives "on an alarm" to both duties.
- **After "and" or "but",** it's never parted from the duty or the object that it opens. That covers "shall A and, by default, B", "shall A, and by default, B", and a phrase after "and then" or "and also". It's kept as "if hot" would be, except that it doesn't take the place of another duty's condition. It goes with the last duty if it opens that one, and with all the duties of a "shall" that it comes before. If more duties may fall under it, the sentence stays whole, and if it opens an object, the objects do. Where it comes to follow another phrase, one comma stands between them.

**Proved of each split within a sentence, however the switches are set:**
- A piece gets the whole of a phrase that was found after a binding word, if it gets the word before. A sentence in which such a phrase's end was found unclear isn't split, apart from its list.
- A piece gets the whole of a phrase that was found after "and" or "but" if it gets the word after, or if the phrase comes before all the parts, and otherwise none of it. The only pieces that go without it are earlier ones, and later clauses with a binding word of their own.

**Only tested:** finding a phrase and where it ends, that it's never a piece by itself, which phrases speak of an order, which splits are still made, the commas, and that "and, by default, shall A and shall B" stays whole.

**Limits:**
- After a binding word, the phrase ends at the first comma that a verb could follow. If there's none, or a later one could end it too ("shall, on start, reset and shutdown, log…"), the sentence stays whole.
- After "and", it ends at the first comma that no other phrase follows. If it has a series in it ("and, for tasks, timers and queues, halt"), it stays with the duty before it too, or the sentence stays whole.
- A negation, a condition or an "or" in a phrase still counts as one. So "shall, at no time, A and B" and "shall A and shall, if hot, B" stay whole, as does a sentence whose phrase after "and" has an "or" in it. And "and, for example," starts an example.
- With no comma straight after ", and", words that could be the next duty, the next subject or the last of several objects are read as that, as in ", and each night, shall halt". A preposition there starts a phrase if a duty or an object follows its comma, so "run on ARM, and on x86, log the fault and halt" stays whole.
- An "and" that may be inside a condition isn't cut ("if tasks overrun and, as a result, block the bus").
- A phrase after "and" that lacks either comma isn't protected unless it was read as a condition, or is all that comes before a later binding word.

### A closing deadline or period is shared, and no other limit is

A *deadline* is "no later than" or "not later than" with whatever follows, or "within", "in", "in less than" or "in under" with a number and a unit of time, which can be ticks or cycles. A *period* is one such as "every 100 ms". Any other "within", and "no more than", "not less than" or the like, is an *amount*.

| The last duty closes with | The split starts | Once it's split, that goes to |
|-|-|-|
| A deadline with "within" or "no later than" | On | Every verb |
| Any other deadline, or a period | Off | Every verb |
| An amount | Off | The last verb or object alone |

A deadline or a period isn't shared if an earlier verb has a limit or a condition of its own. A closing condition after an amount still goes to every piece.

**Proved of each split within a sentence:**
- A deadline in the last duty goes to every piece, unless an earlier duty has a limit or a condition, the last is a clause, or the deadline is in front of that duty or inside its condition, example or phrase.
- A deadline or a period in front of a duty goes to every later piece that has none of its kind. No piece gets one without its figure, such as "5 ms". A sentence that can't be split that way stays whole, as "Within 5 ms the fan shall stop and the pump shall start" does.
- Words of a sentence's ending that were set aside for the last piece go to no other.

**Proved of the final requirements:**
- A deadline or a period before the first binding word is in each that has no other of its kind.
- A deadline that closes a series of duties is in them all, if no other binding word, limit or condition comes between the sentence's first "shall" and it, and it isn't in an example or a description.

**Only tested:** that a closing period is shared, that an amount isn't, which splits start switched off, telling the kinds of limit apart, and finding where one ends, such as after "of the fault".

**Limits:**
- The words "at most 32 kB" aren't read as a limit, so they go wherever the words around them go. Nor is "in 1 ms steps", though it takes a fixed list of words such as "steps" to tell.
- "Below 5 bar" is read as a condition, so its split starts switched off, and shares it if switched on.
- A limit inside a condition is shared with it. If it only may be inside one ("keep the load during boot within 2 kg"), or has an "or" in it, the sentence stays whole.
- In "no more than 5 frames every 10 ms", the period is part of the amount.
- A clause with its own "shall" keeps its own limit, and is split without asking, unless an "at" leads up to that.
- A closing deadline in brackets keeps the sentence whole, and so do objects that each have their own, as in "send the log in 5 ms and the status in 9 ms".
- At the margin after a list, only a deadline with "within" goes to every item. The last item alone gets "in under 5 ms".
- A deadline after a mere comma is read as closing the duty before it, unless a duty plainly follows it. So "log the fault, within 5 ms stop the motor and apply the brake" stays whole.

### A closing phrase with "on" or "at" is never taken from a bare duty unasked

If the last duty or object has such a phrase, and an earlier one has neither such a phrase nor a condition of its own, the split starts switched off, even if "shall" is repeated. Switched on, the phrase stays with the last. So "stop the motor and apply the brake on an emergency stop signal" waits for the engineer, and "stop the motor on overcurrent and apply the brake on overspeed" gives two requirements.

**Only tested:** all of this, on drawn sentences too.

**Limits:**
- The rule goes by the two words alone. It asks about "run on ARM", "at most 32 kB" and an "on" inside an example or a description too, and takes an earlier "turn on the lamp" to have a phrase of its own.
- A known condition such as "on reset" is shared, and so is a phrase that closes what the pieces share, as in "detect and report overruns on the bus".
- After bare verbs, as in "halt and restart on overcurrent", the split starts switched off and shares the phrase if switched on.
- A phrase in a list's last item, or at the margin after it, is that item's alone.
- A split that's in doubt for another reason gives that one.

### An example or a description is never a requirement by itself

Within a sentence, each stays whole with the thing that it's about, and no switch parts them. The sentence's other duties are still split off.

- An *example* is what follows "such as", "e.g.", "i.e.", "for example" or "for instance".
- A *description* is a phrase after an object and a comma that opens with "including", "namely", "like", "especially", "in particular", "other than", "apart from" or "which". So is one that opens with a preposition, unless the first object does too, as in "run on ARM, on RISC-V and on x86".

**Proved:** however the switches are set, a split within a sentence gives a piece the whole of an example or a description that was found if it gives it the word before, and otherwise none of it.

**Only tested:** finding one and where it ends, and that the other duties are split off.

**Limits of both:**
- Unless it's in brackets, it runs on to what's plainly the next duty, or to a closing condition. So a later object or an unclear verb stays with it, as in "record the cause, e.g. a stall, and the time".
- An "or" or a condition inside it keeps the whole sentence together.
- A bulleted list after "such as" or "including" is still expanded, with those words in each item. One after "other than" or "apart from" stays whole.

**Limits of examples:**
- One that may run on into the next clause's subject keeps the sentence whole.
- A sentence that starts "For example" stays whole, and is still a requirement if it binds.
- Words *before* a closing "for example" aren't read as an example.

**Limits of descriptions:**
- Earlier objects are split off only if an "and" comes before the described one. That split starts switched off if the phrase has a preposition that may be meant for them all, as in "send the log and the status, to the host" or "encrypt the log and the configuration, with AES-256".
- The series "run on ARM, with an MMU, and on x86" is misread. With no comma, "buses including CAN" comes under the next rule.
- A preposition that's read as a condition ("on reset", "for each task", "without") opens no description, and is shared as any closing condition is. Nor does one that leads up to an amount ("to within 2 kg"), which is left with the last piece.
- An amount inside a description starts the split switched off, or keeps the sentence whole if the object is shared.

### What an object contains is never split off unasked

That covers "including", "containing" and "comprising", and any other word that ends in "ing" and is followed by "a", "an", "the", "its" or "their", other than the duty's own verb. If such a word has no comma just before it, and an "and" between objects comes after it, the split of those objects starts switched off. Switched on, where the word is in the first object, each piece keeps the words up to it and the word itself: "a report containing the time", "a report containing the cause". The sentence's other duties are still split off.

**Only tested:** all of this, on drawn sentences too.

**Limits:**
- The word has to be among the objects, so one in a subject, a condition, brackets or a list's lead-in doesn't count. Nor does "listing faults", which has no article.
- Switched on, a word in a later object shares nothing, so its last items become objects. One in the first object goes to every piece even if the objects were separate, unless each has its own, as in "the log using the key and the image using the token".
- A last item that looks like a verb is read as a duty, unless the first does too ("including start and halt").
- A split that's also in doubt for a closing limit, an order or a word such as "both" gives that reason.

### A switch goes by its sentence's words

**Limits:** a switch is back as it was proposed, unannounced, once any of those words changes. It sets the same sentence under every heading.

## Context

### A requirement has all of its context, which points to its exact source words

Its context is the whole of each other row that's attached to its own row or to a heading above it, each once, in the text's order. That's the customer's words on one line, without clause numbers or skipped page lines. It isn't passed on from row to row, and nothing is attached by itself.

**Proved:** a requirement's context is just the other rows that are attached to its row or to one of its headings, each once and in order, however its sentence is split. Each is in the customer's words, spaces and capitals aside, and its source positions cover just those words. An edition is issued with that context.

**Only tested:** finding rows and the headings above them, which words are clause numbers, finding the rows that an attachment stands for, and what's shown, lit up and exported. Drawn sessions are compared with a plain model.

**Limits:**
- A Markdown title stands for the whole text. A title or a heading with no number or level only stands for what comes before the next heading, and the dialog says how many requirements each is over.
- A heading with no words can't be used.
- The numbers of a list's items, such as "1)", count as clause numbers, so context leaves them out and renumbering them lapses no result. Bullets and letters stay.

### A row that may govern others is marked until it's attached

That's a heading, or a sentence with no binding word, that has a word that's read as a condition, or "apply", "applies" or "exception". A mark holds nothing up.

**Only tested:** all of this.

**Limits:**
- The rule goes by those words alone. It misses "Day mode follows", "Maintenance only", "Exceptions", "not applicable" and a limit such as "within 5 ms", and it marks "The lamp is off during boot" and "Paint is hard to apply".
- A row that binds anywhere is never marked, even if the next "It shall…" depends on it. Nor is a sentence such as "This does not apply during boot" or "These apply only in flight" straight after one that binds, since it's read as part of that row.
- A row that's attached once loses its mark, even if it governs more. One that only has others attached to it keeps its mark, and so does one whose attachments are all loose, as the next rule calls them.

### No edition is issued without an attachment that the engineer made, and none moves to other words unasked

Only removing it, dropping it or discarding its draft takes one away. When the text changes, an attachment carries over if each of its rows occurs exactly once with the same words under the same headings, in both the old text and the new. Any other is *loose*. It gives no context, and issuing is refused until it's pointed at rows of the new text or dropped.

**Proved:** no attachment goes or changes its words, unless the engineer removes it, points it elsewhere or discards the draft. Removing or pointing one leaves the others. An edition is issued with just its draft's attachments, and none of them is loose. Carrying one over follows a row just when it occurs once in each text, and then to the same words under the same headings.

**Only tested:** that pasting carries them over between the right two texts, that clause numbers, line wraps and page breaks make no difference, that discarding restores the issued ones, and reloads and backups.

**Limits:**
- Any change to the text, even in a draft, loosens the attachments of a row that has a twin. So does a wrap that makes the text read as other rows, such as a short "These apply only in" before a line that starts with a capital, where the first line is taken for a heading.
- An attachment also comes loose if a newer version of the page cuts its rows differently.
- A loose attachment keeps whichever of its rows did carry over, and either can be pointed elsewhere.
- It stays loose until the engineer acts, even if a later edit restores its rows. So after pasting the wrong text, discard the draft. A first draft can't be discarded, and each attachment has to be pointed again.

## Editions

### A reworded requirement keeps its identifier

The page proposes each match, and the engineer can overrule it in *Changes*, or join any two with *It's a rewording of…*.

A rewording with a different subject is only proposed if it looks like a renaming: no requirement of the new edition has the old subject, and none of the last edition had the new one. Articles, capitals, conditions and a "no" aren't part of a subject, and "it" or "they" matches any.

Twins each keep the identifier that had their context. A twin whose context changed keeps the identifier whose context has the most rows in common with its own, or else the one in its old place. A requirement that gets the context of a retired twin keeps its own identifier, unless another twin can have that. Overruling a match for a twin leaves those with other context alone, and has to be done again if its context changes.

**Only tested:** all of this, on drawn editions too.

**Limits:**
- A match across a negation stands, so "shall open" passes its identifier to "shall not open" unless that's overruled, and the result lapses.
- Two like requirements can swap identifiers and notes if one's new figure is the other's old one, as when 10 and 20 ms become 20 and 40 ms, unless that's overruled. That happens across headings too.
- A subject is the words before the binding word, so "each task" isn't "every task". Of a series of subjects, only what follows the last comma counts.
- If the fan's only requirement gives way to a like one about a new pump, that looks like a renaming.
- A condition with no comma or article after it is taken for part of the subject, as in "if hot channel A shall", and so is a phrase that isn't known for one, as in "the monitor on overcurrent shall".

### A result only counts for what was tested

A result *lapses*, and its requirement is to retest, if the requirement is reworded, moves to another heading or has its context changed. So renaming a chapter lapses the results under it, and renumbering it doesn't.

**Proved:** a requirement in the checklist is passed only if a pass was recorded for its present wording, heading and context.

**Only tested:** recording a result or a note.

**Limits:**
- "It shall stop" under one heading is always one requirement, whatever "it" is. So if two such sentences swap figures, each pass goes with its figure to a part that wasn't tested for it.
- While a draft rewords hundreds of requirements, recording a result or typing a note is slow. With 2,000, each key takes 2 s or more.

### Taking an edition back changes no edition before it, and issuing it again untouched gives the very same checklist

The draft has the edition's text, switches, attachments and overruled matches. Meanwhile the identifiers, the checklist and the exports are those of the edition before, and no result or note is erased.

An identifier that only the taken-back edition had is *pending* while the draft stands. It's matched as in a revision of that edition, so a corrected requirement keeps it and its note, and is to retest. *Changes* shows each such rewording, which can be overruled. The identifier may be in somebody's spreadsheet already, so once the draft is discarded, or is issued without it, it's retired.

**Proved:**
- Taking back removes just the newest edition, and does nothing while there's a draft. Otherwise it's only refused if the page now reads that edition differently, or the one before can't have its identifiers back.
- The draft has the edition's text, switches and attachments, and the overruled matches that were saved with it.
- An identifier is only pending while a taken-back draft has it and no issued edition does. One that's retired never becomes pending, so long as the saved identifiers agree with the last edition.
- No note changes, and no result is made up, dropped or moved to other words or context.
- Issuing it again untouched gives the same text, requirements, identifiers, results and notes. That holds of any edition that this version issued, and of an older one that has no loose attachment and left each unchanged requirement its identifier. But if the page finds that an older version named the headings of the edition before differently, the proof doesn't say that the results still count.

**Only tested:**
- Once the draft is changed, the pending identifiers go where a revision would put them, on drawn corrections too.
- The edition before can always have its identifiers back, unless a backup was edited by hand.
- Headings that are named differently are found and keep their results, and the overruled matches of an older edition, which didn't save them, are worked out.
- A taken-back draft outlasts reloads and backups. Drawn sessions take back and issue again at every edition.

**Limits:**
- An identifier that the edition only brought back from retirement is retired again at once, so rewording its requirement gives a new one.
- What the edition before has word for word keeps that edition's identifier. A draft that's edited to be the edition before ends, as if it were discarded.
- A retired identifier's result and note are kept, but the page doesn't show them.
- A result that was recorded for the taken-back edition has replaced the one before.
- Once the draft is changed, even by a blank line, or a match is overruled, twins with the same context may swap identifiers and results.
- An edition that a newer version of the page breaks down differently already has a draft, so it can't be taken back.

## Saved work

### An issued edition never changes

If a newer version of the page breaks an issued text down differently, the issued edition and its checklist stay as they were, and the new breakdown appears as the next draft. Work that was saved while a Markdown heading's number was part of its name has that number taken out as it's opened.

**Proved:** nothing that's done to a specification changes an issued edition, though the newest can be taken back.

**Only tested:** saving, backups, taking the numbers out of older work, and that a result outlasts a newer version of the page naming the same headings differently.

**Limits:**
- An earlier version of the page can't read what this one saves.
- If two tabs save at the same instant, the later save wins.
- If one tab takes an edition back while another has *Paste a revision* open, that paste replaces its text unasked.

## The code

The table leaves off each file's ending, .stet. Tests are in .tests files, beside the code that they check.

| In site/src | What it does |
|-|-|
| **reading/** | **Turns text into rows of words** |
| words, span, spelling | Cuts text into words, and spells words out again from the source |
| lexicon, cues, phrases | Holds the tests on words: on one word, on a few before they have roles, and on a phrase after |
| roles, conditions, limits, timing | Gives each word its role, tells the kinds of condition and limit apart, and finds vague timing |
| lines, pages, figures | Reads lines and their bullets or numbers, skips running headers, and tells a figure from a clause number |
| layout, blocks, wrapping, items, nesting, headings | Joins lines into blocks. layout.stet runs the rest, which find wrapped lines, items, how lists nest, and headings |
| passages, abbreviations, quotations | Cuts blocks into sentences, and gathers each with its list |
| outline, text_rows | Finds the headings above each row, and the rows that can be attached |
| **splitting/** | **Breaks a row into pieces** |
| breakdown, pieces | Tries each split in turn, and records what became of it |
| lists, clauses, verbs, nouns, endings | Proposes the splits, and how much of the ending they share |
| asides, openers, examples, descriptions, phrase_ends, bare_proposals | Finds the phrases that stay whole, and proposes splits around them |
| subjects, embedded, amounts, closing_phrases, exclusions, holds | Finds the reasons to doubt a split, or to refuse it |
| forks, audit | Decides. `forks.divide` checks each split, and `audit.check` holds each new piece against its whole sentence |
| promises, guarantees | Says what's proved of one split, and of the final pieces |
| **tracking/** | **Keeps requirements from one edition to the next** |
| specification, specification/ | Holds all that's saved for a customer, with a part each for editing, issuing, taking back and saving |
| requirements, attachments, drafts, editions | Defines those four things, and carries attachments over |
| matching, actors | Proposes which identifiers to keep, by wording and by subject |
| register, numbering, pending | Decides. `Register.issue` gives out identifiers, and pending.stet says which are in force, pending or retired |
| checklist, exports | Records results and notes, and writes the exports |
| heading_numbers, golden/ | Upgrades older work. The tests' old backups are in golden/ |
| **At the top** | **Makes the page** |
| analysis, highlights | Runs the stages, and colors what they found |
| app, desk, views/, samples/ | Holds the page's state, its views and the sample text |

The page uses Stet's look, data_table, diff_view, uploads, icons, dialog, combobox, toasts, tabs and menus. A row's attachments are a plain list and not a MultiSelect, which would put a field under every row. It leaves out panes, since each sentence has to stay level with its requirements, and tooltips and shortcuts, since every control has a visible label and there are few commands.
