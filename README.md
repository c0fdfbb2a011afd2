# Shall

A web page that breaks a customer's specification into single numbered obligations, and keeps their identifiers stable from one edition to the next. It has no server, and saves its work in the browser. It's written in Stet, whose pages are experimental.

    stet run --watch    # serves the page; needs Node 22.15 or later
    stet prove          # proves the claims
    stet test           # runs the tests; the page tests need Chromium

## Using it

1. **Paste** English prose, open a text file, or press *Try a sample*.
2. **Read the breakdown.** Four stages find binding words, expand lead-ins over their lists, propose splits at "and", and mark vague timing. Point at a requirement to light up its source words. Each split has a switch, a doubtful one starts switched off, and one that's refused says why.
3. **Attach context.** Where a heading or another sentence sets a condition, press its *Attach to…* and pick the sentence or the heading that it governs. Rows that may need this are marked. Each attachment is listed under the row that was attached, where it can be removed.
4. **Issue the edition.** That fixes its identifiers. Until then it's a draft, and uses none up.
5. **Work through the checklist.** Pass or fail each requirement, and export a spreadsheet, Markdown, or the timing questions for the customer.
6. **Paste a revision.** *Changes* shows what becomes of each identifier, and lets you overrule a match before you issue it. A result lapses if its requirement is reworded, moves to another heading or has its context changed. An attachment that can't be carried over is *loose*, and has to be pointed at the new text or dropped first.
7. **Take back an edition** that was issued by mistake. While there's no draft, *Take back edition N* asks, and then turns the newest into the draft again, under the same number. Meanwhile the checklist and the exports are those of the edition before. Correct the text or attach what was forgotten, and *Changes* shows what becomes of the identifiers that the edition added, as it does for a revision.

If a newer version of the page breaks an issued text down differently, the issued edition and its checklist stay as they were, and the new breakdown appears as the next draft.

The *Specifications* menu switches between customers' texts and downloads a backup. Open a backup from *Start another*. An earlier version of the page can't read what this one saves.

## The rules, and how each is kept

English is read by rules of thumb, so those only *propose* a split or a match, and small proved functions decide. `forks.divide` checks each split, `audit.check` holds each new piece against its whole sentence, and `Register.issue` gives out identifiers. The first two run on every split, and refuse one that would break a rule. So what's proved of splitting holds however the switches are set, but it would hold too if nothing were ever split. **That safe splits are made at all is only tested.**

The proofs about splitting start from the text as the page has read it. **That reading is only tested:** finding headings, sentences, lists and their items, and telling which words are conditions, deadlines, negations, alternatives, clause numbers or mere punctuation. It goes by fixed lists of words, and no proof notices if it's wrong. A condition in unusual words can be missed. Within the limits below, a wrapped line can be taken for a heading, or a figure for a clause number, and its words are then left out of the requirement. That's why every sentence is shown beside what came of it, including those that gave nothing. The proofs also don't rule out a crash or a hang while a text is broken down.
- Limits: "cannot" doesn't bind, so "The unit cannot open the door" is no requirement. Beside a "shall", "will" only binds straight after "and" or "but", so "shall log and the host will retry" is one mandatory requirement. "A watchdog is required" is no requirement either, and "Tasks with no deadline may be delayed" is taken to be mandatory.
- A sentence that starts in lower case or with a figure is read as part of the one before, and can get its condition, as "mq_receive shall…" and "64 levels shall…" do. Rows copied from a table run together in that way. A sentence with "instead" in it, or one that opens as "This controller shall apply…" or "In this system" does, is joined to the one before even if it has its own number, and each can get the other's condition.
- A heading that ends in "A", as "3 Channel A" does, is missed, so what's under it gets the heading and the context before. "4. Safety" after the items "1." and "2." becomes one more item. A bullet with no words joins the list after it to the heading above. After a lone "#" it crashes the page, and a first draft with that in it can only be deleted.
- Vague timing isn't marked if the vague word comes after its noun, as in "The jitter shall be negligible", and nor is "as soon as reasonably practicable".

A list can have bullets, letters, clause numbers or none, and a condition or an "or" at the margin after its last item is about all of it, even if it has only wrapped there after a comma. But if the last item's line has 60 characters or more, it's taken to have wrapped, and a condition such as "during a test" goes to that item alone. With none, either all of its lines have a binding word or none has. A line that plainly opens a sentence needs no full stop before it. All of that is only tested too.

**A sentence isn't cut inside a quotation, or at a known abbreviation.** That covers a quotation in double, single or angle marks that opens within a sentence and is closed, wherever it wraps. An abbreviation that comes before a name, such as "Aux.", "Ext." or a capitalized "App.", only ends a sentence before a plain opening such as "The" or "If". One such as "max." also ends it after a figure, or if both sides have a binding word.
- Only tested, on drawn sentences too.
- Limits: the abbreviations are fixed lists, in reading/abbreviations.stet. Any other cuts its sentence if a capital follows, and can lose a negation or a condition that way. So can "the max. Torque" between two binding words. "…shall close the App. Tasks shall wait." is read as one sentence, and so is "See the app. Tasks shall wait." A quotation has to close before the next blank line, and one in single marks ends at a plural's apostrophe. One that opens a sentence is still cut into sentences, unless a word in lower case follows it.

**A sentence keeps its words wherever it's wrapped, at 56 columns or more.** A line is *full* if the next line's first word wouldn't have fitted on it in 56 columns. A full line that looks like a heading is read as the start of a sentence, unless a blank line, a subheading or a plain opening such as "The", "If" or "In flight" follows it, or it has a chapter's number such as "3" and no such opening of its own.
- Only tested, on drawn sentences too.
- Limits: a long heading straight above "Tasks shall…" goes into that requirement's wording, even if it's numbered "3.1". In a narrower text, a first line with no binding word is still taken for a heading if the next starts with a capital. So is one that's numbered like a chapter, as in "3 Partitions other than the…". A name that looks like a plain opening, such as "The Hague", starts a new sentence if it starts a line.

**A number that starts a line is kept, unless it's plainly a clause number.** Before a known unit, as in "10 Mbps" or "2.5 A for", it's always a figure. In an unfinished sentence, after a colon or in a list with no bullets, it's a clause number only if what follows it opens a sentence or an order, has a binding word of its own, or is a heading over something, or if it's one of a series such as 3.1 and 3.2. After a full line, "10.", "(3)" and "B." are kept too, unless they're in a series.
- Only tested, on drawn lists and sentences too.
- Limits: at the start of a sentence, "2.5 A loads shall" loses its figure, since it looks like "3.2 A task shall". So do the items "802.1 Bridging" and "802.2 Link", which are a series. A last item such as "4 Digital input" is taken for a heading if a sentence follows it, and so is "4 Timers" in chapter 3, unless the item before has a figure too. A heading such as "4 Diagnostics" or "4 CAN bus" is taken for a last item if neither chapter 3 nor 5 is there and no extra blank line sets it apart. A wrapped line that starts with "(b)", or with a dash or a plus and a space, is still taken for an item. A blank line ends a sentence, even before a figure.

**Where a list's end is unclear, it gets an extra item and doesn't lose one.** Under a lead-in that binds, items with no bullets go on over blank lines, until a paragraph that binds, a statement such as "It is small.", a numbered or Markdown heading, or a heading after items that had full stops or no blank lines between them. A sentence that binds and ends in a full stop leads in to a list as a colon would, if it says "these" or "following", or if its first item is a plain order, or has a letter and is neither a duty nor a statement. The wording keeps that full stop.
- Only tested, on drawn lists too.
- Limits: after "CAN" and "SPI" with blank lines between, the heading "Timing" is one more item, and so is a statement with no verb such as "is" or "applies". Items that have a binding word of their own still end at a blank line, so after "When the door is open, the following apply:" only the first such paragraph gets the condition, and no row is marked. A note at the margin between two items ends the list, and the later items are left out or lose their lead-in. With no bullets and no colon, only plain orders are items. With no bullets, the rest of a wrapped item can become an item of its own, if the line before has fewer than 60 characters.

A bullet or a letter of another style, with no more indent, doesn't run into the item before. If it binds, it stands beside the nearest item or lead-in that binds. If it doesn't, it's the list's next item, so long as it's the only one in its style or the item before ends in punctuation.
- Only tested, on drawn lists too.
- Limits: it's still inside the item before if that ends in a colon or "that", or is a bare condition, or if it comes between two items that don't both bind. So is one that doesn't bind and may complete the item, as "the time" does after "log". So are two such as "- USB" and "- I2C" after "b) SPI". A paragraph with no full stop is taken to lead in to any bullet after it.

Where a bullet that binds leads in to bullets of the same style and indent, its list ends before the first that has a binding word of its own.
- Only tested, on drawn lists too.
- Limits: a binding word isn't a bullet's own if it comes straight after "that", "which" or "who", or if the bullet opens with a plain order such as "log the fault". Any other ends the list, as in "tell the host it must wait", and that item and those after it lose their lead-in and its condition. So does a bullet such as "When hot:" whose own first item binds. But if the lead-in has a condition, a limit, a negation or a choice, and its very first item binds, the list doesn't end, so that no item loses that.

A hyphen or a dash that starts a line, before a number, stays in the wording if the line before ends in a word, isn't a heading, and neither neighboring line is a bullet.
- Only tested, on drawn lines too.
- Limits: the minus is still lost in "• It shall run down to" and then "- 40 C", or if the next line is a bullet. Another such minus is taken for one, unless a word such as "to" comes just before it. The later lines of an item count as its bullet, and a blank line ends a paragraph, unless the line before ends in a word such as "to". A list of one such item with no colon before it keeps its dash.

A line such as "Page 3 of 10" is skipped. So is a running header, wherever it comes, which is a repeated line with no binding word that stands next to two or more page numbers, blank lines aside.
- Only tested: that where the pages break changes no requirement, heading or source word.
- Limits: after blank lines, a capital or a number only goes on with the sentence if the line before is long, or ends in a comma or a word such as "the" or "unless". A header is still read if it changes from page to page, or if another of its lines comes between it and the page number. A real heading or item that falls beside two page numbers is skipped. But keeping conditions comes first, so a line is read if it opens with a condition or an "or". So is one that starts in lower case and is an item, ends in punctuation or has a condition, a limit, a negation or an "or". And so is any other that has one of those, if it's an item, ends in a comma, a semicolon or a colon, or says "apply". "Uncontrolled when printed" is skipped, and "If printed, this copy is uncontrolled" isn't.

Below, a requirement's *sentence* is all that's outside any list, along with its own item and the lead-ins to that. A *piece* is one of the parts that a split makes, and a *binding word* is one such as "shall".

**Every requirement points to its exact source words.**
- Proved: after any number of splits, a requirement has only words of the sentence and the list that it came from, in the customer's order. Every word under a binding word is in some requirement, apart from punctuation, "and", "but" and whatever was read as a bullet or a clause number. Spaces and capitals aside, a wording is those words just as the customer wrote them, and a full stop. The source positions that are saved cover those words, and nothing else but the blanks between them. Its source line is the one that it starts on. An edition is issued with just those requirements, and the text that they came from.
- Only tested: that cutting a text into words skips nothing but page numbers and running headers, which characters are blanks, the spaces in a wording, and what's highlighted and exported. Drawn texts with odd blanks, Windows line ends and letters of several bytes are followed to the highlights, the spreadsheet and a backup.

**It retains their conditions and negations.** A duty goes without another's condition if it has its own in that place, as in "open if hot and close if cold". Its own has to say when it applies. "For safety", "if possible", "without braking" and "for each task" don't, so "log the fault if hot and, for safety, stop the motor" stays whole. A phrase of the last three kinds only takes the place of another like it. An exception such as "unless idle" and a condition such as "if hot" take each other's place only if the exception comes first.
- Proved of the final requirements: each has every condition of its sentence that comes before the first binding word. It can lack a later condition in just three cases: it has another in its place, it has a binding word after that condition, or the condition comes at the front of a later duty or clause ("and, if hot, open"). It can lack a negation only if its duty ends before the negation, or it has a binding word after it. Nothing in a list's item frees it from the lead-in, or from words after the list. If it has a condition, it has any negation just before that, as in "never when idle", and any other word there that was found to modify it, as in "other than when idle" and "5 ms after reset".
- Proved of each split: each item of a list gets every word around the list. Within a sentence, a condition only takes another's place if it's in the piece's own duty, and only a clause with its own binding word starts afresh. A condition that opens a duty goes to the later duties of the same "shall", and one that opens a clause goes to the later clauses. A phrase between commas that's found after "and" or "but" is kept as a condition is.
- Only tested: telling the kinds of condition apart, that the rest of a condition stays with its first word, which is all that the proofs follow, that an "and" inside a condition isn't cut, and that "shall not A and B", "only A and B", "other than A and B" and a list of conditions stay whole. So is that a split starts switched off if it would share the condition of a closing prohibition, as in "shall log and shall not restart unless asked".
- Limits: a condition doesn't carry from another sentence or a heading by itself. In "If hot, the unit shall halt. It shall log the fault.", the second has none, though it would with "also" or "then". Nor does the heading "In safe mode" carry, or a later "Exception: …". Those have to be attached as context. Two conditions that say when are taken to be rivals, so "log the fault during boot and halt if the key is held" gives each duty one. An "and" is taken to be inside an "if" if a plural or a verb such as "misses" suggests it, and the "if" isn't repeated. So "halt if tasks overrun and miss the tick when busy" stays whole, but with a second "if" it's split.
- These splits are wrong, and start switched on. A list of conditions is split if an item has a word such as "must", "will" or "needs to", so that one condition alone seems to be enough. A duty can get a condition that isn't its own, even the opposite one, as in "When the door opens, it shall stop and shall restart when the door closes" or "It shall log every command; the fan shall run if hot". An exception after "besides" or "but" can become a duty, as in "accept all commands but reset and halt". A closing "in an emergency", "any time the door opens", "immediately", "for 5 s" or "every second" stays with the last duty alone.

**A closing phrase with "on" or "at" is never taken from a bare duty unasked.** If the last duty or object has such a phrase, and an earlier one has neither such a phrase nor a condition of its own, the split starts switched off and says why, even if "shall" is repeated. Switched on, the phrase stays with the last. So "stop the motor and apply the brake on an emergency stop signal" stays whole, and "stop the motor on overcurrent and apply the brake on overspeed" gives two.
- Only tested: all of this, on drawn sentences too.
- Limits: the rule goes by the two words alone. It asks about "run on ARM", "at most 32 kB" and an "on" inside an example or a description too, and takes an earlier "turn on the lamp" to have a phrase of its own. A known condition such as "on reset" is shared, and so is a phrase that closes what the pieces share, as in "detect and report overruns on the bus". After bare verbs, as in "halt and restart on overcurrent", the split starts switched off and shares the phrase if switched on. A phrase in a list's last item, or at the margin after it, is that item's alone. A split that's in doubt for another reason gives that one.

**No requirement gets a later clause's binding word without that clause's subject,** as far as the words show one. The limits here and under the next rule say where they don't. A condition between a clause's own subject and its binding word belongs to that subject, and earlier clauses go without it. So "the pump shall stop and the current during start-up shall be low" gives "The pump shall stop". Where it's unclear that a subject is there, the sentence stays whole.
- Proved of each split between clauses: every piece has a binding word to itself. A piece with no subject of its own is never cut off from the subject of an earlier clause. A binding word in a shared ending, other than in an example or a description, comes with a subject of its own, if any later clause has one.
- Only tested: where a clause starts, that a binding word isn't a condition's own, and whether the words before its binding word really are a subject. The proof takes any word for one, other than an adverb or a phrase that was found after "and". Drawn sentences of up to four clauses are checked by how they were built.
- Limits: a subject is unclear if it could be a verb or a delay ("and restart after reset shall", "and 5 ms after reset shall"), or if the binding word could be the condition's own ("and the time when the host must wait"), or if a lone comma follows it ("and the time, shall"). So is one that may be an object or a duty with a clause inside it ("and the cause that the host shall read", "and halt should power fail"). A binding word other than "shall" or the one before may go on with an earlier "if" or "that", unless a comma comes between, so "shall halt if the fan is off and the pump must run" stays whole. The sentence also stays whole if the condition has an "and" in it and isn't between commas, or if another subject's clause follows. A later clause with no "shall", "must" or "should" ("and the host will retry") stays with the duty before it, and is only told from an object by a verb such as "will", "can" or "is". A subject with an "and" in it can still be cut there if the duty before it has an object, by a split that starts switched off. A doubtful split keeps its switch, so switched on, "log the fault and the fan and the pump shall stop" gives "log the fan".

**A clause that opens with a phrase and no comma is never split off unasked.** That covers the words between "and" or "but" and the next binding word, if they have no comma and open with a condition, a limit, a preposition, "thereafter" or "therefore", after any adverbs. The split starts switched off, and says why. Switched on, the piece takes the earlier subject, and the phrase is kept as one between commas is: "The bootloader if the check fails shall erase the image". But if those words have a "the", "a", "an" or "it" that follows neither a preposition nor the words that open a condition or a limit, they're taken to hold a subject of their own: "On reset the host shall clear the log".
- Only tested: which words the rule covers, that the split starts switched off, and which subject the piece takes. Once a phrase is found to have no subject, what's proved of phrases after "and" holds of it too.
- Limits: the simple rule finds a subject in "and if the host sends a frame shall reply", so switched on, that piece has none. It misses the one in "and on reset each host shall" and in "and no more than 5 tasks shall", so those get the earlier subject as well. The older rules come first, so a sentence stays whole if a later clause may fall under the phrase. So does one in which the phrase may go on from a subject ("and the data in RAM and in flash shall").
- Other words that plainly hold no subject are treated the same way, as in "and thus shall" and "and by default, shall". So is a phrase after a mere semicolon, though there a plural that it can do without is taken for the subject, as in "; during boot interrupts shall". Any other words before a binding word are taken for its subject.

**Alternatives joined by "or" are never split.**
- Proved: after any number of splits, a requirement has every "or" of its sentence, with the word just before it and the word just after. No switch overrides this, so "shall log A or B, and shall halt" stays whole too.
- Only tested: that the rest of each alternative stays with its "or", and that "one of the following", "at least two", "; or, failing that,", an "or" between items or at the margin after them, and a next sentence starting "Alternatively" keep their alternatives together. So does a sentence straight after a list that opens with "Either" or "Any one". If a list's last item has an "or", and the item before ends in a comma, the list starts switched off and says why.
- Limits: with no comma, the bullets "CAN" and "SPI or USB" are two duties, and the "or" of "5 ms or less" doesn't count. "Either channel shall halt" holds a list before it too, as does a capitalized "Either" further on in its last item, or in a middle one that has no "or". Bullets with no lead-in are separate sentences, which those words don't gather, and in "a) …. b) …, or c) …." the first is a duty by itself. So are the numbered clauses after "…one of the following requirements.", and the items after "chosen from:".

**A phrase between commas straight after a binding word is in every requirement that answers to that word.** "Shall, on an alarm, stop and brake" gives "on an alarm" to both duties, whatever its words are, and it's never a requirement itself. If it speaks of an order, as "in turn" does and "in order to" doesn't, the split starts switched off.
- Proved: however the switches are set, a split within a sentence gives a piece the whole of a phrase that was found, if it gives it the word before. A sentence in which a phrase's end was found unclear isn't split, apart from its list.
- Only tested: finding the phrase and where it ends, that it's never a piece by itself, and which phrases speak of an order.
- Limits: the phrase ends at the first comma that a verb could follow. If there's none, or a later one could end it too ("shall, on start, reset and shutdown, log…"), the sentence stays whole. The rules above come first, so "shall, at no time, A and B" and "shall A and shall, if hot, B" stay whole too.

**A phrase between commas after "and" or "but" is never parted from the duty or object that it opens.** Whatever its words are, the phrase in "shall A and, by default, B" is treated as "if hot" would be, except that it doesn't take the place of another duty's condition. So is the one in "shall A, and by default, B", and one after "and then" or "and also". It goes with the last duty if it opens that one, and with all the duties of a "shall" that it comes before. If more duties may fall under it, the sentence stays whole, and if it opens an object, the objects do. If it speaks of an order, the split starts switched off. Where it comes to follow another phrase, one comma stands between them.
- Proved: however the switches are set, a split within a sentence gives a piece the whole of a phrase that was found if it gives it the word after, or if the phrase comes before all the parts, and otherwise none of it. The only pieces that go without the phrase are earlier ones, and later clauses with a binding word of their own.
- Only tested: finding the phrase and where it ends, that it's never a piece by itself, which splits are still made, its commas, and that "and, by default, shall A and shall B" stays whole.
- Limits: the phrase ends at the first comma that no other phrase follows. If it has a series in it ("and, for tasks, timers and queues, halt"), it stays with the duty before it too, or the sentence stays whole. With no comma straight after ", and", words that could be the next duty, the next subject or the last of several objects are read as that, as in ", and each night, shall halt". A preposition there starts a phrase if a duty or an object follows its comma, so "run on ARM, and on x86, log the fault and halt" stays whole. An "and" that may be inside a condition isn't cut ("if tasks overrun and, as a result, block the bus"). The other rules come first, so a phrase with an "or" in it keeps the sentence whole, and "and, for example," starts an example. A phrase that lacks either comma isn't protected unless it was read as a condition, or is all that comes before a later binding word.

**No duty is given another duty's limit, unless it's a deadline or a period.** A deadline is "no later than" or "not later than" with whatever follows, or "within", "in", "in less than" or "in under" with a number and a unit of time, which can be ticks or cycles. A closing deadline is shared between verbs, unless an earlier one has a limit or a condition of its own. So is a period such as "every 100 ms", though for that, for "not later than" and for the three with "in" the split starts switched off. If the last verb or object closes with any other "within", or with "no more than", "not less than" or the like, the split starts switched off and says why. Switched on, it leaves that limit with the last piece, and a closing condition still goes to them all.
- Proved of each split within a sentence: a deadline in the last duty goes to every piece, unless an earlier duty has a limit or a condition, the last is a clause, or the deadline is in front of that duty or inside its condition, example or phrase. A deadline or a period in front of a duty goes to every later piece that has none of its kind. No piece gets one without its figure, such as "5 ms". A sentence that can't be split that way stays whole, as "Within 5 ms the fan shall stop and the pump shall start" does. Words of a sentence's ending that were set aside for the last piece go to no other.
- Proved of the final requirements: a deadline or a period before the first binding word is in each that has no other of its kind. A deadline that closes a series of duties is in them all, if no other binding word, limit or condition comes between the sentence's first "shall" and it, and it isn't in an example or a description.
- Only tested: that a closing period is shared, that an amount isn't, which splits start switched off, telling the kinds of limit apart, and finding where one ends, such as after "of the fault".
- Limits: "at most 32 kB" isn't read as a limit, so it goes wherever the words around it go. Nor is "in 1 ms steps", though it takes a fixed list of words such as "steps" to tell. "Below 5 bar" is read as a condition, so its split starts switched off, and shares it if switched on. A limit inside a condition is shared with it. If it only may be inside one ("keep the load during boot within 2 kg"), or has an "or" in it, the sentence stays whole. In "no more than 5 frames every 10 ms", the period is part of the limit. A clause with its own "shall" keeps its own limit, and is split without asking, unless an "at" leads up to that. A closing deadline in brackets keeps the sentence whole, and so do objects that each have their own, as in "send the log in 5 ms and the status in 9 ms". At the margin after a list, only one with "within" goes to every item. One after a mere comma is read as closing the duty before it, unless a duty plainly follows it, so "log the fault, within 5 ms stop the motor and apply the brake" stays whole.

**An example is never a requirement by itself.** Within a sentence, what follows "such as", "e.g.", "i.e.", "for example" or "for instance" stays whole with the thing that it illustrates, and no switch parts them. The sentence's other duties are still split off.
- Proved: however the switches are set, a split within a sentence gives a piece the whole of an example that was found if it gives it the word before, and otherwise none of it.
- Only tested: finding an example and where it ends, and that the other duties are split off.
- Limits: unless it's in brackets, an example runs on to what's plainly the next duty, or to a closing condition. So a later object stays with it, as in "record the cause, e.g. a stall, and the time". The rules above come first, so an example with an "or" or a condition of its own keeps the whole sentence together. So does one that may run on into the next clause's subject. A sentence that starts "For example" stays whole, and is still a requirement if it binds. A bulleted list after "such as" is still expanded, with "such as" in each item. Words *before* a closing "for example" aren't read as an example.

**A phrase that describes an object is never a requirement by itself.** Among objects, a phrase after a comma describes the object before it if it opens with "including", "namely", "like", "especially", "in particular", "other than", "apart from" or "which". So does one that opens with a preposition, unless the first object does too, as in "run on ARM, on RISC-V and on x86". It stays whole with its object, as an example does, and later objects stay with it. The sentence's other duties are still split off.
- Proved: however the switches are set, a split within a sentence gives a piece the whole of a description that was found if it gives it the word before, and otherwise none of it.
- Only tested: finding a description and where it ends, and that the other duties are split off.
- Limits: it ends much as an example does, so a verb that isn't plainly the next duty stays with it. Earlier objects are split off only if an "and" comes before the described one. That split starts switched off if the phrase has a preposition that may be meant for them all, as in "send the log and the status, to the host" or "encrypt the log and the configuration, with AES-256". The simple rule misreads "run on ARM, with an MMU, and on x86", and leaves "buses including CAN", which has no comma, to the next rule. The rules above come first. So a preposition that's read as a condition or leads up to a limit ("on reset", "for each task", "without", "to within 2 kg") is treated as before. An "or" or a condition in a description keeps the sentence whole. An amount in one starts the split switched off, or keeps the sentence whole if the object is shared. A bulleted list after "including" is still expanded, but one after "other than" or "apart from" stays whole.

**What an object contains is never split off unasked.** That covers "including", "containing" and "comprising", and any other word that ends in "ing" and is followed by "a", "an", "the", "its" or "their", other than the duty's own verb. If such a word has no comma just before it, and an "and" between objects comes after it, the split of those objects starts switched off, and says why. Switched on, where the word is in the first object, each piece keeps the words up to it and the word itself: "a report containing the time", "a report containing the cause". The sentence's other duties are still split off.
- Only tested: all of this, on drawn sentences too.
- Limits: the word has to be among the objects, so one in a subject, a condition, brackets or a list's lead-in doesn't count. Nor does "listing faults", which has no article. Switched on, a word in a later object shares nothing, so its last items become objects, and one in the first object goes to every piece even if the objects were separate. The older rules come first. So "the log using the key and the image using the token" gives each its own, a last item that looks like a verb is read as a duty unless the first does too ("including start and halt"), and a split that was in doubt for a closing limit, an order or a word such as "both" gives that reason.

**However the switches are set, a requirement has all of its context, which points to its exact source words.** A *row* is a heading, or a sentence with any list. A requirement's context is the whole of each other row that's attached to its own row or to a heading above it, each once, in the text's order. That's the customer's words on one line, without clause numbers or skipped page lines. It isn't passed on from row to row, and nothing is attached by itself.
- Proved: a requirement's context is just the other rows that are attached to its row or to one of its headings, each once and in order, however its sentence is split. Each is in the customer's words, spaces and capitals aside, and its source positions cover just those words. An edition is issued with that context.
- Only tested: finding rows and the headings above them, which words are clause numbers, finding the rows that an attachment stands for, and what's shown, lit up and exported. Drawn sessions are compared with a plain model.
- Limits: a Markdown title stands for the whole text. A title or a heading with no number or level only stands for what comes before the next heading, and the dialog says how many requirements each is over. A heading with no words can't be used. The numbers of a list's items, such as "1)", count as clause numbers, so context leaves them out and renumbering them lapses nothing. Bullets and letters stay.

**A row that may govern others is marked until it's attached.** That's a heading, or a sentence with no binding word, that has a word that's read as a condition, or "apply", "applies" or "exception". A mark holds nothing up.
- Only tested: all of this.
- Limits: the rule goes by those words alone. It misses "Day mode follows", "Maintenance only", "Exceptions", "not applicable" and a limit such as "within 5 ms", and it marks "The lamp is off during boot" and "Paint is hard to apply". A row that binds anywhere is never marked, even if the next "It shall…" depends on it. Nor is a sentence such as "This does not apply during boot" or "These apply only in flight" straight after one that binds, since it's read as part of that row. A row that's attached once loses its mark, even if it governs more. One that only has others attached to it, or whose attachments are all loose, keeps it.

**No edition is issued without an attachment that the engineer made, and none moves to other words unasked.** Only removing it, dropping it or discarding its draft takes one away. When the text changes, an attachment carries over if each of its rows occurs exactly once with the same words under the same headings, in both the old text and the new. Any other is loose. It gives no context, and issuing is refused until it's pointed at rows of the new text or dropped.
- Proved: no attachment goes or changes its words, unless the engineer removes it, points it elsewhere or discards the draft. Removing or pointing one leaves the others. An edition is issued with just its draft's attachments, and none of them is loose. Carrying one over follows a row just when it occurs once in each text, and then to the same words under the same headings.
- Only tested: that pasting carries them over between the right two texts, that clause numbers, line wraps and page breaks make no difference, that discarding restores the issued ones, and reloads and backups.
- Limits: any change to the text, even in a draft, loosens the attachments of a row that has a twin. So does a wrap that makes the text read as other rows, such as a short "These apply only in" before a line that starts with a capital, where the first line is taken for a heading. A loose attachment keeps whichever of its rows did carry over, and either can be pointed elsewhere. One also comes loose if a newer version of the page cuts its rows differently. It stays loose until the engineer acts, even if a later edit restores its rows. So after pasting the wrong text, discard the draft. A first draft can't be discarded, and each attachment has to be pointed again.

**A retired identifier is never given to a different requirement, and an unchanged requirement keeps its own.** So does one whose context alone changes, though its result lapses. Where a heading has one wording twice, each keeps the identifier that had its context, and a retired identifier only comes back with the same context.
- Proved: whatever is done to a specification, a retired identifier can come back only for the very same wording under the same heading with the same context. Once it's back, it can be reworded like any other. One that a taken-back edition added isn't retired until its draft ends, as the next rule says. An issued edition never changes, though the newest can be taken back, and opening older work takes the numbers out of its Markdown headings' names. No two requirements of an edition are given the same identifier. A row of the checklist is passed only if a pass was recorded for its present wording, heading and context.
- Proved: a requirement with the same wording under the same heading keeps its identifier in the next edition, whatever its context is and whatever matches the engineer overrules. If a heading has one wording twice, the proof lets the twins change places. This needs the saved identifiers to agree with the last edition. The page keeps them so, and refuses a backup in which they don't, but it trusts what's already in the browser's storage.
- Only tested: that twins are told apart by their context, that the same sentence gives the same wording again, that a requirement which moves to another heading keeps its identifier, which rewordings count as the same requirement, recording a result or a note, and saving, backups and all that the page draws.
- A twin whose context changed keeps the identifier whose context has the most rows in common with its own, or else the one in its old place. A requirement that gets the context of a retired twin keeps its own identifier, unless another twin can have that. Overruling a match for a twin leaves those with other context alone, and has to be done again if its context changes.
- A rewording with a different subject is only proposed if it looks like a renaming: no requirement of the new edition has the old subject, and none of the last edition had the new one. Articles, capitals, conditions and a "no" aren't part of a subject, and "it" or "they" matches any. *It's a rewording of…* still joins any two. This is only tested, on drawn editions too.
- Limits: a match across a negation stands, so "shall open" passes its identifier to "shall not open" unless that's overruled, and the result lapses. "It shall stop" under one heading is always one requirement, whatever "it" is, so if two such sentences swap figures, each pass goes with its figure to a part that wasn't tested for it. Two like requirements can swap identifiers and notes if one's new figure is the other's old one, as when 10 and 20 ms become 20 and 40 ms, unless that's overruled. A subject is the words before the binding word, so "each task" isn't "every task". If the fan's only requirement gives way to a like one about a new pump, that looks like a renaming. A condition with no comma or article after it is taken for part of the subject, as in "if hot channel A shall", and so is a phrase that isn't known for one, as in "the monitor on overcurrent shall". Of a series of subjects, only what follows the last comma counts.
- A requirement's *heading* is all the headings that it's under, as in "Fan › Timing", going by their numbers or their Markdown levels. One with neither is under the last numbered one, and the document's title is left out. So renaming a chapter lapses the results under it, and renumbering it doesn't, even in Markdown. Work that was saved while a Markdown heading's number was part of its name has that taken out as it's opened. A number before a unit or a word in lower case, as in "## 5 ms tick" or "## 3.1 mq_send", may be a figure, and stays in the name. Finding headings is only tested, and so are that upgrade and that a result outlasts a newer version of the page naming the same headings differently.
- The rule is about one saved specification. A restored backup is a separate copy that numbers on from where it was made, and if two tabs save at the same instant, the later save wins. If one tab takes an edition back while another has *Paste a revision* open, that paste replaces its text unasked.
- A switch goes by its sentence's words. It's back as it was proposed, unannounced, once any of them changes, and it sets the same sentence under every heading.
- While a draft rewords hundreds of requirements, recording a result or typing a note is slow. With 2,000, each key takes 2 s or more.

**Taking an edition back changes no edition before it, and issuing it again untouched gives the very same checklist.** The draft has the edition's text, switches, attachments and overruled matches. The identifiers of the edition before are in force again, and no result or note is erased. An identifier that only the taken-back edition had is *pending* while the draft stands. It's matched as in a revision of that edition, so a corrected requirement keeps it and its note, and is to retest. *Changes* shows each such rewording, which can be overruled. It may be in somebody's spreadsheet already, so once the draft is discarded, or is issued without it, it's retired.
- Proved: taking back removes just the newest edition, and does nothing while there's a draft. Otherwise it's only refused if the page now reads that edition differently, or the one before can't have its identifiers back. The draft has the edition's text, switches and attachments, and the overruled matches that were saved with it. An identifier is only pending while a taken-back draft has it and no issued edition does. One that's retired never becomes pending, so long as the saved identifiers agree with the last edition. No note changes, and no result is made up, dropped or moved to other words or context.
- Proved: issuing it again untouched gives the same text, requirements, identifiers, results and notes. That holds of any edition that this version issued, and of an older one that has no loose attachment and left each unchanged requirement its identifier. But if the page finds that an older version named the headings of the edition before differently, the proof doesn't say that the results still count.
- Only tested: that once the draft is changed, the pending identifiers go where a revision would put them, on drawn corrections too. So is that the edition before can always have its identifiers back, unless a backup was edited by hand. So are finding headings that are named differently and keeping their results, working out the overruled matches of an older edition, which didn't save them, reloads and backups, and the page. Drawn sessions take back and issue again at every edition.
- Limits: an identifier that the edition only brought back from retirement is retired again at once, so rewording its requirement gives a new one. What the edition before has word for word keeps that edition's identifier. A draft that's edited to be the edition before ends, as if it were discarded. A retired identifier's result and note are kept, but the page doesn't show them. A result that was recorded for the taken-back edition has replaced the one before. Once the draft is changed, even by a blank line, or a match is overruled, twins with the same context may swap identifiers and results. An edition that a newer version of the page breaks down differently already has a draft, so it can't be taken back.

## The code

| In site/src | |
|-|-|
| reading/ | Text into words, roles, page headers, figures, abbreviations, quotations, lists, passages, rows, headings, kinds of condition, limits and vague timing |
| splitting/ | Finding asides, openers, examples, descriptions, exclusions, closing phrases and subjects, the proposals, and forks.stet and audit.stet, which decide. promises.stet says what's proved of one split, and guarantees.stet of the final pieces |
| tracking/ | Attachments, the register, matching by wording and subject, editions and taking them back, the checklist, exports, and upgrading older saved work |
| analysis.stet, highlights.stet | Running the stages, and coloring what they found |
| desk.stet, views/ | The page's state, and its views |

The page uses Stet's look, data_table, diff_view, uploads, icons, dialog, combobox, toasts, tabs and menus. A row's attachments are a plain list and not a MultiSelect, which would put a field under every row. It leaves out panes, since each sentence has to stay level with its requirements, and tooltips and shortcuts, since every control has a visible label and there are few commands.
