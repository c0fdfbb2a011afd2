# Reviews

## 2027-01-09, of e65003c

A "/" marks a new line, and "//" a blank line.

### What was tried

About 160 short texts went through the breakdown: wrapped lines, lists with and without bullets, notes, tables, Markdown, headings, names in lower case and unusual conditions. Each bug below was then seen on the page in Chromium, by pasting the text, issuing it and reading the spreadsheet.

**No bug was found in taking an edition back,** though it has limits for the owner to look at. That was tried twice over, with edits, discarding, twins, context, notes and reloads. Backups of the sample from four earlier versions of the page were each taken back, issued again to the same checklist, and taken back to edition 1. Issuing 2,000 requirements, rewording them all, taking that back and issuing it again took under 10 s in all. A Latin-1 file is refused with a message, and a note that looks like a formula is exported as text. Two tabs were left to the project's own tests.

### Bugs, worst first

**1. A figure that starts a line is dropped from its requirement, so a pass outlasts a changed value.** Paste "The port shall support these speeds: / 10 Mbps / 100 Mbps".
- Right: one requirement for 10 Mbps and one for 100 Mbps. README.md says that a list needs no bullets, and SPEC.md that a requirement has its exact words.
- Seen: both read "The port shall support these speeds: Mbps." Issue that, pass both, and revise it to "100 Mbps / 1000 Mbps". Changes says "2 unchanged", and both are still passed, though 1000 Mbps was never tested.
- Likewise, "The unit shall provide: / 2 CAN ports / 4 UARTs" gives "The unit shall provide CAN ports." and "The unit shall provide UARTs."
- In a wrapped sentence, the rest goes too. "The breaker shall trip if the current exceeds / 2.5 A for more than 10 ms." gives just "The breaker shall trip if the current exceeds." And "The power controller shall carry any continuous load between 1.5 A and / 2.5 A unless the override is set." gives "The power controller shall carry any continuous load between 1.5 A." Each should give its whole sentence.

**2. A sentence that wraps before a capital can lose its first line, with its negation or its condition.** Paste "No application partition other than the designated Health Monitoring / Partition shall write to the watchdog register.", which is how it wraps at 72 columns.
- Right: the whole sentence, since SPEC.md says that a requirement retains its conditions and negations.
- Seen: "Partition shall write to the watchdog register." The ban has become an order. The first line is shown as its heading, and no row is marked.
- Likewise, "Upon detection of an unrecoverable communication failure with the Flight / Control Computer, the actuator shall move to its safe position." gives "Control Computer, the actuator shall move to its safe position." README.md only mentions such a wrap as something that loosens an attachment.

**3. A note inside a list drops the later items.** Paste "If the door is open, the unit shall: / a) stop the pump; / NOTE The pump takes a second to stop. / b) run the fan; / c) sound the horn."
- Right: three requirements, each with the condition, since the letters go on from a) to c).
- Seen: only "If the door is open, the unit shall stop the pump." The fan and the horn aren't in the checklist, and no row is marked.
- An item that binds stays, but loses the condition. "If the door is open: / a) the pump shall stop; / NOTE The pump takes a second to stop. / b) the fan shall run." gives a bare "The fan shall run."

**4. A sentence that starts in lower case or with a figure gets the condition of the sentence before.** Paste "If the queue is full, mq_send shall block. / mq_receive shall return the oldest message."
- Right: "mq_receive shall return the oldest message." It's a sentence of its own, and README.md says that a condition doesn't carry from another sentence.
- Seen: "If the queue is full, mq_receive shall return the oldest message.", with 1 as its source line. The customer never wrote that, and it would only be tested on a full queue.
- Likewise, "If the queue is full, the sender shall block. 64 priority levels shall be supported." gives "If the queue is full, 64 priority levels shall be supported."

**5. A heading that ends in "A" is missed, so its requirements get the heading and the context of the chapter before.** Paste "2 Maintenance // These requirements apply only in maintenance mode. // The fan shall stop. // 3 Channel A // The output shall be off. // 4 Channel B // The output shall be on.", and attach "These requirements…" to "2 Maintenance".
- Right: "The output shall be off." is in clause 3, under "Channel A", with no context, just as the next is under "Channel B".
- Seen: it's exported in clause 2, under "Maintenance", and as applying only in maintenance mode.

**6. Paragraphs after a lead-in lose its condition, all but the first.** Paste "When the door is open, the following requirements apply: // The pump shall stop. // The horn shall sound."
- Right: both have the condition, as they do with no blank lines. Failing that, the lead-in should be a marked row that can be attached.
- Seen: the pump has it, and the second is a bare "The horn shall sound." The page says "0 rows may govern others".

**7. Some lists of alternatives become separate duties.** Paste "The unit shall meet one of the following requirements. / 3.1 The unit shall stop the pump. / 3.2 The unit shall open the valve."
- Right: one requirement, since README.md says that "one of the following" keeps its alternatives together.
- Seen: three, so stopping the pump and opening the valve are both required, and no switch joins them.
- Likewise, "The unit shall use a protocol chosen from: / - CAN / - SPI" is split unasked, into "…chosen from CAN." and "…chosen from SPI."

### For the owner to decide

README.md gives each of these as a limit. Each was tried, and could hurt a user.

Taking an edition back:
1. **Correcting a requirement that was new in the edition renumbers it, and hides its result and note.** In edition 1 that's any requirement. Issue "The fan shall start within 8 ms. The lamp shall glow.", fail REQ-001 with a note, take the edition back, and change 8 to 6. The fan is issued as REQ-003, untested and with no note, and there's no REQ-001. Attaching forgotten context does the same to all that it governs. Nothing asks first or offers to join the two, though the dialog said that no result or note is erased. In an ordinary revision it would keep its identifier and its note.
2. **Any edit to the draft can swap twins, and their results.** Issue "1.1 It shall stop in 5 s.", and then "1.1 It shall stop in 2 s. / 1.2 It shall stop in 2 s." Pass the first and fail the second. Take that back, add an unrelated sentence, and issue it. Now 1.1 is failed and 1.2 is passed.
3. **An older edition that this version reads differently can't be taken back,** since it shows a draft that can't be discarded. The ticket says that older editions can be.
4. **A result for the edition that's taken back has replaced the one before.** Pass "5 ms" in edition 1, and "8 ms" in a mistaken edition 2. Take that back and discard it, and "5 ms" is to retest. That's as the ticket asks.

Reading the text. In each of these, a requirement says something else than the customer did, and no switch starts off:

5. "The unit shall stop the motor and apply the brake in an emergency" gives a bare "The unit shall stop the motor." So does "any time the door opens", and so does "on an emergency stop signal" in a list's last item.
6. "• It shall run down to / - 40 C" gives "It shall run down to 40 C."
7. "The unit cannot open the door" isn't in the checklist.
8. "If hot, the unit shall halt. It shall log the fault." gives the second no condition. Nor does a heading such as "Maintenance only" give one, or a later "Exception: not during boot."
9. The bullets "CAN" and "SPI or USB" are two duties. So are two bullets that have no lead-in and are followed by "Either is acceptable", and the bullets after "such as:".
10. A page header that isn't repeated exactly ends up in the wording, as in "The unit shall stop the pump ACME Spec 3 unless the door is open."

Matching:

11. "The valve shall not open" takes the identifier of "The valve shall open", unless that's overruled.
