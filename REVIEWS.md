# Reviews

## 2027-01-09, of e65003c

A "/" marks a new line, and "//" a blank line.

### What was tried

About 160 short texts went through the breakdown: wrapped lines, lists with and without bullets, notes, tables, Markdown, headings, names in lower case and unusual conditions. Each bug below was then seen on the page in Chromium, by pasting the text, issuing it and reading the spreadsheet.

**No bug was found in taking an edition back,** though it has limits for the owner to look at. That was tried twice over, with edits, discarding, twins, context, notes and reloads. Backups of the sample from four earlier versions of the page were each taken back, issued again to the same checklist, and taken back to edition 1. Issuing 2,000 requirements, rewording them all, taking that back and issuing it again took under 10 s in all. A Latin-1 file is refused with a message, and a note that looks like a formula is exported as text. Two tabs were left to the project's own tests.

### Bugs, worst first

**1. A figure that starts a line is dropped from its requirement, so a pass outlasts a changed value.** Paste "The port shall support these speeds: / 10 Mbps / 100 Mbps".
- Right: one requirement for 10 Mbps and one for 100 Mbps. README.md says that a list needs no bullets, and SPEC.md that a requirement has its exact words.
- Seen: both read "The port shall support these speeds: Mbps." Issue that, pass both, and revise it to "100 Mbps / 1000 Mbps". Changes says "2 unchanged", and both are still passed, though 1000 Mbps was never tested.
- Likewise, "The unit shall provide: / 2 CAN ports / 4 UARTs" gives "The unit shall provide CAN ports." and "The unit shall provide UARTs."
- In a wrapped sentence, the rest goes too. "The breaker shall trip if the current exceeds / 2.5 A for more than 10 ms." gives just "The breaker shall trip if the current exceeds." And "The power controller shall carry any continuous load between 1.5 A and / 2.5 A unless the override is set." gives "The power controller shall carry any continuous load between 1.5 A." Each should give its whole sentence.

**2. A sentence that wraps before a capital can lose its first line, with its negation or its condition.** Paste "No application partition other than the designated Health Monitoring / Partition shall write to the watchdog register.", which is how it wraps at 72 columns.
- Right: the whole sentence, since SPEC.md says that a requirement retains its conditions and negations.
- Seen: "Partition shall write to the watchdog register." The ban has become an order. The first line is shown as its heading, and no row is marked.
- Likewise, "Upon detection of an unrecoverable communication failure with the Flight / Control Computer, the actuator shall move to its safe position." gives "Control Computer, the actuator shall move to its safe position." README.md only mentions such a wrap as something that loosens an attachment.

**3. A note inside a list drops the later items.** Paste "If the door is open, the unit shall: / a) stop the pump; / NOTE The pump takes a second to stop. / b) run the fan; / c) sound the horn."
- Right: three requirements, each with the condition, since the letters go on from a) to c).
- Seen: only "If the door is open, the unit shall stop the pump." The fan and the horn aren't in the checklist, and no row is marked.
- An item that binds stays, but loses the condition. "If the door is open: / a) the pump shall stop; / NOTE The pump takes a second to stop. / b) the fan shall run." gives a bare "The fan shall run."

**4. A sentence that starts in lower case or with a figure gets the condition of the sentence before.** Paste "If the queue is full, mq_send shall block. / mq_receive shall return the oldest message."
- Right: "mq_receive shall return the oldest message." It's a sentence of its own, and README.md says that a condition doesn't carry from another sentence.
- Seen: "If the queue is full, mq_receive shall return the oldest message.", with 1 as its source line. The customer never wrote that, and it would only be tested on a full queue.
- Likewise, "If the queue is full, the sender shall block. 64 priority levels shall be supported." gives "If the queue is full, 64 priority levels shall be supported."

**5. A heading that ends in "A" is missed, so its requirements get the heading and the context of the chapter before.** Paste "2 Maintenance // These requirements apply only in maintenance mode. // The fan shall stop. // 3 Channel A // The output shall be off. // 4 Channel B // The output shall be on.", and attach "These requirements…" to "2 Maintenance".
- Right: "The output shall be off." is in clause 3, under "Channel A", with no context, just as the next is under "Channel B".
- Seen: it's exported in clause 2, under "Maintenance", and as applying only in maintenance mode.

**6. Paragraphs after a lead-in lose its condition, all but the first.** Paste "When the door is open, the following requirements apply: // The pump shall stop. // The horn shall sound."
- Right: both have the condition, as they do with no blank lines. Failing that, the lead-in should be a marked row that can be attached.
- Seen: the pump has it, and the second is a bare "The horn shall sound." The page says "0 rows may govern others".

**7. Some lists of alternatives become separate duties.** Paste "The unit shall meet one of the following requirements. / 3.1 The unit shall stop the pump. / 3.2 The unit shall open the valve."
- Right: one requirement, since README.md says that "one of the following" keeps its alternatives together.
- Seen: three, so stopping the pump and opening the valve are both required, and no switch joins them.
- Likewise, "The unit shall use a protocol chosen from: / - CAN / - SPI" is split unasked, into "…chosen from CAN." and "…chosen from SPI."

### For the owner to decide

README.md gives each of these as a limit. Each was tried, and could hurt a user.

Taking an edition back:
1. **Correcting a requirement that was new in the edition renumbers it, and hides its result and note.** In edition 1 that's any requirement. Issue "The fan shall start within 8 ms. The lamp shall glow.", fail REQ-001 with a note, take the edition back, and change 8 to 6. The fan is issued as REQ-003, untested and with no note, and there's no REQ-001. Attaching forgotten context does the same to all that it governs. Nothing asks first or offers to join the two, though the dialog said that no result or note is erased. In an ordinary revision it would keep its identifier and its note.
2. **Any edit to the draft can swap twins, and their results.** Issue "1.1 It shall stop in 5 s.", and then "1.1 It shall stop in 2 s. / 1.2 It shall stop in 2 s." Pass the first and fail the second. Take that back, add an unrelated sentence, and issue it. Now 1.1 is failed and 1.2 is passed.
3. **An older edition that this version reads differently can't be taken back,** since it shows a draft that can't be discarded. The ticket says that older editions can be.
4. **A result for the edition that's taken back has replaced the one before.** Pass "5 ms" in edition 1, and "8 ms" in a mistaken edition 2. Take that back and discard it, and "5 ms" is to retest. That's as the ticket asks.

Reading the text. In each of these, a requirement says something else than the customer did, and no switch starts off:

5. "The unit shall stop the motor and apply the brake in an emergency" gives a bare "The unit shall stop the motor." So does "any time the door opens", and so does "on an emergency stop signal" in a list's last item.
6. "• It shall run down to / - 40 C" gives "It shall run down to 40 C."
7. "The unit cannot open the door" isn't in the checklist.
8. "If hot, the unit shall halt. It shall log the fault." gives the second no condition. Nor does a heading such as "Maintenance only" give one, or a later "Exception: not during boot."
9. The bullets "CAN" and "SPI or USB" are two duties. So are two bullets that have no lead-in and are followed by "Either is acceptable", and the bullets after "such as:".
10. A page header that isn't repeated exactly ends up in the wording, as in "The unit shall stop the pump ACME Spec 3 unless the door is open."

Matching:

11. "The valve shall not open" takes the identifier of "The valve shall open", unless that's overruled.

## 2027-01-09, a second review, of 4bc2a73

The program hasn't changed since the review above, whose findings stand and aren't repeated. A "/" marks a new line, and "//" a blank line.

### What was tried

This one looked at matching across revisions, lists of conditions, full stops inside a sentence, sentences that get joined, vague timing, and the page as a place to work. About 450 texts and revisions were written by hand, and over a million random texts were run for crashes. Each bug below was then seen on the built page in Chromium.

No bug was found in saving. That covers two tabs typing notes in turn, a tab that slept through a new edition, a result recorded while another tab asks about taking back, closing a tab straight after typing, a write that fails, and a backup that's cut short. Nor was one found in printing, or in a double click on *Pass* in a filtered or sorted checklist. A list of 2,000 items and a paragraph of 2,000 sentences each took about a second.

### Bugs, worst first

**1. A list of conditions is split if one of them has a word such as "needs to", "will" or "must".** Paste "The heater shall start if all of the following are true: / a) the door is closed; / b) the water needs to be heated."
- Right: one requirement, as there is with "b) the water is cold". README.md says that a list of conditions stays whole, and SPEC.md that a requirement retains its conditions.
- Seen: "The heater shall start if all of the following are true: the door is closed." and "…are true: the water needs to be heated." The second has the heater start with the door open. The switch starts on.
- Likewise with "The heater shall start when: / a) the door is closed; and / b) the tank must be full."

**2. A sentence is cut at an abbreviation or inside a quotation, and loses a negation, a condition or a duty.** Paste "No Aux. Pump shall run during boot."
- Right: the whole sentence. README.md says that an abbreviation doesn't end a sentence that's plainly unfinished.
- Seen: "Pump shall run during boot." The ban has become an order, and no row is marked.
- "The unit shall stop when the Ext. Power signal is low." gives "The unit shall stop when the Ext." And "If the limit in App. B is exceeded, the unit shall stop." gives "B is exceeded, the unit shall stop."
- `The unit shall display the message "Fault. Call service." and stop the pump.` gives just `The unit shall display the message "Fault.` Stopping the pump isn't in the checklist. A "!" in the message does the same.

**3. Items of a list are left out of the checklist.** Paste "If the door is open, the unit shall: // Stop the pump. // Open the valve. // Sound the horn."
- Right: three requirements, as there are with no blank lines. README.md says that a list needs no bullets.
- Seen: the pump and the valve, but no horn, and no row is marked. "The unit shall support: // CAN // SPI // USB" gives only "The unit shall support CAN."
- "If the door is open, the unit shall take these actions. / a) Stop the pump. / b) Open the valve." gives only "If the door is open, the unit shall take these actions." Neither action is in any requirement.

**4. A separately numbered clause that says "instead of" shares conditions with the clause before.** Paste "3.1 In maintenance mode, the unit shall disable the watchdog. // 3.2 The kernel shall use mutexes instead of semaphores."
- Right: 3.2 as it's written, in clause 3.2. README.md says that a condition doesn't carry from another sentence.
- Seen: "In maintenance mode, the kernel shall use mutexes instead of semaphores.", in clause 3.1. The same happens to "3.2 This controller shall apply the brake." and "3.2 In this system, all frames shall have a CRC."
- It goes backwards too. "3.1 The unit shall log all faults. // 3.2 The kernel shall use mutexes instead of semaphores during boot." gives "The unit shall log all faults during boot."

**5. A duty gets the opposite of its own condition as well.** Paste "When the door opens, the unit shall stop the pump and shall restart the pump when the door closes."
- Right: each duty with its own condition, or else the whole sentence, with the split refused or switched off.
- Seen: "When the door opens, the unit shall stop the pump when the door closes." and "When the door opens, the unit shall restart the pump when the door closes." The switch starts on. What's proved allows this, since it only forbids losing a condition.
- "In mode A, the unit shall stop the pump and, in mode B, start the fan." gives "In mode A, the unit shall, in mode B, start the fan." And "If hot, the unit shall stop the pump, and if cold, start the fan." gives "If hot, the unit shall if cold, start the fan."

**6. Changing only the figures can swap two requirements' identifiers and notes.** Issue "3.1 The kernel shall run task A every 10 ms. / 3.2 The kernel shall run task B every 20 ms.", and fail REQ-002 with a note. Revise the periods to 20 ms and 40 ms.
- Right: task A keeps REQ-001 and task B keeps REQ-002. Both survive, in the same clauses and the same order, and SPEC.md says that survivors keep their identifiers.
- Seen: Changes says "2 reworded", and issuing asks nothing. Task A is REQ-002, with task B's note, and task B is REQ-001, untested. It can be overruled, if the engineer notices.
- The same happens with "If the door is open, the fan shall stop within 10 ms." and "If the key is held, the fan shall stop within 20 ms." It happens across headings too, when "1 Fan / It shall stop in 5 s. / 2 Pump / It shall stop in 9 s." is revised to 9 s and 12 s.

**7. A heading after a numbered list becomes one of its items.** Paste "3. Logging // The unit shall log: / 1. the time / 2. the cause // 4. Safety // The fan shall run."
- Right: two things to log, and the fan in clause 4, under "Safety". The number goes on from the headings, and not from the list.
- Seen: a third requirement, "The unit shall log Safety.", and the fan in clause 3, under "Logging".

**8. An exception becomes a duty.** Paste "The unit shall log all faults besides the overrun and the underrun."
- Right: the whole sentence, as with "other than".
- Seen: "The unit shall log all faults besides the overrun." and "The unit shall log the underrun." Likewise, "The unit shall accept all commands but reset and halt." gives "The unit shall halt." Both splits start on.

**9. The first of three alternatives becomes a duty.** Paste "a) The unit shall use CAN. / b) The unit shall use SPI, or / c) The unit shall use USB."
- Right: one requirement, since README.md says that an "or" between items keeps the alternatives together.
- Seen: "The unit shall use CAN." by itself, and a second for SPI or USB. No switch joins them.

**10. Vague timing isn't marked if the vague word comes after its noun.** Paste "The jitter shall be negligible. The response time shall be acceptable. The latency shall be as low as possible."
- Right: all three are marked, as "The unit shall have negligible jitter" is. SPEC.md says that vague timing phrases are marked.
- Seen: none is, so none becomes a question for the customer. Nor is "as soon as reasonably practicable".

**11. Typing a note freezes the page while a draft rewords many requirements.** Issue 2,000 one-line requirements about "the controller", paste a revision that calls it "the ECU", and leave that as a draft. In Checklist, type the note "took 7 ms on the second run".
- Right: it keeps up with the typing. With no draft, that note took 0.3 s.
- Seen: 53 s, or 2 s for each key, and 2 s for a *Pass*. It took 17 s with 1,000 requirements, and 4 s with 500. With 2,000 that are much alike, each key took 7 s.

**12. An empty bullet joins a list to the heading above, and can crash the page.** Paste "3 Fan / • / a) The fan shall run."
- Right: "The fan shall run.", under "Fan".
- Seen: "Fan the fan shall run.", under the heading "Fan a) The fan shall run."
- With a lone "#" in place of "3 Fan", the page shows only "Something went wrong", even after a reload, and the text can't be edited. That specification can still be deleted. Pasted as a revision, the text gives the same message, and the saved work is unharmed. Each crash that was traced from the random texts was this one, and those with no "#" gave none.

### For the owner to decide

Each was tried, and could hurt a user. README.md gives the first four as limits or rules, and doesn't mention the rest.

1. **A pass can move to something that was never tested.** Issue "3.1 The fan shall start. It shall stop within 5 ms. / 3.2 The pump shall start. It shall stop within 9 ms.", and pass both "It shall stop…". Swap the two figures in a revision. Changes says "4 unchanged", and the pump is passed for 5 ms, on the fan's test.
2. A closing condition goes to an unrelated clause before it. "The unit shall log every command; the fan shall run if the case is hot." gives "The unit shall log every command if the case is hot."
3. "In under 5 ms" at the margin after a list goes to its last item alone, and the switch starts on.
4. In a list whose lead-in is a bullet like its items, "- tell the host it must wait" ends the list. It and the later items lose the lead-in's "If hot".
5. A split that the engineer switched off comes back on, unannounced, when any word of its sentence changes, such as "5 ms" to "8 ms". And where two headings have the same sentence, one's switch sets both.
6. "Stop the pump and close the valve immediately" gives a bare "The unit shall stop the pump." A closing "for 5 s" or "every second" is likewise left with the last duty unasked, though "every 1 s" starts switched off.
7. "Tasks with no deadline may be delayed." is exported as mandatory, and "A watchdog is required." isn't in the checklist.
8. Rows copied from a table run together. "1 If hot, the unit shall stop. / 2 The fan shall run." is one requirement, and a last column such as "Test" starts the next row's wording.
9. If one tab takes edition 2 back while another has *Paste a revision* open, that paste replaces edition 2's text without asking.
