# Notes

## Open questions
- Should a proposal that has no reason still be confirmed, if another line has come to agree with every answer since it was made? The ticket only speaks of proposing. For now it's refused, and has to be proposed again with a reason, since the family could as well belong to the other line.

## Rules that always hold
Who may do what:
- A visitor can only join, sign in and reset a password.
- An applicant sees their own inquiries and nobody else's. They can send one, change its answers, undo their last change, reply to a question and withdraw it.
- Applicants never see the register, the lines that fit, are near or are lookalikes, a proposed placement or the registrars' notes. Proposing a line, adding a note, changing the register or leaving an inquiry closed leaves no mark that they can see, and sends no mail.
- Only registrars see and change the register. They also ask questions, propose and confirm placements, and close inquiries as unproven.
- No step leaves a registrar with an open inquiry. They can't send one, and while they have the role, neither new answers nor a reopening opens a closed one. Nobody is made a registrar or an admin, even from the other of those roles, until each of their inquiries is placed, unproven or withdrawn.
- If saved data already has a registrar's inquiry open, it goes on like any other until it's closed.
- A registrar is just an applicant in their own inquiry. They can read it, but the desk doesn't show it to them, and only another registrar can decide it or update its placement.
- An admin is a registrar who also gives out roles.

Matching:
- A suggested line has every supplied name at the right number of generations back, and exactly one person for each blank.
- Every line in the register that fits is suggested, once.
- When several fit, the desk points to the nearest generation that the family hasn't named and where the lines' names differ.
- While no line fits an open or unproven inquiry, its page at the desk lists every near line, once, and no other.
- While lines fit an open or unproven inquiry, its page at the desk also lists every lookalike, once. That's a line which doesn't fit though every answer agrees with it, even if there's only one name.
- A near line or a lookalike is never counted as fitting, proposed or confirmed, and brings no unproven inquiry back.

Placements:
- Only the applicant changes their answers.
- Only the applicant can undo, and only their latest change. After an undo, the answers are exactly those from just before that change.
- Changing the answers, or undoing a change, cancels a placement that hasn't been confirmed.
- A placement is proposed only on a line that fits the answers.
- No line is proposed or confirmed without a written reason while another agrees with every answer.
- A proposal that stands always fits, even after the register or the surname has changed.
- A placement is confirmed only after it was proposed, and while its line still fits.
- If another line has come to fit since the proposal, it has to be proposed again before it's confirmed.
- The family is given the ancestors, generation and branch that the register has at that moment.
- The answers behind a confirmed placement can't be changed, and only a registrar can reopen it.
- An unproven inquiry is under To review, as "A new line fits", exactly when a line fits that didn't when a registrar last closed it or left it closed. One that was closed before those lines were saved comes back if any line fits. A placed or withdrawn inquiry doesn't come back for a new line.
- Inquiries are never deleted, and their history is never rewritten.

The register:
- Everyone's parent is in the register, exactly one generation above them. So nobody is their own ancestor.

## Other rules
Names:
- A name matches an entry's name, its hanja, any of its other names, or the Revised Romanization of any of those. Case, spaces and punctuation don't count, so Seong-u matches both 성우 and 선구 (Seon-gu). A name in Hangul also matches an entry whose name is its romanization.
- A name may have its hanja in brackets, as in 동수 (東秀). In an answer both have to match, and in an entry either does.
- It matches with or without a surname that the registrars have listed. In Latin letters, a hyphen or an apostrophe doesn't set a surname apart, so Han-su isn't Su.
- An other name counts both as it's written and without a listed surname, in matching, in the search and in the check on messages. So a family that gave 정호 may be asked about 김정호. In Hangul or hanja, the surname only comes off if two syllables or more are left. It never comes off the name that someone is entered under.
- A name that only sounds alike, such as Young-soo for 영수, is found by the register's search, and can make a line near. It matches only once a registrar adds it to the entry.
- A search for a name with its hanja finds everyone whom it agrees with, and lists those whom it matches first.
- An answer with no letters or digits, such as "?", is a blank. An inquiry needs at least one name, and goes back at most 12 generations.
- A blank after the oldest name is dropped when the answers are saved.
- Two lines differ only where two people are entered under different names, and not where one just hasn't been entered any further. A name that's only in hanja is only compared with other hanja. The registrar is warned of each line that an answer would rule out because the register lacks that name.
- The desk doesn't point to a difference that's over 12 generations back. It says that no further name tells the lines apart.

Near lines and lookalikes:
- A name agrees with someone if it matches, or if it's in Latin letters, apart from a listed surname, and sounds like the name that they're entered under. As in the search, the sounds of their other names don't count. Hanja never agree by sound, and anyone agrees with a blank.
- A name with its hanja has to agree in both forms. But if someone is entered under just one, only that one has to, and the line says which the register lacks. Other names don't count as a form that they're entered under, so adding one family's hanja hides the line from no other family.
- A line is near if at least two supplied names agree with it, and one of these explains all the rest:
  1. Spelling. Every answer agrees.
  2. Not entered. The youngest one or two generations are missing, and the other answers agree. The line's youngest person has no child who agrees with the next answer down.
  3. Left out. Every answer agrees once a blank is put in just before a supplied name, other than the parent's. There can't be 12 answers already.
  4. One too many. Every answer agrees once one name or blank is taken out, other than the first or the last.
  5. Another name. Every answer agrees but one, where the line has someone else. A line that just stops short isn't near.
- More agreeing names come first, then that order, and then the nearer generation. That chooses each line's explanation and orders the list. Lines that tie are in the order in which they were entered.
- Any near line or lookalike with a name that agrees but doesn't match offers "Add the family's spellings". That adds each form that only sounds alike, or that the register lacks, to that person's other names, as the family wrote it, but without a listed surname or commas. A form isn't cut to one syllable if the entry's Hangul or hanja have more, so 금수 gets 金洙 even if 金 is listed. It's an ordinary correction, and saves all of them or none. It's refused if the answers or those entries have changed since the registrar looked, if the line is no longer listed, or if an entry has no room.
- Not entered opens the form for that person's descendants, with the family's names and hanja, less a listed surname. Its source starts empty, since the names aren't from the parent's page of the book.
- Another name offers to ask for that name, unless the family doesn't know it. Left out and One too many offer their own questions. No question is offered while it's waiting for a reply, or while the inquiry is closed.
- While lines are near an open inquiry, the box at the top of its page says how many, and its main button brings them into view. Entering a line from the books is then its second button.
- The box at the top says how many lookalikes there are, also once a line is proposed or the inquiry is unproven. They're listed under the lines that fit, in the order in which they were entered.

Inquiries:
- Anyone may join. An account can send 20 inquiries. Once an inquiry has 200 steps in the history that its family sees, they can still reply or withdraw, but can't change the answers or undo a change.
- A registrar may ask about any generation, one at a time. A question stands until the family replies, their names change, another is asked or the inquiry is closed.
- A registrar may also ask of any open inquiry whether a generation was left out, or is one too many, at any place that those explanations allow. The question is worded from the family's answers alone.
- The family's yes puts in a name or a blank, or takes that answer out, and the older answers move by one generation. That's a change of their answers. What they didn't know moves with its generation, and a blank that's put in counts as a name that they don't know.
- "No" and "We don't know" change no answer. Until their names change, a near line shows their latest reply to its question, and doesn't offer it again. A registrar can still ask it by hand.
- A reply in hanja goes beside the name that the family gave for that generation, and the other way round. It replaces only what they gave in the same form.
- If the family doesn't know a name, the desk suggests the next generation that differs, and after those the hanja of a name that they gave. It never suggests asking again for such a name in any other way.
- A change to any answer cancels a proposal, even to the home town. Saving the same answers doesn't.
- Changing the answers opens an unproven or withdrawn inquiry again.
- Whoever proposed a placement may confirm it.
- Closing as unproven and reopening each take a message for the family. A message or a question that names someone from a fitting line or a lookalike, or from a near line if none fits, or any branch that begins with one of them, is refused, unless the family gave that name as a forebear's. A branch's Hangul, its hanja and its romanization each count. The name may be written as one word or as two, or as more if it has nine letters or three syllables. A short name, or one that only sounds alike, counts if it has a capital. Punctuation sets a name apart as a space does, except that a single hyphen or apostrophe joins syllables.
- "Leave it closed" is only for an inquiry that a new line has brought back, and is written in the registrars' own history. Like any decision, it's refused if the lines that fit have changed since the registrar looked, even if there are as many.
- A line is known by the person who would be the applicant's parent. So one that fitted isn't new because its ancestors have been corrected or added to, and one whose youngest is removed and entered again is.
- The applicant is mailed a link, with no names, whenever a registrar asks, confirms, updates a placement, closes or reopens.

Undoing:
- A change is a step that altered the answers: saving the form, giving a name that was asked for, or saying yes. Sending the inquiry isn't one, nor is "No", "We don't know", an undo, or a reply that gives the name that was already there.
- "Undo my last change" is offered while a change is the latest step in the history that the family sees, however long ago. So a registrar's note or proposal doesn't take it away, and nor does saving the same answers. A change that an earlier release saved can't be undone.
- It first shows the answers that will come back, and the family can back out. It's refused if the inquiry has had another step since those were shown. At 200 steps the button is still there, and says why it's refused.
- It puts back the applicant's name, the names, the home town and the story, along with what the family didn't know and their replies to earlier questions.
- The inquiry stays open, even if it was closed before the change. A question or a proposal that the change ended doesn't come back, and a question that's still waiting stays.
- The history gains "Undid the last change", with the names that came back. No mail is sent.

The register:
- Generations run from 1 to 150. Moving someone moves their descendants, and counts their generations again.
- Each person has one parent, the one that the book enters them under. An adopted heir's (양자) birth parent goes in the entry's note, and isn't matched.
- A child can't be entered, moved or renamed so as to have a sibling of the same name, unless their hanja differ. A name with no letters, such as "?", is nobody's namesake. Someone with children can't be removed.
- A line's branch is the nearest one that begins with someone in it.
- A correction cancels a proposal whose line no longer fits, and no other.
- A confirmed placement is a copy, and doesn't add the applicant to the register. If its line is corrected, the inquiry comes back to the desk, where a registrar updates the family's copy or reopens it.
