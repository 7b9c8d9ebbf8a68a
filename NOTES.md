# Notes
README.md says what it means that a line fits, is near or is a lookalike, and lists the known limits.

## Rules that always hold
Who may do what:
- A visitor can only join, sign in and reset a password.
- An applicant sees their own inquiries and nobody else's. Only they can change the answers, undo a change, reply to a question or withdraw.
- The app never shows an applicant the register, a line that isn't confirmed as theirs, a proposal or the registrars' notes. Proposing a line, adding a note, changing the register or leaving an inquiry closed leaves no mark that they can see, and sends no mail.
- Only registrars see and change the register, and only they ask, propose, confirm, update a placement, close as unproven or reopen. An admin is a registrar who also gives out roles.
- A registrar is just an applicant in their own inquiry, and the desk doesn't show it to them.
- No step gives a registrar an open inquiry. None is sent or opened again while its applicant has the role, and nobody is made a registrar or an admin, even from the other of those roles, while one of theirs is open.

Matching:
- The desk suggests every line that fits, once, and no other. Such a line has every supplied name at the right number of generations back, and exactly one person for each blank.
- When several fit, the desk points to the nearest generation, up to 12 back, that the family hasn't named and where the lines' names differ. It skips a name that they've said they don't know.
- For an open or unproven inquiry, the desk also lists every near line while no line fits, and every lookalike while one does. Each is listed once. None is counted as fitting, proposed or confirmed, or brings an unproven inquiry back.

Placements:
- A proposal's line always fits. A correction to the register or the surname cancels just the proposals that no longer do.
- Changing any answer, even the home town, cancels a placement that hasn't been confirmed. So does undoing a change, or closing the inquiry.
- No line is proposed or confirmed without a written reason while another agrees with every answer, even if that other line was entered after the proposal.
- Only the proposed line is confirmed. If another has come to fit since the proposal, it has to be proposed again first.
- The family is given the ancestors, generation and branch that the register has at that moment, and their answers can't change while they're placed.

Inquiries and the register:
- Only the latest change can be undone. After that, the answers are exactly those from just before it.
- An unproven inquiry is under To review, as "A new line fits", exactly when a line fits that didn't when a registrar last closed it or left it closed. No other inquiry comes back for a new line.
- Inquiries are never deleted, and their history is never rewritten.
- Everyone's parent is in the register, exactly one generation above them. So nobody is their own ancestor.

## Other rules
Names:
- Case, spaces and punctuation don't count in a name, and the romanization is the Revised one. A name may have its hanja in brackets, as in 동수 (東秀), and an entry that's written so goes by either.
- An answer counts both as it's written and without a listed surname. So does an entry's other name, unless that leaves one syllable of Hangul or hanja: 김정호 matches 정호, but 김훈 doesn't match 훈. The name that someone is entered under keeps its surname. In Latin letters, a hyphen or an apostrophe doesn't set a surname apart, so Han-su isn't Su.
- A name agrees by sound only if it's in Latin letters, apart from a listed surname. Agreeing by sound, or in the only form that the register has, goes by the name that someone is entered under, and not by their other names. Anyone agrees with a blank.
- The register's search lists whole names, then parts of names, then names that sound alike, each with the oldest generation first, and shows the first 50. A name with its hanja finds those whom it matches, and then those whom it only agrees with.
- An answer with no letters or digits, such as "?", is a blank, and blanks after the oldest name are dropped. An inquiry needs at least one name, and goes back at most 12 generations.
- Two lines differ only where two people are entered under different names, and not where one just hasn't been entered any further. A name that's only in hanja is only compared with other hanja. The registrar is warned of each line that an answer would rule out because the register lacks that name.

Near lines and lookalikes:
- These are the explanations that make a line near, in order:
  1. Spelling. Every answer agrees.
  2. Not entered. The youngest one or two generations are missing, and the other answers agree. The line's youngest person has no child who agrees with the next answer down.
  3. Left out. Every answer agrees once a blank is put in just before a supplied name, other than the parent's. There can't be 12 answers already.
  4. One too many. Every answer agrees once one name or blank is taken out, other than the first or the last.
  5. Another name. Every answer agrees but one, where the line has someone else. A line that just stops short isn't near.
- More agreeing names come first, then that order, and then the nearer generation. That chooses each line's explanation and orders the list. Near lines that tie, and all lookalikes, are in the order in which they were entered.
- A name that agrees but doesn't match is marked with the reason, and its line offers "Add the family's spellings". That adds each form that only sounds alike, or that the register lacks, to that person's other names, as the family wrote it, but without a listed surname or commas. A form isn't cut to one syllable if the entry's Hangul or hanja have more, so 금수 gets 金洙 even if 金 is listed.
- Adding the spellings saves all of them or none. It's refused if the answers or those entries have changed since the registrar looked, if the line is no longer listed, or if an entry has no room.
- Not entered opens the form for that person's descendants, with the family's names and hanja, less a listed surname. Its source starts empty.
- Another name offers to ask for that name, and Left out and One too many offer their own questions. No question is offered while it's waiting for a reply, or while the inquiry is closed. After "No" or "We don't know", the line shows that reply in its place until the names change, though a registrar can still ask by hand.
- The box at the top of an inquiry's page counts the near lines of an open inquiry, and its main button then brings them into view. It counts the lookalikes too, even once a line is proposed or the inquiry is unproven.

Inquiries:
- An account can send 20 inquiries. Once an inquiry has 200 steps in the history that its family sees, they can still reply or withdraw, but can't change the answers or undo a change.
- A registrar may ask for any generation's name. They may also ask whether a generation was left out, or is one too many, at any place that those explanations allow, and that's worded from the family's answers alone. A question stands until the family replies, their names change, another is asked or the inquiry is closed.
- The family's yes puts in a name or a blank, or takes that answer out. A blank that's put in counts as a name that they don't know.
- A reply in hanja goes beside the name that the family gave for that generation, and the other way round. It replaces only what they gave in the same form.
- "We don't know" to a name covers its hanja too, and holds until that generation's answer changes.
- Changing the answers opens an unproven or withdrawn inquiry again.
- Closing as unproven and reopening each take a message for the family. A message or a question is refused if the check finds a person or a branch from a line that fits, a near line or a lookalike. It looks for each spelling that the register has, and its romanization, unless that's romanized the same as a name that the family gave.
- Apart from its known limits, the check finds a name that's written as one word or as two, or as more if it has nine letters or three syllables. A short name, or one that only sounds alike, needs a capital. Punctuation sets a name apart as a space does, except that a single hyphen or apostrophe joins syllables.
- "Leave it closed" is only for an inquiry that a new line has brought back, and is written in the registrars' own history. Like any decision, it's refused if the lines that fit have changed since the registrar looked, even if there are as many.
- A line is known by the person who would be the applicant's parent. So one that fitted isn't new because its ancestors have been corrected or added to, and one whose youngest is removed and entered again is. If an inquiry was closed before its lines were saved, every line is new.
- The applicant is mailed a link, with no names, whenever a registrar asks, confirms, updates a placement, closes or reopens.

Undoing:
- A change is a step that leaves the saved answers different in any way, whether by the form, a reply or a yes. Sending the inquiry isn't one, and nor is an undo.
- "Undo my last change" is offered while a change is the latest step in the history that the family sees, however long ago. A change that an earlier release saved can't be undone.
- It first shows the answers that will come back, and the family can back out. It's refused if the inquiry has had another step since those were shown. At 200 steps the button is still there, and says why it's refused.
- It puts back the applicant's name, the names, the home town and the story, along with what the family didn't know and their replies to earlier questions. The history gains "Undid the last change", with the names that came back.
- The inquiry stays open, even if it was closed before the change. A question or a proposal that the change ended doesn't come back.

The register:
- Generations run from 1 to 150. Moving someone moves their descendants, and counts their generations again.
- Each person has one parent, the one that the book enters them under. An adopted heir's (양자) birth parent goes in the entry's note, and isn't matched.
- A child can't be entered, moved or renamed so as to have a sibling of the same name, unless their hanja differ. A name with no letters, such as "?", is nobody's namesake. Someone with children can't be removed.
- A line's branch is the nearest one that begins with someone in it.
- A confirmed placement is a copy, and doesn't add the applicant to the register. If what the family was given is corrected, the inquiry comes back to the desk, for a registrar to update their copy or reopen it.
