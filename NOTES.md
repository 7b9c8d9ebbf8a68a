# Notes

## Open questions
The brief leaves these open. Each says what the app does for now.

- **Does a blank after the oldest remembered name count?** No. It says only that memory ends there, so it's dropped when the answers are saved. Every other blank needs exactly one person in the register.
- **May an applicant see their line once it's confirmed?** Yes, that one line, since it's no longer a candidate. They can't tell that a placement has been proposed.
- **Do two lines differ where one of them just hasn't been entered any further?** No. They differ where two people are entered under different names. The registrar is warned that an answer would rule out the line that stops short.
- **Which parent does an adopted heir (양자) have?** Each person has one, the parent that the book enters them under. A birth parent goes in the entry's note, and isn't matched.
- **Must a second registrar confirm a placement?** No. Whoever proposed it may confirm it.

## Rules that always hold
Who may do what:
- A visitor can only join, sign in and reset a password.
- An applicant sees their own inquiries and nobody else's. They can send one, change its answers, reply to a question and withdraw it.
- Applicants never see the register, the lines that fit, a proposed placement or the registrars' notes.
- Only registrars see and change the register. They also ask questions, propose and confirm placements, and close inquiries as unproven.
- A registrar is just an applicant in their own inquiry. They don't see its lines, and can't decide it.
- An admin is a registrar who also gives out roles.

Matching:
- A suggested line has every supplied name at the right number of generations back, and exactly one person for each blank.
- Every line in the register that fits is suggested, once.
- When several fit, the desk points to the nearest generation that the family hasn't named and where the lines' names differ.

Placements:
- Only the applicant changes their answers.
- Changing the answers cancels a placement that hasn't been confirmed.
- A placement is proposed only on a line that fits the answers.
- A placement is confirmed only after it was proposed, and while its line still fits.
- The answers behind a confirmed placement can't be changed, and only a registrar can reopen it.
- Inquiries are never deleted, and their history is never rewritten.

The register:
- Everyone's parent is in the register, exactly one generation above them. So nobody is their own ancestor.
