# Finding Our Branch

This is the inquiry desk of a Korean lineage association. A descendant asks to be placed in the family's genealogy, and gives the names of a parent, a grandparent and earlier forebears, with blanks where memory fails. Registrars copy lines of descent from the family books into the register. The desk shows them every line that the answers could belong to, and which further name would settle it. A registrar asks the family for that name, and then confirms a placement or closes the inquiry as unproven. The family sees no line until theirs is confirmed.

The desk shows three kinds of line:
- A line **fits** if each name that the family gave *matches* the person at that generation, with exactly one person for each blank. 영수 matches Yeong-su, which is its standard romanization. Only a line that fits can be proposed and confirmed.
- A line is a **lookalike** if it doesn't fit, though every answer *agrees* with it. An answer agrees if it matches, if it only sounds the same, as Young-soo does, or if it's a name with its hanja and agrees in the only one of the two that the register has. Lookalikes are listed under the lines that fit, since the family could as well belong to one.
- A line is **near** if at least two names agree with it, and one thing explains why it doesn't fit. That's a spelling, a parent or grandparent who hasn't been entered, a generation left out, a generation too many, or one different name. Near lines are listed while no line fits, each with what to do about it.

NOTES.md has the exact rules.

## Place a family
Start the server from this folder, and open http://127.0.0.1:8081.

    ADMIN_EMAIL=admin@example.com ADMIN_PASSWORD=a-long-password stet run --watch

1. Sign in with that address and password. An admin is a registrar too.
2. Press **Register**, type `김, Kim, 金` as the surname, and press **Save the surname**.
3. Press **Enter a new line**. Type `20` as the first generation and `상호` as the name. Press **Add their child** for `동수`, and again for `영수`. Type `Vol. 1` as the book and page, and press **Save the line**.
4. Enter a second line in the same way, with `병철`, `동수` and `영수`.
5. A registrar can't send an inquiry, so open the same address in a private window, as the family. Press **Create an account**, fill in `grace@example.com`, `Grace` and `another-password`, and press **Join**. The server prints the mail with your code. Type that code, and press **Join** again.
6. As the family, press **Start an inquiry**. Type `Kim Yeong-su` as the parent and `Dong-su` as the grandparent, and press **Send to the registrars**.
7. As the registrar, press **Desk** and open the inquiry. It says "2 lines fit. Ask for the great-grandparent's name." Press **Ask for that name**, and then **Send the question**.
8. As the family, type `Sang-ho` and press **Send the name**.
9. The desk now says "One line fits." Press **Propose this line** and **Propose it**, and then **Confirm the placement** and **Place them**.

The family's page now shows them in generation 23, under Sang-ho, Dong-su and Yeong-su. If you can't type Hangul, the registrar can type Sang-ho, Dong-su, Yeong-su and Byeong-cheol instead. src/walkthrough.tests takes these steps.

## What's proved, and what's only tested
    stet prove --thorough
    stet test --thorough --scripts    # needs Node 22.15 or later, Chromium and Python 3

The proofs are about the server, and the page is only tested. They cover calls that return, and take the store's word for how its tables work.

**Names.** It's proved that a name matches just an entry's name, its hanja, its other names and their romanizations, or in Hangul, an entry that has only its romanization. A name with its hanja has to match in both, and only a listed surname is ever left out, of an answer or of an other name. It's also proved that a name agrees just in the three ways above. Which spellings count as the same or sound alike, the romanization, telling a name from its hanja, which scripts an entry has, and when a surname comes off are only tested.

**The lines.** It's proved that a registrar who opens an inquiry is sent just the lines in the saved register that fit, each once and with the people that the register has. For an open or unproven inquiry, they're also sent just the near lines or the lookalikes, each once, and none of those fits. Each near line has its best explanation, and the best come first. Adding a family's spellings changes nothing in the register but people's other names. The order of ties, each line's number and branch, the counts of namesakes and the register's search are only tested. So are the people, marks and offers on a near line or a lookalike, and which spellings are added to whom.

**The further name.** It's proved that the desk suggests the nearest generation, up to 12 back, that the family hasn't named and where two fitting lines differ, and after those the hanja of a name that they gave. It skips what they don't know, and suggests something while any of these is left. Putting the books' names in the form that's compared, keeping track of what the family doesn't know, and what each answer would leave are only tested.

**The desk's list.** It's proved that it has every inquiry but the registrar's own, and that its quick count is right about whether no line fits, one or several. An unproven inquiry is under To review exactly when a line fits that wasn't saved as seen, and no other inquiry says "A new line fits". Only another registrar saves lines as seen, and just those that fit, as closing always does. That the list shows the count, that "Leave it closed" saves the lines, and which lines are marked as new are only tested.

**Placements.** These are proved of every change to the saved data, and checked again as each is saved:
- A line is only proposed if it fits. Changing the answers or closing the inquiry cancels the proposal, and after a change to the register or the surname, every proposal that's left still fits.
- No line is proposed or confirmed without a written reason while another fits, or agrees with every answer.
- Only the proposed line is confirmed, while it still fits and no line fits that the proposal doesn't list. The answers can't change while the inquiry is placed.
- A family that's placed, or whose placement is updated, is given the generation, source, nearest branch and ancestors that the register has, up to 150 back.

It's also proved that the check which follows a correction cancels no proposal that still fits. That a sound proposal or confirmation is accepted, that a proposal lists just the lines that fitted, that a correction cancels nothing by itself, and that a corrected placement comes back to the desk are only tested.

**Who may do what.** It's proved of every change that only the applicant changes their answers, and only registrars change the register. Only a registrar who isn't the applicant asks, proposes, confirms, closes as unproven or takes back a placement. No inquiry is sent or opened again while its applicant is a registrar, none is deleted, and no history is rewritten. After 200 steps, an applicant can only end a question or withdraw. Joining, signing in, reading and giving out roles, the limit of 20 inquiries, the mail, and that each step is written in the history and counted are only tested.

Four rules are checked on every change, and aren't proved. Everyone's parent is in the register, one generation above them. Nobody is given the name of a sibling. Only a registrar sets someone else's name. Nobody with an open inquiry is made a registrar or an admin, though it's proved that the one function which gives roles refuses to.

**Changing the answers.** It's proved that dropping the last blanks or putting in a reply moves no name to another generation, and that putting a generation in or taking one out moves each older answer by one, along with what the family didn't know. An undo is accepted exactly when the applicant asks for it, the step that they saw is the latest and altered the answers, and there have been fewer than 200. It puts back just what came before, leaves the inquiry open with any question that's waiting, can't itself be undone, and sends no mail. Which answers are blanks, which replies alter the answers, that a reply keeps a name beside its hanja, and that a reply or a yes saves what was worked out are only tested.

**Secrets.** It's proved that when an applicant reads, sends or changes an inquiry, neither the reply nor what's saved for them depends on the register, the surnames, the proposals, the lines saved as seen, the registrars' history or other people's inquiries. Proposing a line, changing the register and leaving an inquiry closed change no inquiry, and a family only gets a new event along with a change to theirs. Nobody is shown the lines for their own inquiry. These proofs take the accounts' names and roles, the time and any new ids to be the same, and no account's id to be "registrars". They say nothing of how long a call takes, or of what a registrar's question or message gives away. The check on messages is only tested, and so is that applicants are refused every other route but those for their account.

The tests also run the real server beside a plain model on drawn orders of steps, and compare the near lines with a plain search. test/large_register.py runs the built server with 20,000 people and 3,000 inquiries. The desk's list then took under 0.5 s, and each other call under 0.3 s. With all 3,000 unproven, as in slow/all_unproven.sh, the list took about 0.7 s, and the server peaked at about 300 MB.

## Known limits
- **Some answers are misread, with no warning.** 모름, "unknown", 〇〇, ㅇㅇ and ㅡ count as names, 만○ counts as 만, and "동수 東秀" without brackets matches neither. "Hee" isn't taken to sound like 희. With the surname 정, 정만 also fits 만, and "Enter the missing descendants" fills in 민 for 정민.
- **A reply can go wrong.** Repeating 동수 for "동수(東秀)" respaces the answer, which counts as a change, so it cancels a proposal and wipes an earlier "No". Correcting "만철 (萬哲)" to 만식 keeps the wrong hanja. A yes that's an inquiry's 200th step can't be undone.
- **The desk's advice can miss or repeat.** Seong-u fits both 성우 and 선구, and the desk points to no difference. It can ask again for hanja that the family gave, if those are also another line's other name, or for hanja that they didn't know, once they add the name. A near line offers its question again after the family has confirmed that name.
- **The check on messages lets some names through.** It misses the Hangul of a name or branch that's entered in Latin letters, most names of one syllable, and a split name with a particle, as in "병 철이었나요?". It misses part of a name, such as 충정공, or 충정공파 for the branch "김해 김씨 충정공파", and 선구 if the family gave 성우. A short name or a likeness gets by without a capital, or when joined as in "In-su-or-In-ho". Years and hints aren't checked.
- **It also refuses some harmless messages.** The family's own Yeong-dal is refused if the line has a 영, and the word "branch" if it's in a hidden branch's name, as in "충정공파 branch".
- **A placement doesn't follow the register in every way.** It stays under Closed when a second line comes to fit, and ancestors who are entered later can't be added without reopening it. A registrar's own placement that stops fitting stays under To review while they have the role.
- **Move can't find every parent.** It lists only the first 50 namesakes, without saying so, and nobody who's entered as "?".
- **The app can't know what a person has seen.** A former registrar can send an inquiry at once, and so can a registrar's second account.
- **The page is in English only.**

## Where things are
- src/names.stet compares names, and begins with a map of the types for that. src/lineage.stet finds the lines that fit, and src/differences.stet the further name. src/comparison.stet puts those together for the desk, and src/index.stet counts lines quickly for its list.
- The code calls a near line or a lookalike a *misfit*. src/agreement.stet says whether a name agrees, src/misfits.stet finds the misfits, and src/cards.stet lays them out. src/nearness.stet is the rule that they're proved against.
- src/state.stet has the saved data and lists its rules, whose tests are in src/rules.stet. src/access.stet says who may read what, src/secrecy.stet proves that applicants learn nothing more, and src/slips.stet checks messages.
- src/inquiries.stet is what applicants call. Registrars call desk, decisions, register, entries and corrections.
- site/src/ is the page, and share/ is what both sides use. AGENTS.md says where the tests' helpers are.

The page uses Stet's data_table, tree_view, combobox, dialog, tabs and toasts. The board that compares lines is a plain table, since its columns are the records, and its rows are generations that mustn't be sorted. So is each near line or lookalike, though their pages use data_table's Pagination. The tree isn't `movable`, since a slip of a drag would renumber a whole branch. The register's two columns aren't extra/panes, since they have to stack on a phone.

## Putting it online
For a hosting service, run `stet release --verify --target x86_64-linux-gnu` and then `stet deploy docker`, which adds a Dockerfile and out/backup. Ship everything in out/, and give it these settings. `stet doc DEPLOY BACKUPS` has the rest.
- HOST=0.0.0.0 serves other machines, and PORT is 8080 by default. HOSTS lists the names that people call it by, separated by commas, such as notes.example.com or a router's nas.lan or nas.fritz.box. The server refuses any other, apart from an address or a local name such as localhost.
- STET_BEHIND_PROXY=https says that a proxy in front of it handles TLS. With no proxy, as on a local network, set it to `none`. Passwords and cookies then travel unencrypted.
- DATA is the folder that it saves in, which has to be on a disk that lasts. After the first start, set DATA_THERE=1, so that it won't start empty if that disk is missing. Back it up with `out/backup --from FOLDER --to NEW_FOLDER`, and never with cp.
- ADMIN_EMAIL and ADMIN_PASSWORD add an admin. Use an address that's yours, since its mail can reset the password. If no admin can sign in, a new address adds another.
- SMTP is the mail relay's HOST:PORT, and SMTP_LOGIN is user:password@HOST if it needs a login. MAIL_FROM is the sender's address, and SITE_URL is where a mail's links lead. Without these the server starts, but nobody can join. SMTP=log prints each mail instead.
