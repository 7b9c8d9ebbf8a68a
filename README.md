# Finding Our Branch

The inquiry desk of a Korean lineage association. A descendant gives the names that their family remembers, with blanks where memory fails. Registrars enter lines from the family books, and the desk lays every line that fits side by side and points to the name that would tell them apart. A registrar asks for it, and then confirms a placement or closes the inquiry as unproven. When no line fits, the desk lists those that nearly do, with what would explain each and what to do about it. When some fit, it also lists the lookalikes, which don't fit though every answer agrees with them. An unproven inquiry comes back to the desk when a new line fits it. A family can undo their last change to the answers. NOTES.md has the rules.

    ADMIN_EMAIL=you@example.com ADMIN_PASSWORD=… stet run --watch    # at http://127.0.0.1:8081
    stet prove
    stet test --scripts    # needs Node 22.15 or later, Chromium and Python 3

Sign in as the admin, set the surname under Register, and enter a line. Anyone can join as an applicant, with a code that's mailed to them, which `stet run` prints. Admins make registrars under Accounts, and can demote or disable each other. A registrar or an admin can't send an inquiry, so trying the desk takes a second account.

## What's proved
The proofs are about the server. Nothing about the page is proved, and REVIEWS.md lists the known bugs.

Finding the lines:

| Proved | Only tested |
|-|-|
| A registrar who opens an inquiry is sent just the lines in the saved register that have each supplied name at the right generation and exactly one person for each blank. Each is on one page, with the people that the register has | Each line's number and branch, the counts of namesakes, and the register's search |
| The quick count behind the desk's list is right about whether no line fits, one or several | That the list shows each open inquiry's standing by it |
| The desk's list puts an unproven inquiry under To review exactly when a new line fits, and otherwise under Closed. A line is new unless it was saved as seen when the inquiry was last closed or left closed. No other inquiry is listed as "A new line fits" | Which lines are marked as new |
| A name matches an entry's name, its hanja, its other names with or without a listed surname, and their romanizations. A name in Hangul also matches an entry that has only its romanization. A name that's given with its hanja has to match in both. Only a listed surname is ever left out to make a match | Which spellings count as the same, the romanization, telling a name from its hanja, which scripts an entry has, and when a surname is left out |
| Dropping the last blanks, or putting in a reply, moves no name to another generation | Which answers count as blanks, that a reply keeps a name beside its hanja, and that the result is what's saved |
| The desk suggests asking for the nearest generation, up to 12 back, that the family hasn't named and where two fitting lines differ. After those, it suggests the hanja of a name that they gave, if the lines differ in them. It skips what the family doesn't know, and always suggests something while any of these is left | Putting the books' names in the form that's compared, keeping track of what the family doesn't know, and what each answer would leave |

Near lines and lookalikes:

| Proved | Only tested |
|-|-|
| While no line fits an open or unproven inquiry, a registrar who opens it is sent every line in the saved register that one of the five explanations makes near, and no other. Each is on one page, once. Otherwise none is sent | The people and marks that are shown beside the answers, and the question, reply or form that each offers |
| Each has its best explanation, and they're in order: more agreeing names, then the order of the explanations, then the nearer generation | The order of lines that tie |
| While lines fit an open or unproven inquiry, a registrar who opens it is also sent every line that doesn't fit though every answer agrees with it, and no other. Each is on one page, once | The people and marks that are shown, including which form of a name the register lacks |
| A name agrees with someone just if it matches, or if it's in Latin letters and sounds like theirs. One with its hanja has to agree in both forms, or in the only one that they're entered under. No line that's listed as near or as a lookalike fits | Which names are in Latin letters, which sound the same, and which forms someone is entered under |
| Adding the family's spellings changes nothing but people's other names | Which names it adds and to whom, that it keeps those that were there, that the new ones then match, and that it's refused if anything has changed since the registrar looked |
| Putting a generation in or taking one out moves each older answer by one, along with what the family didn't know, and changes no other answer. A blank that's put in counts as a name that they don't know | That a family's yes saves that, and that "No" and "We don't know" change no answer |

Changes to the saved data. These are proved for every mutation, and checked again as each is saved:

| Proved | Only tested |
|-|-|
| A placement is only proposed on a line that fits. Changing the answers or closing the inquiry cancels it | That a sound one is accepted |
| No line is proposed or confirmed without a written reason while another fits, or agrees with every answer | That the only such line needs no reason |
| After any change to the register or the surname, every proposal that's left still fits | |
| A placement is only confirmed on the line that was proposed, while it still fits. The answers can't change while the inquiry is placed | That a sound one is accepted |
| A placement isn't confirmed while a line fits that its proposal doesn't list | That a proposal lists just the lines that fitted when it was made |
| When a placement is confirmed or updated, the family is given the generation, source and nearest branch that the register has, and all of their ancestors up to 150 back | That a later correction brings it back to the desk |
| Only the applicant changes their answers. Only a registrar who isn't the applicant asks, proposes, confirms, closes as unproven or takes back a placement | Joining, signing in, and who may give out roles |
| Only the latest step can be undone, and only if it altered the answers. What's kept for the undo is exactly what came before: the answers, what the family didn't know and their replies | Which replies alter the answers, and that the family is first shown what will come back |
| No inquiry is sent or opened again while its applicant is a registrar or an admin | Reading the account's role, and that an inquiry which was already open goes on |
| When an inquiry is closed as unproven, just the lines that fit are saved as seen. Only a registrar who isn't the applicant can change that list, and only to the lines that fit at the time | That leaving it closed saves them, and is refused if the lines have changed since the registrar looked |
| Only registrars change the register. No inquiry is deleted, and no history is rewritten | That each step is written in the history, and the mail |
| Once an inquiry has had 200 steps, its applicant can only end a registrar's question or withdraw | That the steps counted are those in the family's history, and the limit of 20 inquiries |
| Proposing a line or changing the register changes no inquiry. An event that a family can read is only written along with a change to their inquiry | |

It's proved that an undo is accepted exactly when the applicant asks for it, there's a change to undo, no step has followed the one that they saw, and the inquiry has had fewer than 200 steps. It puts back what was kept, leaves the inquiry open with any question that's waiting, can't itself be undone, and sends no news by mail. Its line in the history is only tested.

A correction to the register cancels no proposal that still fits. That's proved of the check which follows every correction. That the corrections cancel nothing by themselves is only tested.

Four rules are checked on every change, and aren't proved: that everyone's parent is in the register, one generation above them, that nobody is given the name of a sibling, that only a registrar sets someone else's name, and that nobody with an open inquiry is made a registrar or an admin. For the last, it's proved that the one function which gives roles refuses to.

Secrets:

| Proved | Only tested |
|-|-|
| When an applicant reads, sends or changes an inquiry, the reply or refusal that they get doesn't depend on the register, the surnames, the proposals, the lines saved as seen, the registrars' own history or other people's inquiries. Nor does what's saved for them to read | That applicants are refused every other route but those for their account, and that those give nothing away |
| Leaving an inquiry closed changes no inquiry, so its family has no new event to read, and it sends them no news by mail | |
| The desk lists every inquiry but the registrar's own, and won't show the lines for that one | |

Those proofs don't cover what a registrar's step gives the family, such as a question, a message or an entry in their history. So it isn't proved that these give nothing away, and the check for names in a message is only tested.

The proofs of secrecy also take the accounts' names and roles, the time and any new ids to be the same, and no account's id to be "registrars". They say nothing of how long a call takes. All of the proofs are about calls that return, and take the store's word for how its tables work.

The tests also run the real server beside a plain model, src/model.tests, on drawn orders of answers, replies, undos, decisions and corrections to the register. src/near.tests compares the near lines with a plain search, on drawn registers. src/scripts.tests checks the desk's advice, and which lines it shows, on names that are entered in any mix of Hangul, hanja and Latin letters.

Some things are beyond the app. The page is in English only. A registrar can't have an open inquiry, but the app can't know of a second account, or what a former registrar remembers. Registrars write to families in their own words, and a check looks for the name of a person or a branch from a fitting line, a near line or a lookalike. Years, hints and odd spellings are left to the registrar's care, and the check also misses:
- the Hangul of a name or a branch that's entered in Latin letters, such as 병철 for Byeong-cheol
- most names of one syllable, and part of a name, such as 충정공 without its 파
- a short name, or one that only sounds alike, if it has no capital or is joined to other letters, as in "In-su-or-In-ho"
- a name of two syllables that's split by a space and has a particle, as in "병 철이었나요?"
- a name with the same romanization as one that the family gave, such as 선구 for 성우

In Hangul or hanja, a listed surname comes off an other name only if two syllables or more are left. So the other name 김정호 matches 정호, but 김훈 doesn't match 훈, which has to be entered as another.

With 20,000 people and 3,000 inquiries, open or unproven, the desk's list took under 0.5 s and each of the other calls that test/large_register.py times took under 0.3 s. That includes an inquiry's page with 14,500 near lines. slow/all_unproven.sh runs that with all 3,000 closed. The lines that each has seen are held in memory, and the server then peaked at about 300 MB. In a register that was made to have 9,500 lookalikes, their page took 0.2 s, and checking the longest message took under 0.6 s.

## Where things are
- src/lineage.stet finds the lines, src/differences.stet finds the further name, and src/names.stet compares names. src/comparison.stet puts those together for the desk, and src/index.stet counts lines and finds new ones quickly for its list.
- src/agreement.stet says whether a name agrees, src/near.stet finds the near lines and the lookalikes, and src/near_lines.stet lays them out for the desk. src/nearness.stet is the rule that they're proved against.
- src/state.stet has the saved data and lists its rules, whose tests are in src/rules.stet. src/access.stet says who may read what, and src/secrecy.stet proves that applicants learn nothing more.
- src/inquiries.stet is what applicants call. Registrars call desk, decisions, register, entries and corrections.
- site/src/ is the page, and share/ is what both sides use.

The page uses Stet's data_table, tree_view, combobox, dialog, tabs and toasts. The board that compares lines is a plain table, since its columns are the records, and its rows are generations that mustn't be sorted. So is each near line or lookalike, though their pages use data_table's Pagination. The tree isn't `movable`, since a slip of a drag would renumber a whole branch. The register's two columns aren't extra/panes, since they have to stack on a phone.

## Putting it online
For a hosting service, run `stet release --verify --target x86_64-linux-gnu` and then `stet deploy docker`, which adds a Dockerfile and out/backup. Ship everything in out/, and give it these settings. `stet doc DEPLOY BACKUPS` has the rest.
- HOST=0.0.0.0 serves other machines, and PORT is 8080 by default. HOSTS lists the names that people call it by, separated by commas, such as notes.example.com or a router's nas.lan or nas.fritz.box. The server refuses any other, apart from an address or a local name such as localhost.
- STET_BEHIND_PROXY=https says that a proxy in front of it handles TLS. With no proxy, as on a local network, set it to `none`. Passwords and cookies then travel unencrypted.
- DATA is the folder that it saves in, which has to be on a disk that lasts. After the first start, set DATA_THERE=1, so that it won't start empty if that disk is missing. Back it up with `out/backup --from FOLDER --to NEW_FOLDER`, and never with cp.
- ADMIN_EMAIL and ADMIN_PASSWORD add an admin. Use an address that's yours, since its mail can reset the password. If no admin can sign in, a new address adds another.
- SMTP is the mail relay's HOST:PORT, and SMTP_LOGIN is user:password@HOST if it needs a login. MAIL_FROM is the sender's address, and SITE_URL is where a mail's links lead. Without these the server starts, but nobody can join. SMTP=log prints each mail instead.
