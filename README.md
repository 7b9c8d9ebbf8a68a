# Finding Our Branch

The inquiry desk of a Korean lineage association. A descendant gives the names that their family remembers, with blanks where memory fails. Registrars enter lines from the family books, and the desk lays every line that fits side by side and points to the name that would tell them apart. A registrar asks for it, and then confirms a placement or closes the inquiry as unproven. NOTES.md has the rules, and the questions that the brief leaves open.

    ADMIN_EMAIL=you@example.com ADMIN_PASSWORD=… stet run --watch    # at http://127.0.0.1:8081
    stet prove
    stet test --scripts    # needs Node 22.15 or later, Chromium and Python 3

Sign in as the admin, set the surname under Register, and enter a line. Anyone can join as an applicant, with a code that's mailed to them, which `stet run` prints. Admins make registrars under Accounts, and can demote or disable each other. Nobody handles their own inquiry, so trying the desk takes a second account.

## What's proved
| | Only tested |
|-|-|
| The search returns just the lines that have each supplied name at the right generation and exactly one person for each blank, each once | Which spellings count as the same name, loading the register, and paging and drawing the lines |
| The further names on offer are just the unnamed generations, up to 12 back, where two of the lines have different names, nearest first | Passing it the lines that fit, choosing the first that the family hasn't forgotten, asking for hanja, and what each answer would leave |
| Changing the answers, or closing the inquiry, leaves no unconfirmed placement | That a correction to the register cancels a proposal that no longer fits |
| A placement is only proposed on a line that fits, and only confirmed on the line that was proposed, while it still fits. Its answers can't then change | That a sound one is accepted, and the generation, branch and ancestors that the family is then shown |
| Only the applicant changes their answers. Only a registrar who isn't the applicant asks, proposes, confirms, closes as unproven or takes back a placement | That nobody sees someone else's inquiry, or the lines for their own |
| Only registrars change the register. No inquiry is deleted, and no history is rewritten | That each step is written in the history |
| An applicant's three queries about their inquiries give the same replies whatever the register and the proposals hold | That no other route or refusal gives those away, and that registrars' notes stay hidden |

The rules about changes are proved for every mutation, and checked again as each is saved. That everyone's parent is one generation above them is checked on every change, and isn't proved. Nothing about the page is proved.

Some things are beyond the app. A registrar can read the whole register, even if they have an inquiry of their own. The check that a message to a family names nobody from a candidate line catches slips, but not a short name or a hint. The page is in English only.

With 20,000 people and 100 open inquiries, the desk's list took 0.3 s and each of the other calls that test/large_register.py times took under 0.1 s.

## Where things are
- src/lineage.stet finds the lines, src/differences.stet finds the further name, and src/names.stet compares names.
- src/state.stet has the saved data and lists its rules, whose tests are in src/rules.stet. src/access.stet says who may read what.
- src/inquiries.stet is what applicants call. Registrars call desk, decisions, register, entries and corrections.
- site/src/ is the page, and share/ is what both sides use.

The page uses Stet's data_table, tree_view, combobox, dialog, tabs and toasts. The board that compares lines is a plain table, since its columns are the records, and its rows are generations that mustn't be sorted. The tree isn't `movable`, since a slip of a drag would renumber a whole branch. The register's two columns aren't extra/panes, since they have to stack on a phone.

## Putting it online
For a hosting service, run `stet release --verify --target x86_64-linux-gnu` and then `stet deploy docker`, which adds a Dockerfile and out/backup. Ship everything in out/, and give it these settings. `stet doc DEPLOY BACKUPS` has the rest.
- HOST=0.0.0.0 serves other machines, and PORT is 8080 by default. HOSTS lists the names that people call it by, separated by commas, such as notes.example.com or a router's nas.lan or nas.fritz.box. The server refuses any other, apart from an address or a local name such as localhost.
- STET_BEHIND_PROXY=https says that a proxy in front of it handles TLS. With no proxy, as on a local network, set it to `none`. Passwords and cookies then travel unencrypted.
- DATA is the folder that it saves in, which has to be on a disk that lasts. After the first start, set DATA_THERE=1, so that it won't start empty if that disk is missing. Back it up with `out/backup --from FOLDER --to NEW_FOLDER`, and never with cp.
- ADMIN_EMAIL and ADMIN_PASSWORD add an admin. Use an address that's yours, since its mail can reset the password. If no admin can sign in, a new address adds another.
- SMTP is the mail relay's HOST:PORT, and SMTP_LOGIN is user:password@HOST if it needs a login. MAIL_FROM is the sender's address, and SITE_URL is where a mail's links lead. Without these the server starts, but nobody can join. SMTP=log prints each mail instead.
