# Reviews
Each review says what it found at its commit. Since then, bugs 2 and 7 have been fixed, and so has bug 1 apart from "병 철이었나요?" and 선구. So has the first item that each review left for the owner to decide.

## 2027-01-09, at 31b5263
I read the server and the page, called the built server over HTTP, and drove the page in scenes and in Chromium at a phone's width. I tried names in each script, odd blanks, messages to the family, the 200th step, 1,300 accounts, and moving a tree of 20,000 people that's 126 generations deep. I also tried strangers, six undos racing a change, an undo after killing the server, and forms and dialogs that another step had overtaken. Nothing was lost, panicked or slow, and every undo put back the right answers.

Lines are given oldest first, and answers from the parent back.

### Bugs, worst first
1. **A message that names people from the fitting lines reaches the family.** Enter 인수, 동수, 영수 and 인호, 동수, 영수. The answers are 영수, 동수. Ask for the great-grandparent with the message "Was it In-su/In-ho?".
   - It should be refused, as "Was it In-su or In-ho?" is. NOTES.md says that a short name counts if it has a capital, and these are spelled just as the desk shows them.
   - It was sent, and the family can read both candidates. So were "Was it In-su,In-ho?" and "His father—In-su—was from Andong."
   - With 병철 and 병국 in those places, "Was it Byung-chul/Byung-kook?" was sent, and so was "병 철이었나요?". NOTES.md counts a name that sounds alike, and one that's written as two words.
   - With the line 선구, 기철, 성우, 영달 and the answers 영달, 성우, "Was it 선구?" was sent, though the family never gave that name.
2. **The register's search finds nobody for a name with its hanja.** Enter 병철, 동수 (hanja 東秀). The answers are "동수 (東秀)", 태식, in the form that the family's page asks for. The desk says "1 person has this name", and tells the registrar to follow the name. Follow it.
   - The search should list that person, as it does for 동수 and for 東秀.
   - It says "0 people found". So does "Dong-soo (東秀)", which NOTES.md says is found by its sound. A registrar could take the person for missing, and enter them again or close the inquiry.
3. **A reply that repeats the family's name counts as a change.** Enter 상호, 병철, 동수 (hanja 東秀), 영수. The answers are 영수, "동수(東秀)", with no space before the bracket. Propose the line, and ask for the grandparent's name. The family replies 동수.
   - The proposal should stand, with nothing to undo. NOTES.md says that "a reply that gives the name that was already there" isn't a change, and for "동수 (東秀)" it isn't.
   - The answer became "동수 (東秀)", the history says "The new answers canceled the proposal", and the family is offered an undo. The same happened for the reply 東秀, and for the answers "東秀 (동수)" and "동수（東秀）".
   - Such a reply also wiped the family's earlier "No" from a near line, which offered that question again.
4. **"Hee", the usual spelling of 희, isn't taken to sound like it.** Enter 정희, 영희. The answers are Young-hee, Jung-hee.
   - The line should be near, for its spelling, as it is for Young-hui, Jung-hui. NOTES.md says that a name which only sounds alike is found by the search and can make a line near.
   - No line is near, and searches for Young-hee and Chung-hee find nobody.
5. **A message is refused for a name that the family gave.** Enter 영 (hanja 永), 선구, 기철, 성우, 영달 (hanja 永達). The answers are "영달 (永達)", 성우. Ask with the message "Where was Yeong-dal born?" or "Is 永達 on the gravestone?".
   - Both should be sent, since NOTES.md allows a name that the family gave. They are sent for a line that has no 영.
   - Both were refused, as in "“Yeong-dal” names someone or a branch in a line that the family mustn't see."

### For the owner to decide
I saw each of these. The notes or the claims allow them, but they could hurt someone.
- **Hanja that the register lacks rule out the true line.** With 갑호, 갑철, 갑수 entered without hanja, the answers "갑수 (甲洙)", 갑철, 갑호 fit no line. The first near line says that the parent isn't entered, and entering him is refused as a sibling's name. The second says that the register has another name. Neither says to add the hanja.
- **A corrected name keeps the wrong name's hanja.** A family that gave "만철 (萬哲)" is asked for that name, and replies 만식. The answer becomes "만식 (萬哲)", which doesn't match 만식 (萬植), and the near line offers the same question again.
- **The desk can go on suggesting hanja that the family has given.** Two lines have 만철, as 萬喆 and as 萬哲, and the second has 萬喆 among his other names. After each reply of 萬喆, the desk suggests asking for those hanja again.
- **Some ways of writing an answer fit nothing, with no warning.** "동수 東秀" without brackets doesn't match 동수 (東秀), and as a reply it replaces a 동수 that did. 〇〇, ㅇㅇ and ㅡ are taken for names, though ○○ and - are blanks.
- **The check on messages has the gaps that README.md names.** "충정공의 후손인가요?" was sent for a line in 충정공파, and "Was his name 민?" for a line with 민.
- **A placed inquiry stays under Closed when a second line comes to fit,** though the family may have been placed only because theirs was the one line entered.
- **A placed family can't be given ancestors who are entered later,** short of reopening the inquiry. Updating their copy is refused as "already up to date".
- **A registrar's own placement can be stuck under To review.** If its line stops fitting, it can be neither updated nor reopened while they have the role.
- **A former registrar can send an inquiry** as soon as they're demoted.
- **A yes that is an inquiry's 200th step can't be undone,** and the family can't retype the name either.

## 2027-01-09, a second review, at 9f2fbc5
I looked where the first review didn't, and don't repeat its findings. On the built server I tried entries and branches that aren't in plain Hangul, one family's inquiry after another's, invitations, and a confirmation racing a change and a removal. I tried a mail relay that refuses some addresses or is down across a kill, data saved by three earlier releases, a log that's cut short, a second server on the same folder, and the longest messages with 2,000 fitting lines. In scenes I tried the register's forms, Back with a dialog open, double clicks, a session that ends, and a phone's width. Nothing saved was lost, and the server never panicked or was slow.

Lines are given oldest first, and answers from the parent back. The numbers go on from the first review's.

### Bugs, worst first
6. **A message in Hangul gives away people and branches that are entered in Latin letters.** Enter Byeong-cheol, 동수, 영수, with the branch Chungjeonggong-pa, and Sang-ho, 동수, 영수. The answers are 영수, 동수. Ask with the message "병철이었나요, 상호였나요?", and then with "혹시 충정공파이신가요?".
   - Both should be refused, as "Was it Byeong-cheol?" is. NOTES.md refuses a message that names someone from a fitting line, and says that a branch's Hangul counts. These are exact romanizations, and the app itself matches the answer 병철 to that entry.
   - Both were sent, so the family can read both candidates and the branch. A closing with "병철 or 상호" was sent too.
7. **An other name that's entered with the surname doesn't match without it.** List the surnames 김 and Kim. Enter 우석, 광일, 대근, and give 대근 the other names "김정호, Kim Peter". That field asks for "a legal name", and doesn't say to leave the surname out. The answers are 정호, 광일.
   - The line should fit, as it does for 김정호, 광일. NOTES.md says that a name matches any of an entry's other names, "with or without a surname that the registrars have listed".
   - No line fits or is near, and the desk counts nobody with that name. The same goes for "Peter" and "Peter Kim".
8. **Move can't find some parents, and doesn't say so.** Enter 50 people called 철수 in generation 20, and the line 갑돌, 철수 from generation 25, all without hanja. Open anyone else's entry, press Move, and type 철수.
   - It should be possible to choose 갑돌's son, or at least the list should say that it's cut short, as the register's search does. Moving is the only way to join two lines that are already entered.
   - It lists the other 50 as if they were all, so a registrar could pick a namesake. Adding his parent's name or his generation finds nobody.
   - Someone who is entered as "?", which NOTES.md allows, can't be chosen either. Typing that gives "Nobody has that name."

### For the owner to decide
I saw each of these. The notes or the claims allow them, but they could hurt someone.
- **Adding one family's spellings hides a line with the same names, from every later family too.** Enter 상호, 동수, 영수 and 병철, 동수, 영수. For the answers Young-soo, Dong-soo, both are near. Add the spellings to the first, and the desk says "One line fits", and no longer shows the second. Another family then sent the same answers. Their page at the desk never showed the second line or suggested the great-grandparent, and they were placed in the first with no reason asked for. Of all that's here, this seems the likeliest to place a family wrongly.
- **A branch that's entered with more than its bare name isn't kept out of messages.** "혹시 충정공파이신가요?" was sent for the branches "김해 김씨 충정공파" and "충정공파, 안동지파". README.md leaves "part of a name" to the registrar's care, but this part is the whole of what the family came to learn.
- **A given name that begins like the surname loses that syllable.** With the surname 정 and the answers 정민, 영수, 동수, "Enter the missing descendants" fills in 민, under the words "These are the names that the family gave." The answer 정만 also fits an entry called 만.
- **Half a name is taken for a whole one.** With the lines 철호, 만 and 철호, 만식, the answers "만○", 철호 give "One line fits". It's the line of 만, which is the one that the family's answer rules out.
- **The desk asks again for hanja that the family didn't know.** Enter 만철 (萬喆), 호수, 호길 and 만철 (萬哲), 호수, 호길. The answers are 호길, 호수, and the family doesn't know the great-grandparent's name in hanja. Once they add 만철, the desk suggests that same question, and no longer says that they don't know.
- **A reply that confirms a name doesn't show on its near line.** With 우철, 우식, 우수 and the answers 우수, 태식, 우철, the family is asked for the grandparent's name, and says 태식 again. The near line offers the question as if it had never been asked.

### Not counted
A scene that leaves a family's page open through one `wait(200h)` stops with "The page sent more than 1000 requests with no time passing". Seventeen waits of a day don't, though the simulated server then answers some calls with 503. I took both for the simulator catching up, and couldn't try it on a real clock.
