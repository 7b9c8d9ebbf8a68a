// The near lines and the lookalikes on the page.
import test_tabs { BrowserTab, css }
import server/scenarios { becomes_true, kill, start }
import ./applicant_steps { change_names, own }
import ./main { play }
import ./registrar_steps { add_below, close, enter, explained, other_names_in_line, profile_of }
import ./samples { forebears_in }
import ./scenes { Scene, enter_one_line, enter_with_lookalike, scene }

with scenarios, test_tabs

// Gives the family's side of each row of one near line, or the register's.
fn answers_in(tab: BrowserTab, number: Int) -> List<Text> {
  tab.texts(css(".near-line:nth-of-type({number}) tbody th"))
}

fn people_in(tab: BrowserTab, number: Int) -> List<Text> {
  tab.texts(css(".near-line:nth-of-type({number}) td :is(b, i)"))
}

test "the near lines are listed in order, each beside the answers and with its explanation" {
  play(() => {
    Scene { rae, id, .. } = scene("민호 영수 동수")
    yeong_su = enter_one_line(rae)
    _ = add_below(rae, yeong_su, "민수")
    for line in ["갑돌 동수 영식 민호", "규현 동수 태식 영수 민호"] { _ = enter(rae, line) }
    tab = rae.open_tab("/desk/{id}")
    expect tab.is_visible("No line in the register fits.") and tab.is_visible("4 lines are near.")
    expect tab.count(css(".board")) == 0 and not tab.screen().contains("Propose")
    expect tab.texts(css(".near-line > .row:first-child")) == [
      "Near line 1: Left out Doesn't fit",
      "Near line 2: Not entered Doesn't fit",
      "Near line 3: Another name Doesn't fit",
      "Near line 4: Another name Doesn't fit",
    ]
    expect tab.texts(css(".why")) == [
      "The family may have left out a generation between 영수 (the grandparent) and 동수 (the great-grandparent).",
      "The parent may not have been entered in the register.",
      "The register has another name for the parent.",
      "The register has another name for the grandparent.",
    ]
    expect tab.texts(css(".why + p"))[..2]
      == ["3 names agree. No branch entered.", "2 names agree. Branch: 충정공파"]
    expect answers_in(tab, 1) == [
      "Parent 민호",
      "Grandparent 영수",
      "Not given Left out",
      "Great-grandparent 동수",
      "Not given",
    ]
    expect people_in(tab, 1) == ["Min-ho", "Yeong-su", "Tae-sik", "Dong-su", "Gyu-hyeon"]
    expect people_in(tab, 2) == ["Nobody", "Yeong-su", "Dong-su", "Byeong-cheol"]
    expect tab.texts(css(".differing th")) == [
      "Not given Left out",
      "Parent 민호 Not entered",
      "Parent 민호 Differs",
      "Grandparent 영수 Differs",
    ]

    _ = add_below(rae, yeong_su, "민준")
    tab.reload()
    tab.click(css("nav button", text: "2"))
    expect tab.texts(css(".near-line h3")) == ["Near line 5: Another name"]
      and people_in(tab, 1) == ["Min-ho", "Yeong-sik", "Dong-su", "Gap-dol"]
  })
}

test "the desk says so when no line is near" {
  play(() => {
    Scene { rae, id, .. } = scene(each("영수 동식", "용수 동수", "Young-soo"))
    _ = enter_one_line(rae)
    tab = rae.open_tab("/desk/{id}")
    expect tab.is_visible("No line is near.") and tab.count(css(".near-line")) == 0
    expect tab.has_text(css(".advice"), "search for those that sound like it")
    expect not tab.has_text(css(".advice"), "near")
    expect tab.texts(css(".advice :is(button, .button)")) == ["Enter a line from the books"]
    expect tab.attribute(css(".advice .primary"), "href") == "/register/new"
  })
}

test "the box at the top says how many lines are near, and its main button brings them into view" {
  (width, height) = each((1280, 720), (390, 844))
  play(() => {
    Scene { rae, id, .. } = scene("Young-soo Dong-soo")
    _ = enter_one_line(rae)
    tab = rae.open_tab("/desk/{id}")
    tab.resize(width, height)
    expect tab.has_text(css(".advice"), "1 line is near.")
      and not tab.has_text(css(".advice"), "sound")
    expect tab.texts(css(".advice .primary")) == ["See the near line"]
    expect tab.attribute("Enter a line from the books", "href") == "/register/new"
    expect not is_in_view(tab, css(".near-line"), height)
    tab.click("See the near line")
    expect becomes_true(5s, () => is_in_view(tab, css(".near-line"), height))
    expect is_in_view(tab, css(".near h2"), height) and tab.is_focused(css(".near h2"))

    for oldest in ["갑돌", "규현", "재원", "태식"] { _ = enter(rae, "{oldest} 동수 영수") }
    tab.reload()
    expect tab.texts(css(".advice p b, .near h2")) == ["5 lines are near.", "5 lines are near."]
    tab.click("See the near lines")
    expect becomes_true(5s, () => is_in_view(tab, css(".near-line:first-child"), height))
  })
}

// All of it is between the bar at the top and the one that a phone has at the bottom.
fn is_in_view(tab: BrowserTab, target: Str, height: Int) -> Bool {
  (box, nav) = (tab.bounding_box(target), tab.bounding_box(css(".shell > header nav")))
  bar = tab.bounding_box(css(".shell > header"))
  bottom = if nav.y > F64(height) / 2.0 { nav.y } else { F64(height) }
  box.y >= max(0.0, bar.y + bar.height) and box.y + box.height <= bottom
}

test "a registrar adds the family's spellings, and then the line fits" {
  play(() => {
    Scene { rae, id, .. } = scene("Kim,+Young-soo Dong-soo Byung-chul")
    yeong_su = enter_one_line(rae)
    tab = rae.open_tab("/desk/{id}")
    expect tab.is_visible("1 line is near.") and tab.is_visible("Near line 1: Spelling")
    expect answers_in(tab, 1) == [
      "Parent Kim, Young-soo Only sounds alike",
      "Grandparent Dong-soo Only sounds alike",
      "Great-grandparent Byung-chul Only sounds alike",
      "Not given",
    ]
    expect tab.has_text(
      css(".step"),
      "“Young-soo” for 영수, “Dong-soo” for 동수, “Byung-chul” for 병철.",
    )
    tab.click("Add the family's spellings")
    expect tab.is_visible("One line fits.") and tab.count(css(".near")) == 0
    expect profile_of(rae, yeong_su).details.other_names == "Young-soo"
  })
}

test "a near line says which form of a name the register lacks" {
  (line, marked, added): (Str, List<Text>, Str) = each(
    (
      "갑호 갑철 갑수",
      [
        "Parent 갑수 (甲洙) Register lacks the hanja",
        "Grandparent Kap-chul (甲哲) Only sounds alike Register lacks the hanja",
      ],
      "“甲洙” for 갑수, “Kap-chul” for 갑철, “甲哲” for 갑철.",
    ),
    (
      "甲鎬 갑철/甲哲 甲洙",
      [
        "Parent 갑수 (甲洙) Register lacks the Hangul",
        "Grandparent Kap-chul (甲哲) Only sounds alike",
      ],
      "“갑수” for 甲洙, “Kap-chul” for 갑철.",
    ),
  )
  play(() => {
    Scene { rae, id, .. } = scene("갑수+(甲洙) Kap-chul+(甲哲)")
    _ = enter(rae, line)
    tab = rae.open_tab("/desk/{id}")
    expect answers_in(tab, 1)[..2] == marked and tab.has_text(css(".step"), added)
    tab.click("Add the family's spellings")
    expect tab.is_visible("One line fits.")
  })
}

test "a father who is too young for the book is entered from the family's answers" {
  play(() => {
    Scene { rae, id, .. } = scene("김민호 Young-soo 동수")
    yeong_su = enter_one_line(rae)
    tab = rae.open_tab("/desk/{id}")
    expect tab.texts(css(".near-line h3")) == ["Near line 1: Not entered"]
    expect answers_in(tab, 1)[..2]
      == ["Parent 김민호 Not entered", "Grandparent Young-soo Only sounds alike"]
    tab.click("Enter the missing descendants")
    expect tab.is_visible("Enter a line below Yeong-su") and tab.count(css(".chain > li")) == 1
    expect tab.value("Name 1") == "민호" and tab.value("Book and page") == ""
    tab.click("Save the line")
    expect profile_of(rae, yeong_su).children.is_empty()

    tab.type("Book and page", "A family relations certificate")
    tab.click("Save the line")
    expect tab.texts(css(".near-line h3")) == ["Near line 1: Spelling"]
    expect people_in(tab, 1)[0] == "Min-ho"
    tab.click("Add the family's spellings")
    expect tab.is_visible("One line fits.")
  })
}

test "the form has the older generation first, and a blank has to be filled in" {
  play(() => {
    Scene { rae, id, .. } = scene("지훈 _ 영수 동수")
    yeong_su = enter_one_line(rae)
    tab = rae.open_tab("/desk/{id}")
    tab.click("Enter the missing descendants")
    expect tab.value("Name 1") == "" and tab.value("Name 2") == "지훈"
    tab.type("Book and page", "A gravestone")
    tab.click("Save the line")
    expect profile_of(rae, yeong_su).children.is_empty()
    tab.type("Name 1", "민호")
    tab.click("Save the line")
    expect tab.is_visible("One line fits.")
  })
}

test "the form has the family's hanja too, without the surname" {
  play(() => {
    Scene { rae, id, .. } = scene("金智勳 Kim,+Min-ho+(金敏浩) 영수 동수")
    _ = enter_one_line(rae)
    tab = rae.open_tab("/desk/{id}")
    tab.click("Enter the missing descendants")
    expect ["Name 1", "Hanja 1", "Name 2", "Hanja 2"].map(it => tab.value(it))
      == ["Min-ho", "敏浩", "智勳", ""]
    tab.click("Cancel")
    expect tab.is_visible("1 line is near.")
  })
}

test "a name of one syllable is entered without its surname, and so are the hanja that it lacks" {
  play(() => {
    Scene { rae, id, .. } = scene("김훈+(金勳) 영수 동수")
    yeong_su = enter(rae, "상호 동수 영수")
    tab = rae.open_tab("/desk/{id}")
    tab.click("Enter the missing descendants")
    expect tab.value("Name 1") == "훈" and tab.value("Hanja 1") == "勳"
    tab.type("Hanja 1", "")
    tab.type("Book and page", "A gravestone")
    tab.click("Save the line")
    hun = profile_of(rae, yeong_su).children[0].id
    expect explained(rae, id) == [(copy hun, :spelling)]
    tab.click("Add the family's spellings")
    expect profile_of(rae, hun).details.other_names == "勳" and tab.is_visible("One line fits.")
  })
}

test "a line with another name gets the spellings of the rest, and is still near" {
  play(() => {
    Scene { rae, id, .. } = scene("갑수+(甲洙) 만철 Kap-ho")
    gap_su = enter(rae, "갑호 갑철 갑수")
    tab = rae.open_tab("/desk/{id}")
    expect explained(rae, id) == [(gap_su, :another_name(2))]
    expect tab.texts(css("th .badge"))
      == ["Register lacks the hanja", "Differs", "Only sounds alike"]
    tab.click("Add the family's spellings")
    expect other_names_in_line(rae, gap_su) == ["甲洙", "", "Kap-ho"]
    expect explained(rae, id) == [(gap_su, :another_name(2))]
    expect tab.texts(css("th .badge")) == ["Differs"]
    expect tab.texts(css(".step button")) == ["Ask for the grandparent's name"]
  })
}

test "a line stays near after the family's no, and the question can then only be asked by hand" {
  play(() => {
    Scene { rae, ann, id } = scene("영수 동수 춘삼 병철")
    _ = enter_one_line(rae)
    (desk, question) =
      (rae.open_tab("/desk/{id}"), "Is 춘삼 (the great-grandparent) one generation too many?")
    expect desk.texts(css(".why"))
      == ["The family may have counted one generation too many, at 춘삼 (the great-grandparent)."]
    desk.click("Ask if it's one too many")
    desk.click("Send the question")
    expect desk.has_text(css(".alert"), question) and desk.count(css(".step")) == 0
    home = ann.open_tab("/inquiries/{id}")
    expect home.is_visible(question)
    reply = each("No", "We don't know")
    home.click(reply)
    expect own(ann, id).answers.forebears == forebears_in("영수 동수 춘삼 병철")

    kill()
    start([])
    desk.reload()
    expect desk.texts(css(".near-line h3")) == ["Near line 1: One too many"]
    expect desk.texts(css(".reply")) == ["The family's reply about this is “{reply}”."]
    expect desk.count(css(".step")) == 0

    desk.click("Ask about a generation")
    expect desk.texts(css("dialog fieldset label")) == [
      "Was there another generation between 영수 (the parent) and 동수 (the grandparent)?",
      "Was there another generation between 동수 (the grandparent) and 춘삼 (the great-grandparent)?",
      "Was there another generation between 춘삼 (the great-grandparent) and 병철 (the 2× great-grandparent)?",
      "Is 동수 (the grandparent) one generation too many?",
      question,
    ]
    desk.click("Send the question")
    expect desk.has_text(css("dialog"), "Choose one of the questions.")
    desk.click(question)
    desk.click("Send the question")
    home.reload()
    home.click("Yes")
    expect own(ann, id).answers.forebears == forebears_in("영수 동수 병철")
    expect becomes_true(15s, () => desk.is_visible("One line fits."))
  })
}

test "a question about a near line is checked for its names, and is offered again for new answers" {
  play(() => {
    Scene { rae, ann, id } = scene("영수 동수 상호")
    _ = enter_one_line(rae)
    desk = rae.open_tab("/desk/{id}")
    desk.click("Ask if there was another generation")
    desk.type("A message, if you like", "Was it 병철?")
    desk.click("Send the question")
    expect desk.has_text(css("dialog"), "“병철?” names someone")
    desk.type("A message, if you like", "Was 상호 really the father of 동수?")
    desk.click("Send the question")
    expect own(ann, id).stage is :asked(question) and question.topic == :doubt(:left_out(3))
    ann.open_tab("/inquiries/{id}").click("No")

    change_names(ann, id, "Yeong-su 동수 상호")
    desk.reload()
    expect desk.is_visible("Ask if there was another generation") and desk.count(css(".reply")) == 0
    close(rae, id)
    desk.reload()
    expect desk.is_visible("1 line is near.") and desk.count(css(".step")) == 0
  })
}

test "a line with another name offers to ask for that name, until the family doesn't know it" {
  play(() => {
    Scene { rae, ann, id } = scene("영수 동식 병철")
    _ = enter_one_line(rae)
    desk = rae.open_tab("/desk/{id}")
    desk.click("Ask for the grandparent's name")
    desk.click("Send the question")
    home = ann.open_tab("/inquiries/{id}")
    expect home.is_visible("Can you find out your grandparent's name?")
    if each(true, false) {
      home.type("Their name", "동수")
      home.click("Send the name")
      expect becomes_true(15s, () => desk.is_visible("One line fits."))
    } else {
      home.click("We don't know")
      desk.reload()
      expect desk.has_text(css(".reply"), "We don't know") and desk.count(css(".step")) == 0
    }
  })
}

test "a lookalike is shown under the line that fits, until its spellings are added too" {
  play(() => {
    Scene { rae, id, .. } = scene("Young-soo Dong-soo")
    _ = enter_with_lookalike(rae, id)
    tab = rae.open_tab("/desk/{id}")
    expect tab.texts(css(".advice :is(h2, b)"))
      == ["One line fits.", "1 other line agrees with every answer."]
    expect tab.texts(css(".near-line > .row:first-child")) == ["Lookalike 1: Spelling Doesn't fit"]
    expect people_in(tab, 1) == ["Yeong-su", "Dong-su", "Byeong-cheol"]
    expect tab.texts(css(".near button")) == ["Add the family's spellings"]
    tab.click("See the lookalike")
    expect tab.is_focused(css(".near h2"))
    tab.click("Add the family's spellings")
    expect tab.is_visible("2 lines fit. Ask for the great-grandparent's name.")
    expect tab.count(css(".near, .lookalike-count")) == 0
  })
}

test "the form asks for a reason, and each box at the top counts the lookalikes" {
  play(() => {
    Scene { rae, ann, id } = scene("Young-soo Dong-soo")
    _ = enter_with_lookalike(rae, id)
    change_names(ann, id, "Young-soo")
    (tab, count) = (rae.open_tab("/desk/{id}"), css(".notice .lookalike-count b"))
    expect tab.texts(css(".why + p")) == ["1 name agrees. No branch entered."]
    tab.click("Propose this line")
    tab.click("Propose it")
    expect tab.count(css(".proposal")) == 0
    tab.type("Why this line, of the 2 that agree with every answer", "The years.")
    tab.click("Propose it")
    expect tab.has_text(css(".proposal"), "1 other line agrees with every answer.")

    close(rae, id)
    _ = enter(rae, "규현 영수")
    tab.reload()
    expect tab.texts(count) == ["2 other lines agree with every answer."]
    _ = enter(rae, "태식 Young-soo")
    tab.reload()
    expect tab.is_visible("1 line has come to fit since this was closed.")
    expect tab.texts(count) == ["2 other lines agree with every answer."]
  })
}

test "the lookalikes have their own pages" {
  play(() => {
    Scene { rae, id, .. } = scene("Young-soo Dong-soo")
    _ = enter_with_lookalike(rae, id)
    for oldest in ["갑돌", "규현", "재원", "태식"] {
      for rest in ["동수 영수", "Dong-soo Young-soo"] { _ = enter(rae, "{oldest} {rest}") }
    }

    tab = rae.open_tab("/desk/{id}")
    expect tab.texts(css(".lookalike-count b")) == ["5 other lines agree with every answer."]
    tab.click(css(".near nav button", text: "2"))
    expect tab.texts(css(".near-line h3")) == ["Lookalike 5: Spelling"]
    expect people_in(tab, 1)[2] == "Tae-sik" and tab.is_visible("Propose line 1")
  })
}
