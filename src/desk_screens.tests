// What a registrar sees at the desk. `enter_family`, in scenes.tests, has a drawing of the
// register.
import test_tabs { BrowserTab, css }
import server/scenarios { becomes_true, wait }
import ./account { joined, signed_in }
import ./applicant_steps { cannot_say, change_names, inquire, withdraw }
import ./main { play }
import ./registrar_steps { add_below, ask_for, enter }
import ./scenes { Scene, enter_family, scene }

with scenarios, test_tabs

// Gives the names in one line's column, from the parent back.
fn column(tab: BrowserTab, line: Int) -> List<Text> {
  tab.texts(css(".board td:nth-of-type({line}) b"))
}

test "the desk lists open inquiries apart from closed ones, with the longest wait first" {
  play(() => {
    (rae, ann) = (signed_in("admin"), joined("ann"))
    _ = enter_family(rae)
    ids = ["영수 _ 병철", "영수 동일", "태식", "영수"].map(names => {
      wait(1m)
      inquire(ann, names)
    })

    withdraw(ann, ids[3])
    change_names(ann, ids[1], "영수 동일 병철")

    tab = rae.open_tab("/")
    expect tab.texts(css("[role=tab]")).has("To review 3")
    expect tab.texts(css("tbody .badge")) == ["Several lines fit", "No line fits", "One line fits"]
    expect tab.is_visible("영수, (blank), 병철")
    tab.click("Closed 1")
    expect tab.texts(css("tbody .badge")) == ["Withdrawn"]
  })
}

test "the board has each line that fits, and points to the nearest generation that differs" {
  play(() => {
    (rae, ann) = (signed_in("admin"), joined("ann"))
    _ = enter_family(rae)
    id = inquire(ann, "Yeong-su _ _ 相鎬")
    tab = rae.open_tab("/desk/{id}")
    expect tab.is_visible("3 lines fit. Ask for the grandparent's name.")
    expect tab.texts(css(".outcomes li")) == ["Dong-su leaves 2 lines", "Dong-il leaves 1 line"]
    expect tab.texts(css(".board .heading > div"))
      == ["Line 1 Cheongju", "Line 2 Cheongju", "Line 3 Andong"]
    expect column(tab, 2) == ["Yeong-su", "Dong-il", "Byeong-cheol", "Sang-ho", "Gyu-hyeon"]
    expect column(tab, 3) == ["Yeong-su", "Dong-su", "Byeong-guk", "Sang-ho", "Gyu-hyeon"]
    expect tab.texts(css(".suggested th")) == ["Grandparent Blank Names differ"]
    expect tab.texts(css(".suggested .forebear > small"))
      == ["Gen. 29, born 1921", "Gen. 29, born 1926", "Gen. 29, born 1929"]

    change_names(ann, id, "Yeong-su Dong-su _ 相鎬")
    expect becomes_true(
      15s,
      () => tab.is_visible("2 lines fit. Ask for the great-grandparent's name."),
    )
    expect tab.is_visible("Any of these answers would settle it.")
  })
}

test "a registrar is warned of a line that stops short, and can page through many" {
  play(() => {
    rae = signed_in("admin")
    _ = add_below(rae, enter_family(rae).sang_ho, "영수")
    _ = enter(rae, "영수", generation: 30)
    tab = rae.open_tab("/desk/{inquire(joined("ann"), "영수")}")
    expect tab.has_text(css(".advice"), "The register lacks that name for 1 line,")
    tab.click(css("nav button", text: "2"))
    expect column(tab, 1) == ["Yeong-su"] and tab.is_visible("The register stops here")
    expect tab.texts(css(".board .heading > div")) == ["Line 5 No branch entered"]
  })
}

test "when no line fits, the desk says which name the register lacks" {
  play(() => {
    rae = signed_in("admin")
    _ = enter_family(rae)
    tab = rae.open_tab("/desk/{inquire(joined("ann"), "영수 _ 태식 상호")}")
    expect tab.count(css(".board")) == 0
    expect tab.texts(css(".outcomes li")) == [
      "Parent 영수: 3 people have this name",
      "Great-grandparent 태식: nobody has this name",
      "2× great-grandparent 상호: 1 person has this name",
    ]
    tab.click("영수")
    expect tab.is_visible("3 people found")
  })
}

test "a registrar asks for the suggested names until the family's reply settles it" {
  play(() => {
    Scene { rae, ann, id } = scene("영수")
    _ = enter_family(rae)
    (desk, home) = (rae.open_tab("/desk/{id}"), ann.open_tab("/inquiries/{id}"))
    desk.click("Ask for that name")
    desk.type("A message, if you like", "An aunt may know.")
    expect desk.has_text(css("dialog form"), "Years, hints and odd spellings aren't checked")
    desk.click("Send the question")
    expect becomes_true(15s, () => home.is_visible("Can you find out your grandparent's name?"))
    expect home.is_visible("An aunt may know.") and desk.is_visible("Question sent")
    expect not desk.is_visible("Ask for that name")
    home.click("We don't know")

    expect becomes_true(15s, () => desk.is_visible("Several lines fit"))
    expect desk.is_visible("3 lines fit. Ask for the great-grandparent's name.")
    expect desk.has_text(css(".advice"), "also differ in the grandparent's name, which the family")
    desk.click("Ask for that name")
    desk.click("Send the question")
    expect becomes_true(
      15s,
      () => home.is_visible("Can you find out your great-grandparent's name?"),
    )
    home.type("Their name", "Byeong-guk")
    home.click("Send the name")
    expect becomes_true(15s, () => desk.is_visible("One line fits."))
    expect column(desk, 1) == ["Yeong-su", "Dong-su", "Byeong-guk", "Sang-ho"]
  })
}

test "when only the hanja are left to tell two lines apart, that's what the family is asked for" {
  play(() => {
    Scene { rae, ann, id } = scene("영수 동수 _ 상호")
    _ = enter_family(rae)
    ask_for(rae, id, 3)
    cannot_say(ann, id)

    desk = rae.open_tab("/desk/{id}")
    expect desk.texts(css(".outcomes li")) == ["東洙 leaves 1 line", "東秀 leaves 1 line"]
    desk.click("Ask for that name")
    desk.click("Send the question")
    home = ann.open_tab("/inquiries/{id}")
    expect home.is_visible("Can you find out your grandparent's name in hanja?")
    home.type("Their name", "東秀")
    home.click("Send the name")
    expect becomes_true(15s, () => desk.texts(css(".board .heading > div")) == ["Line 1 Andong"])
  })
}
