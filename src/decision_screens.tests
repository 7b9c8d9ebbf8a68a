// How an inquiry ends, as the registrar and the family each see it.
import test_tabs { css }
import server/scenarios { becomes_true, wait }
import ./applicant_steps { change_names, own }
import ./main { play }
import ./registrar_steps { add_below, close, parent_of, place, propose_line, rename }
import ./scenes { Scene, enter_family, scene }

with scenarios, test_tabs

test "the family sees nothing of a proposal, and their whole line once it's confirmed" {
  play(() => {
    Scene { rae, ann, id } = scene("영수 동수")
    _ = enter_family(rae)
    (desk, home) = (rae.open_tab("/desk/{id}"), ann.open_tab("/inquiries/{id}"))
    at_first = home.screen()
    desk.click("Propose line 2")
    desk.type("Why this line, of the 2 that fit", "He was born in 1957.")
    desk.click("Propose it")
    desk.type("A note for the other registrars", "I rang the aunt.")
    desk.click("Add the note")
    expect desk.is_visible("Proposed: generation 31 of the branch Andong")
    expect desk.is_visible(
      "Child of Yeong-su, child of Dong-su, child of Byeong-guk, child of Sang-ho."
    )
    expect desk.texts(css(".history .summary"))
      == ["Added a note", "Proposed the line of 영수, 동수, 병국", "Sent the inquiry"]
    expect desk.texts(css(".board .heading"))
      == ["Line 1 Cheongju Propose", "Line 2 Andong Proposed"]
    expect desk.texts(css(".history li:has(.badge) .summary")).size == 2
    wait(20s)
    expect home.screen() == at_first

    desk.click("Confirm the placement")
    desk.click("Place them")
    expect becomes_true(15s, () => home.is_visible("in generation 31 of the branch Andong"))
    expect home.texts(css(".certificate li")) == [
      "26 Gyu-hyeon 규현 圭鉉 born 1840",
      "27 Sang-ho 상호 相鎬 born 1868",
      "28 Byeong-guk 병국 炳國 born 1901",
      "29 Dong-su 동수 東秀 born 1929",
      "30 Yeong-su 영수 永洙 born 1957",
      "31 Grace Han",
    ]
    expect home.texts(css(".history .summary")) == ["Confirmed the placement", "Sent the inquiry"]
    expect not home.is_visible("Change the answers") and not home.is_visible("Withdraw")
  })
}

test "a confirmation that's overtaken by new answers is refused, and the registrar is told" {
  play(() => {
    Scene { rae, ann, id } = scene("영수 동일")
    family = enter_family(rae)
    propose_line(rae, id, family.middle)
    desk = rae.open_tab("/desk/{id}")
    desk.click("Confirm the placement")
    desk.set_network(:late_request(3s))
    desk.click("Place them")
    change_names(ann, id, "영수 동수")
    wait(20s)
    expect desk.has_text(css("body"), "have changed since you saw them")
    expect desk.is_visible("The new answers canceled the proposal") and own(ann, id).stage is :open
  })
}

test "a registrar drops a proposal, closes the inquiry as unproven, and then reopens it" {
  play(() => {
    Scene { rae, ann, id } = scene("영수 동일")
    _ = enter_family(rae)
    desk = rae.open_tab("/desk/{id}")
    desk.click("Propose this line")
    desk.click("Propose it")
    desk.click("Drop the proposal")
    desk.click("Close as unproven")
    desk.type("Why it can't be proved", "The years don't agree.")
    desk.click("Close the inquiry")
    expect desk.texts(css("hgroup .badge")) == ["Unproven"]
    home = ann.open_tab("/inquiries/{id}")
    expect home.is_visible("Unproven") and home.has_text(css(".notice"), "The years don't agree.")

    desk.click("Reopen")
    desk.type("Why it's being reopened", "Another volume has turned up.")
    desk.click("Reopen it")
    expect becomes_true(15s, () => home.is_visible("With the registrars"))
    expect desk.is_visible("One line fits.")
  })
}

test "a placement goes back to the desk when its line is corrected" {
  play(() => {
    Scene { rae, ann, id } = scene("영수 _ 병국")
    family = enter_family(rae)
    place(rae, id, family.younger)
    rename(rae, parent_of(rae, family.younger), "동주")
    desk = rae.open_tab("/desk")
    expect desk.texts(css("tbody .badge")) == ["Register has changed"]
    desk.click("Grace Han")
    desk.click("Update the family's copy")
    expect ann.open_tab("/inquiries/{id}").is_visible("Dong-ju") and desk.is_visible("Placed")
  })
}

test "a registrar leaves an inquiry closed for one new line, and reopens it for the next" {
  play(() => {
    Scene { rae, ann, id } = scene("영수 동일")
    family = enter_family(rae)
    close(rae, id)
    home = ann.open_tab("/inquiries/{id}")
    at_first = home.screen()
    _ = add_below(rae, family.sang_ho, "병민 동일 영수", branch: "Gyeongju")
    desk = rae.open_tab("/desk")
    expect desk.texts(css("tbody .badge")) == ["A new line fits"]
    desk.click("Grace Han")
    expect desk.is_visible("1 line has come to fit since this was closed.")
    expect desk.texts(css(".board .heading")) == ["Line 1 Cheongju", "Line 2 Gyeongju New"]
    desk.click("Leave it closed")
    expect desk.texts(css("hgroup .badge")) == ["Unproven"]
      and not desk.is_visible("Leave it closed")
    expect desk.texts(css(".history li:has(.badge) .summary")) == ["Left the inquiry closed"]

    _ = add_below(rae, family.sang_ho, "병호 동일 영수")
    wait(20s)
    expect home.screen() == at_first
    desk.click("Reopen the inquiry")
    desk.type("Why it's being reopened", "We have more books now.")
    desk.click("Reopen it")
    expect becomes_true(15s, () => home.is_visible("With the registrars"))
  })
}
