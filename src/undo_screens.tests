// Undoing a change on the family's page.
import test_tabs { css }
import server/scenarios { becomes_true, wait }
import ./applicant_steps { change_hometown, change_names, own, save_form }
import ./inquiry { Answers }
import ./main { play }
import ./registrar_steps { ask_about_doubt, ask_for }
import ./samples { remembering }
import ./scenes { Scene, scene }

with scenarios, test_tabs

const undo_button = "Undo my last change"

test "a family sees what their yes took out, backs out, and then undoes it" {
  play(() => {
    Scene { rae, ann, id } = scene("영수 동수 병철")
    ask_about_doubt(rae, id, :one_too_many(2))
    home = ann.open_tab("/inquiries/{id}")
    expect not home.is_visible(undo_button)
    home.click("Yes")
    changed = own(ann, id)
    home.click(undo_button)
    expect home.texts(css("dialog .remembered span")) == ["영수", "동수", "병철"]
    if each(true, false) { home.click("Cancel") } else { home.press("escape") }
    expect own(ann, id) == changed and home.texts(css(".remembered span")) == ["영수", "병철"]

    home.click(undo_button)
    home.click("Undo the change")
    expect home.texts(css(".remembered span")) == ["영수", "동수", "병철"]
    expect home.is_visible("With the registrars") and not home.is_visible(undo_button)
    expect home.texts(css(".history li:first-child p"))
      == ["Undid the last change", "영수, 동수, 병철"]
  })
}

test "the name, the home town and the story are shown first too, or that there were none" {
  play(() => {
    Scene { ann, id, .. } = scene("영수")
    save_form(ann, id, Answers {
      applicant: "Grace Kim",
      forebears: ["영수"],
      hometown: "안동",
      story: "They farmed.",
    })

    home = ann.open_tab("/inquiries/{id}")
    home.click(undo_button)
    expect home.texts(css("dialog :is(p, blockquote)"))
      == ["Applicant: Grace Han", "No home town.", "Nothing else that you've been told."]

    change_names(ann, id, "영수")
    home.reload()
    home.click(undo_button)
    expect home.texts(css("dialog :is(p, blockquote)"))
      == ["Applicant: Grace Kim", "Home town: 안동", "They farmed."]
    home.click("Undo the change")
    expect home.is_visible("Inquiry for Grace Kim") and home.is_visible("Home town: 안동")
  })
}

test "an undo is refused if a second tab has made a change since the answers were shown" {
  play(() => {
    Scene { ann, id, .. } = scene("영수")
    change_names(ann, id, "영수 동수")
    (first, second) = (ann.open_tab("/inquiries/{id}"), ann.open_tab("/inquiries/{id}/answers"))
    first.click(undo_button)
    second.type("Grandparent", "동식")
    second.click("Save the answers")
    if each(true, false) { wait(1m) }  // by when the page behind the dialog has followed it
    expect first.texts(css("dialog .remembered span")) == ["영수"]
    first.click("Undo the change")
    expect own(ann, id).answers == remembering("영수 동식")
    expect first.has_text(css("body"), "changed since you")

    expect becomes_true(15s, () => first.texts(css(".remembered span")) == ["영수", "동식"])
    first.click(undo_button)
    expect first.texts(css("dialog .remembered span")) == ["영수", "동수"]
    first.click("Undo the change")
    expect own(ann, id).answers == remembering("영수 동수")
  })
}

test "the button goes when a registrar asks a question" {
  play(() => {
    Scene { rae, ann, id } = scene("영수")
    change_names(ann, id, "영수 동수")
    home = ann.open_tab("/inquiries/{id}")
    home.click(undo_button)
    ask_for(rae, id, 3)
    wait(1m)
    home.click("Undo the change")
    expect home.has_text(css("body"), "changed since you") and not home.is_visible(undo_button)
    expect own(ann, id).answers == remembering("영수 동수")
  })
}

test "after an undo, the family can reply to the waiting question or withdraw at the first press" {
  play(() => {
    Scene { rae, ann, id } = scene("영수 동수")
    ask_for(rae, id, 3)
    change_hometown(ann, id)
    home = ann.open_tab("/inquiries/{id}")
    for button in [undo_button, "Undo the change"] { home.click(button) }
    home.type("Their name", "병철")
    home.click("Send the name")
    expect own(ann, id).answers == remembering("영수 동수 병철")

    for button in [undo_button, "Undo the change", "Withdraw", "Withdraw it"] { home.click(button) }
    expect own(ann, id).answers == remembering("영수 동수") and own(ann, id).stage is :withdrawn
  })
}

test "a change is undone once, whatever the network does" {
  play(() => {
    Scene { ann, id, .. } = scene("영수")
    change_names(ann, id, "영수 동수")
    home = ann.open_tab("/inquiries/{id}")
    home.click(undo_button)
    home.set_network(each(:lost_request(1), :lost_reply(1), :repeat(5s)))
    home.click("Undo the change")
    wait(45s)
    expect home.texts(css(".history .summary"))
      == ["Undid the last change", "Changed the answers", "Sent the inquiry"]
    expect home.texts(css(".remembered span")) == ["영수"]
  })
}
