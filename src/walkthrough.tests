// The example in README.md, press by press.
import test_tabs { BrowserTab, css, open_tab }
import server/scenarios { becomes_true }
import ./account { join_by_form, sign_in_by_form }
import ./main { play }

with scenarios, test_tabs

fn enter_by_form(desk: BrowserTab, names: [Text]) {
  desk.click("Enter a new line")
  desk.type("First generation", "20")
  for i, name in names {
    if i > 0 { desk.click("Add their child") }
    desk.type("Name {i + 1}", name)
  }

  desk.type("Book and page", "Vol. 1")
  desk.click("Save the line")
}

test "a newcomer goes from an empty server to a confirmed placement" {
  set_time_limit(2m)
  lines = each(
    ["상호 동수 영수", "병철 동수 영수"],
    ["Sang-ho Dong-su Yeong-su", "Byeong-cheol Dong-su Yeong-su"],
  )
  play(() => {
    desk = open_tab("/")
    sign_in_by_form(desk, "admin", "a-password")
    desk.click("Register")
    desk.type("Ways of writing the surname", "김, Kim, 金")
    desk.click("Save the surname")
    for line in lines { enter_by_form(desk, line.words().list().map(it => Text(it))) }

    home = open_tab("/", browser: "private")
    join_by_form(home, "ann")
    home.click("Start an inquiry")
    home.type("Parent", "Kim Yeong-su")
    home.type("Grandparent", "Dong-su")
    home.click("Send to the registrars")

    desk.click("Desk")
    desk.click("ann")
    expect desk.is_visible("2 lines fit. Ask for the great-grandparent's name.")
    desk.click("Ask for that name")
    desk.click("Send the question")
    expect becomes_true(15s, () => home.is_visible("Send the name"))
    home.type("Their name", "Sang-ho")
    home.click("Send the name")

    expect becomes_true(15s, () => desk.is_visible("One line fits."))
    for button in ["Propose this line", "Propose it", "Confirm the placement", "Place them"] {
      desk.click(button)
    }

    expect becomes_true(15s, () => home.has_text(css(".certificate"), "generation 23"))
    expect home.texts(css(".certificate li b")) == ["Sang-ho", "Dong-su", "Yeong-su", "ann"]
  })
}
