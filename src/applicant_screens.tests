// What an applicant sees and does on the page.
import test_tabs { css, open_tab }
import server/scenarios { wait }
import ../share/stage { registrars_cant_inquire }
import ./account { join_by_form, joined }
import ./applicant_steps { inquire, withdraw }
import ./inquiries
import ./main { play }
import ./scenes { Scene, enter_family, scene }

with scenarios, test_tabs

test "a newcomer sends names with a blank between them, and reads them back" {
  play(() => {
    tab = open_tab("/")
    join_by_form(tab, "ann")
    tab.click("Start an inquiry")
    expect tab.value("Applicant") == "ann"
    tab.click("Send to the registrars")
    expect tab.has_text(css("form"), "Give at least one name")

    tab.type("Parent", "Yeong-su")
    tab.type("Great-grandparent", "상호")
    tab.type("The family's home town", "Cheongju")
    tab.click("Send to the registrars")
    expect tab.texts(css(".remembered li"))
      == ["Parent Yeong-su", "Grandparent Not known", "Great-grandparent 상호"]
    expect tab.is_visible("With the registrars") and tab.is_visible("Home town: Cheongju")
  })
}

test "an applicant clears one name, adds an earlier one, and then withdraws" {
  play(() => {
    ann = joined("ann")
    _ = inquire(ann, "영수 동수")
    tab = ann.open_tab("/")
    tab.click("Grace Han")
    tab.click("Change the answers")
    tab.type("Grandparent", "")
    tab.click("Add an earlier generation")
    tab.type("Great-grandparent", "상호")
    tab.click("Save the answers")
    expect tab.texts(css(".remembered span")) == ["영수", "Not known", "상호"]

    tab.click("Withdraw")
    tab.click("Withdraw it")
    expect tab.texts(css(".history .summary"))
      == ["Withdrew the inquiry", "Changed the answers", "Sent the inquiry"]
  })
}

test "an inquiry is sent once, whatever the network does" {
  play(() => {
    ann = joined("ann")
    tab = ann.open_tab("/inquiries/new")
    tab.type("Parent", "영수")
    tab.set_network(each(:lost_request(1), :lost_reply(1), :repeat(5s)))
    tab.click("Send to the registrars")
    wait(45s)
    expect ann.send(Server.inquiries.mine()).size == 1 and tab.is_visible("With the registrars")
  })
}

test "an admin is told why a role has to wait, and a registrar why there's no form" {
  play(() => {
    Scene { rae, ann, id } = scene("영수")
    _ = enter_family(rae)
    office = rae.open_tab("/people")
    office.click("Make ann@example.com registrar")
    expect office.has_text(css("body"), "ann has an open inquiry")
    withdraw(ann, id)
    office.click("Make ann@example.com registrar")

    for address in [Text("/inquiries/new"), "/inquiries/{id}/answers"] {
      tab = ann.open_tab(address)
      expect tab.is_visible(registrars_cant_inquire) and tab.count(css("main form")) == 0
    }
  })
}
