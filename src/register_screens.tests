// What a registrar sees and does in the register.
import test_tabs { css }
import server/scenarios { wait }
import ./account { joined, signed_in }
import ./main { play }
import ./registrar_steps { enter, parent_of, place }
import ./scenes { Scene, enter_family, scene }

with scenarios, test_tabs

test "a registrar enters a line, and then someone above it and someone below" {
  play(() => {
    tab = signed_in("admin").open_tab("/register")
    expect tab.is_visible("The register is empty")
    tab.click("Enter a new line")
    tab.type("First generation", "27")
    tab.type("Name 1", "상호")
    tab.click("Add their child")
    tab.type("Name 2", "병철")
    tab.type("Hanja 2", "炳哲")
    tab.type("Year of birth 2", "1895")
    tab.type("Book and page", "Vol. 3, p. 9")
    tab.type("Branch that begins with the first person, if any", "Cheongju")
    expect tab.is_visible("Generation 28: Byeong-cheol")
    tab.click("Save the line")
    expect tab.texts(css(".facts div"))
      == ["Generation 28", "Branch Cheongju", "Born 1895", "Book and page Vol. 3, p. 9"]

    tab.click("Enter earlier ancestors")
    tab.type("Name 1", "규현")
    expect tab.is_visible("Generation 26: Gyu-hyeon")
    tab.click("Save the line")
    tab.click("Enter descendants")
    tab.type("Name 1", "병철")
    tab.click("Save the line")
    expect tab.is_visible("상호 already has a child called 병철 in the register.")
    tab.type("Name 1", "병국")
    tab.click("Save the line")
    expect tab.texts(css(".ancestors li")) == ["Gyu-hyeon 규현 Gen. 26", "Sang-ho 상호 Gen. 27"]
    expect tab.is_visible("4 people entered from the family books")
  })
}

test "the tree opens at the person who is shown, and a search lists their namesakes" {
  play(() => {
    rae = signed_in("admin")
    tab = rae.open_tab("/register/{enter_family(rae).younger}")
    wait(1s)
    expect tab.count(css("[role=treeitem]")) == 6  // the five in his line, and his great-uncle
    tab.type("Find a name", "Yeong su")
    expect tab.texts(css(".results .end")) == [
      "Generation 30, born 1948, child of Dong-su",
      "Generation 30, born 1955, child of Dong-il",
      "Generation 30, born 1957, child of Dong-su",
    ]
  })
}

test "a registrar corrects an entry, moves it and removes it" {
  play(() => {
    rae = signed_in("admin")
    tab = rae.open_tab("/register/{enter_family(rae).middle}")
    tab.click("Correct")
    tab.type("Other names", "Young-soo")
    tab.click("Save the entry")
    expect tab.texts(css(".facts div")).has("Also called Young-soo")

    tab.click("Move")
    tab.type("Their parent", "병국")
    tab.click("Byeong-guk 炳國 (Generation 28, born 1901, child of Sang-ho)")
    tab.click("Put under this parent")
    expect tab.texts(css(".facts div"))[..2] == ["Generation 29", "Branch Andong"]

    tab.click("Move")
    tab.type("Or start a line with them, in generation", "12")
    tab.click("Start a line")
    expect tab.texts(css(".facts div"))[..2] == ["Generation 12", "Born 1955"]

    tab.click("Remove")
    tab.click("Remove them")
    expect tab.address() == "/register" and tab.is_visible("9 people entered from the family books")
  })
}

test "someone can be moved under the second of two people who look the same" {
  play(() => {
    rae = signed_in("admin")
    ids = ["동수", "동수", "영수"].map(name => enter(rae, name))
    tab = rae.open_tab("/register/{ids[2]}")
    tab.click("Move")
    tab.type("Their parent", "동수")
    tab.click("Dong-su (Generation 20), no. 2")
    tab.click("Put under this parent")
    expect parent_of(rae, ids[2]) == ids[1]
  })
}

test "the desk asks for the surname until it's set, and full names then match" {
  play(() => {
    rae = scene("한영수 韓東一", surnames: "").rae
    _ = enter_family(rae)
    tab = rae.open_tab("/desk")
    expect tab.is_visible("No line fits")
    tab.click("Set the surname")
    tab.type("Ways of writing the surname", "한, 韓, Han")
    tab.click("Save the surname")
    tab.click("Desk")
    expect tab.is_visible("One line fits") and not tab.is_visible("Set the surname")
  })
}

test "a spelling from abroad is found by its sound, and matches once it's added to the entry" {
  play(() => {
    Scene { rae, id, .. } = scene("Young-soo Dong-il")
    family = enter_family(rae)
    tab = rae.open_tab("/desk/{id}")
    expect tab.is_visible("No line in the register fits.")
    tab.click("Young-soo")
    expect tab.is_visible("3 people found")
    tab.click(css(".results a[href='/register/{family.middle}']"))
    tab.click("Correct")
    tab.type("Other names", "Young-soo")
    tab.click("Save the entry")
    tab.visit("/desk/{id}")
    expect tab.is_visible("One line fits.")
  })
}

test "an entry lists the families that have been placed under it" {
  play(() => {
    Scene { rae, id, .. } = scene("영수 _ 병국")
    family = enter_family(rae)
    place(rae, id, family.younger)
    tab = rae.open_tab("/register/{family.younger}")
    expect tab.texts(css(".placed")) == ["Grace Han Placed by inquiry"]
    tab.visit("/register/{family.elder}")
    expect tab.count(css(".placed")) == 0
  })
}

test "an applicant isn't offered the register, and can't open it" {
  play(() => {
    tab = joined("ann").open_tab("/")
    expect tab.texts(css("header nav a")) == ["My inquiries"]
    tab.visit("/register")
    expect not tab.has_text(css("body"), "The register") and tab.is_visible("Go to the first page")
  })
}
