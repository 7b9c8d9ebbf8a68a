// The register's search.
import test_tabs { css }
import server/scenarios { TestClient }
import ./account { signed_in }
import ./main { play }
import ./registrar_steps { enter, set_other_names, set_surnames }
import ./samples { Entered, Form, Name }
import ./scenes { Scene, enter_family, scene }

fn found_ids(registrar: TestClient, typed: Str) -> List<Text> {
  registrar.send(Server.register.search(typed)).people.map(it => copy it.id)
}

test "a search finds part of a name in any script, and tells namesakes apart" with scenarios {
  play(() => {
    rae = signed_in("admin")
    _ = enter_family(rae)
    found = rae.send(Server.register.search(each("동", "dong", "東")))
    expect found.people.map(it => "{it.hanja} {it.parent else ""}")
      == ["東洙 병철", "東一 병철", "東秀 병국"]
    expect rae.send(Server.register.search("?")).total == 0
  })
}

test "following a name with its hanja from the desk finds that person" with scenarios, test_tabs {
  play(() => {
    Scene { rae, id, .. } = scene("동수+(東秀) 태식")
    _ = enter(rae, "병철 동수/東秀")
    tab = rae.open_tab("/desk/{id}")
    expect tab.has_text(css(".advice"), "1 person has this name")
    tab.click(css(".advice a", text: "동수 (東秀)"))
    expect tab.is_visible("1 person found")
    expect tab.has_text(css(".results"), "child of Byeong-cheol")
  })
}

test "a search for a name with its hanja lists those who match, and then those who agree"
    with scenarios {
  play(() => {
    rae = signed_in("admin")
    set_surnames(rae, "김, Kim, 金")
    (agreeing, matching) = (enter(rae, "규현 동수"), enter(rae, "병철 동수/東秀"))
    _ = enter(rae, "태호 동수/東洙")
    for typed in ["동수 (東秀)", "동수(東秀)", "김동수 (金東秀)"] {
      expect found_ids(rae, typed) == [matching, agreeing]
    }

    expect found_ids(rae, "Dong-soo (東秀)") == [agreeing, matching]
  })
}

test "a name with its hanja finds everyone who has it in each form that they're entered under"
    with scenarios {
  play(() => {
    rae = signed_in("admin")
    people = Name.all.flat_map(name => Form.all.map(form => Entered { name, form }))
    ids = people.map(someone => enter(rae, someone.written()))
    for name in Name.all {
      for typed in [
        "{name.hangul} ({name.hanja})",
        "{name.latin}({name.hanja})",
        "{name.hanja}（{name.hangul}）",
      ] {
        found = found_ids(rae, typed)
        for i, someone in people {
          expect found.has(ids[i])
            == ((not someone.form.has_spoken or someone.name.hangul == name.hangul)
              and (not someone.form.has_hanja or someone.name.hanja == name.hanja))
        }
      }
    }
  })
}

test "the search takes an other name without its surname for a whole name" with scenarios {
  play(() => {
    rae = signed_in("admin")
    set_surnames(rae, "김, Kim")
    (longer, dae_geun) = (enter(rae, "정호석"), enter(rae, "우석 광일 대근"))
    set_other_names(rae, dae_geun, "김정호, Kim Peter, 김훈")
    expect found_ids(rae, "정호") == [dae_geun, longer]
  })
}

test "a search lists whole names, then parts and then sounds, and shows the first 50"
    with scenarios, test_tabs {
  play(() => {
    rae = signed_in("admin")
    set_surnames(rae, "김, Kim, 金")
    for (name, generation) in [("용수", 10), ("영수진", 20), ("영수", 40), ("영수", 30)] {
      _ = enter(rae, name, generation: generation)
    }

    expect rae.send(Server.register.search("Yeong-su")).people.map(it => it.generation)
      == [30, 40, 20, 10]

    for _ in 0..51 { _ = enter(rae, "철수") }
    tab = rae.open_tab("/register?find=철수")
    expect tab.is_visible("51 people found, of whom the first 50 are here")
  })
}
