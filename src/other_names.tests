// Other names that are entered with the surname. `scene` lists 김 and Kim.
import server/scenarios { TestClient }
import ./main { play }
import ./registrar_steps { ask_for, enter, propose_line, reviewed, set_other_names, set_surnames }
import ./scenes { Scene, scene }

fn enter_dae_geun(registrar: TestClient) -> Text {
  id = enter(registrar, "우석 광일 대근")
  set_other_names(registrar, id, "김정호, Kim Peter, 김훈")
  id
}

test "an other name matches with or without the surname, if that leaves two syllables"
    with scenarios {
  parent = each("정호", "김정호", "Kim+Jeong-ho", "Peter", "Peter+Kim", "김훈", "훈")
  play(() => {
    Scene { rae, id, .. } = scene("{parent} 광일")
    _ = enter_dae_geun(rae)
    standing = reviewed(rae, id).standing
    expect standing == if parent == "훈" { :no_line } else { :one_line }
  })
}

test "a message with an other name is refused, unless the family gave it in either way"
    with scenarios {
  parent = each("대근", "정호", "김정호")
  play(() => {
    Scene { rae, id, .. } = scene("{parent} 광일")
    _ = enter_dae_geun(rae)
    for name in ["Jeong-ho", "Kim Jeong-ho", "정호", "김정호"] {
      message = "Was he also called {name}?"
      if parent == "대근" {
        expect ask_for(rae, id, 3, message: message) fails e and e.message.contains("mustn't see")
      } else {
        ask_for(rae, id, 3, message: message)
      }
    }

    expect ask_for(rae, id, 3, message: "Or Peter?") fails e and e.message.contains("mustn't see")
  })
}

test "dropping the surname cancels a proposal that rested on an other name without it"
    with scenarios {
  play(() => {
    Scene { rae, id, .. } = scene("정호 광일")
    propose_line(rae, id, enter_dae_geun(rae))
    set_surnames(rae, "Kim")
    basis = reviewed(rae, id).basis
    expect basis.line_count == 0 and basis.pending is none
  })
}
