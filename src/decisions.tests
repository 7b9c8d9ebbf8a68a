import server/scenarios
import ./applicant_steps {
  cannot_say, change_hometown, change_names, give_name, own, version, withdraw,
}
import ./inquiries
import ./main { play }
import ./registrar_steps { ask_for, basis, reviewed }
import ./scenes { Scene, enter_family, scene }

with scenarios

test "a reply goes in the generation that was asked about, with blanks up to it" {
  play(() => {
    Scene { rae, ann, id } = scene("영수")
    _ = enter_family(rae)
    ask_for(rae, id, 3)
    expect reviewed(rae, id).standing is :asked
    expect give_name(ann, id, "?") fails e and e.kind is :invalid
    give_name(ann, id, " 병국 ")
    expect own(ann, id).answers.forebears == ["영수", none, "병국"]
    expect reviewed(rae, id).standing is :one_line
    expect give_name(ann, id, "병철") fails e
      and e.message == "There's no question waiting for you."
  })
}

test "a name still counts after the family has given its hanja" {
  play(() => {
    Scene { rae, ann, id } = scene("영수 동수")
    _ = enter_family(rae)
    ask_for(rae, id, 2, in_hanja: true)
    give_name(ann, id, "東一")  // Those are Dong-il's hanja.
    expect reviewed(rae, id).standing is :no_line
    expect own(ann, id).answers.forebears == ["영수", "동수 (東一)"]

    ask_for(rae, id, 2, in_hanja: true)
    give_name(ann, id, "東秀")
    expect reviewed(rae, id).standing is :one_line
    expect own(ann, id).answers.forebears == ["영수", "동수 (東秀)"]
  })
}

test "a reply is refused if there's no room for it beside the name" {
  play(() => {
    Scene { rae, ann, id } = scene("수".repeat(56))
    _ = enter_family(rae)
    ask_for(rae, id, 1, in_hanja: true)
    expect give_name(ann, id, "永洙") fails e and e.message.contains("too long")
  })
}

test "when the family doesn't know a name, the desk goes on to the next that would help" {
  play(() => {
    Scene { rae, ann, id } = scene("영수 동수")
    _ = enter_family(rae)
    for wanted in [Wanted { back: 3 }, Wanted { back: 2, in_hanja: true }] {
      expect reviewed(rae, id).comparison.suggestion?.wanted == wanted
      ask_for(rae, id, wanted.back, in_hanja: wanted.in_hanja)
      cannot_say(ann, id)
    }

    expect reviewed(rae, id).comparison.suggestion is none
    change_names(ann, id, "영수")
    expect reviewed(rae, id).comparison.suggestion?.wanted == Wanted { back: 2 }
  })
}

test "a reply to a question that has been replaced is refused" {
  play(() => {
    Scene { rae, ann, id } = scene("영수")
    _ = enter_family(rae)
    ask_for(rae, id, 2)
    seen = version(ann, id)
    ask_for(rae, id, 3)
    expect ann.send(Server.inquiries.reply(seen, "동수")) fails e and e.code == "changed_elsewhere"
  })
}

test "a question stands until the names change" {
  play(() => {
    Scene { rae, ann, id } = scene("영수")
    _ = enter_family(rae)
    ask_for(rae, id, 2)
    change_hometown(ann, id)
    expect own(ann, id).stage is :asked(_)
    change_names(ann, id, "영수 _ 병국")
    expect own(ann, id).stage is :open
  })
}

test "only a registrar asks, and only about an open inquiry that they've seen as it is" {
  play(() => {
    Scene { rae, ann, id } = scene("영수")
    _ = enter_family(rae)
    asking = Server.decisions.ask(basis(rae, id), 2, false, "")
    expect ann.send(asking) fails e and e.kind is :forbidden
    withdraw(ann, id)
    expect rae.send(asking) fails e and e.code == "changed_elsewhere"
    expect ask_for(rae, id, 2) fails e and e.message == "This inquiry is closed."
  })
}
