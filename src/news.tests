import server/scenarios { checkpoint, kill, last_as_reply, start, wait }
import ./decisions
import ./main { play }
import ./registrar_steps {
  ask_for, basis, close, confirm_line, propose_line, rename, reopen, update_placement,
}
import ./scenes { Scene, enter_family, scene }

with scenarios

test "the family is mailed a link for a question and a placement, and nothing for a proposal" {
  play(() => {
    Scene { rae, id, .. } = scene("영수 동일")
    family = enter_family(rae)
    (since, to_ann) = (checkpoint(), "MAIL ann@example.com")
    propose_line(rae, id, family.middle)
    wait(1m)
    expect since.outgoing_calls(to_ann).is_empty()

    ask_for(rae, id, 3)
    wait(1m)
    expect since.outgoing_calls(to_ann).size == 1
    confirm_line(rae, id)
    kill()
    start([])
    wait(1m)
    expect since.outgoing_calls(to_ann).size >= 2  // A mail may be sent again after a crash.
    expect last_as_reply(since.outgoing_calls(to_ann)).body.lines()[2]
      == "https://app.example/inquiries/{id}"
  })
}

test "every decision is mailed in the same words, and the desk's own work isn't mailed" {
  play(() => {
    Scene { rae, id, .. } = scene("_ 동일")
    family = enter_family(rae)
    (since, to_ann) = (checkpoint(), "MAIL ann@example.com")
    ask_for(rae, id, 1, message: "Who was your father?")
    propose_line(rae, id, family.middle)
    rae.send(Server.decisions.drop_proposal(basis(rae, id)))
    rae.send(Server.decisions.add_note(id, "It's surely 영수."))
    propose_line(rae, id, family.middle)
    confirm_line(rae, id)
    rename(rae, family.middle, "영주")
    update_placement(rae, id)
    reopen(rae, id, "We misread the book.")
    close(rae, id, "The years don't agree.")
    wait(1m)

    mails = since.outgoing_calls(to_ann)
    expect mails.size == 5  // for asking, confirming, updating, reopening and closing
    for count in 1..=5 {
      expect last_as_reply(mails[..count]).body.lines() == [
        "A registrar has a question or an answer for you. Sign in to read it:",
        "",
        "https://app.example/inquiries/{id}",
      ]
    }
  })
}
