import server/scenarios { checkpoint, kill, last_as_reply, start, wait }
import ./decisions { Scene, ask_for, scene }
import ./main { play }
import ./placement { confirm_line }
import ./proposals { propose_line }

with scenarios

test "the family is mailed a link for a question and a placement, and nothing for a proposal" {
  play(() => {
    Scene { rae, family, id, .. } = scene("영수 동일")
    (since, to_ann) = (checkpoint(), "MAIL ann@example.com")
    propose_line(rae, id, family.middle)
    wait(1m)
    expect since.outgoing_calls(to_ann).is_empty()

    ask_for(rae, id, 3)
    wait(1m)
    expect since.outgoing_calls(to_ann).size == 1
    confirm_line(rae, id)
    kill()
    start([])
    wait(1m)
    expect since.outgoing_calls(to_ann).size >= 2  // A mail may be sent again after a crash.
    expect last_as_reply(since.outgoing_calls(to_ann)).body.lines()[2]
      == "https://app.example/inquiries/{id}"
  })
}
