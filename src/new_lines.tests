// An unproven inquiry comes back to the desk when a new line fits it.
import tasks
import server/scenarios { checkpoint, kill, start, wait }
import ./account { joined, signed_in }
import ./applicant_steps { inquire, own, own_history, withdraw }
import ./corrections
import ./decisions
import ./entries
import ./main { play }
import ./people { invited }
import ./registrar_steps {
  basis, close, enter, leave_closed, listed, parent_of, place, position_of, rename, reopen,
  reviewed, set_surnames,
}
import ./samples { line_of }

with scenarios

test "an unproven inquiry is to be reviewed while a new line fits, and its family sees nothing" {
  play(() => {
    (rae, ann) = (signed_in("admin"), joined("ann"))
    id = inquire(ann, "재원 태식")
    close(rae, id)
    (since, page, events) = (checkpoint(), own(ann, id), own_history(ann, id))
    _ = enter(rae, "병철 재원")
    expect listed(rae) == [(:closed, "Unproven")]

    jae_won = enter(rae, "태식 재원")
    expect listed(rae) == [(:to_review, "A new line fits")]
    expect own(ann, id) == page and own_history(ann, id) == events

    rename(rae, parent_of(rae, jae_won), "태준")
    expect listed(rae) == [(:closed, "Unproven")]
    expect own(ann, id) == page and own_history(ann, id) == events
    wait(1m)
    expect since.outgoing_calls("MAIL").is_empty()
  })
}

test "a line is new even if as many fit as before, until the inquiry is left closed" {
  play(() => {
    rae = signed_in("admin")
    (first, _) = (enter(rae, "상호 동수 영수"), enter(rae, "병철 동수 영수"))
    id = inquire(joined("ann"), "영수 동수")
    close(rae, id)
    expect listed(rae) == [(:closed, "Unproven")]
    rae.send(Server.corrections.remove(position_of(rae, first)))
    _ = enter(rae, "규현 동수 영수")
    expect listed(rae) == [(:to_review, "A new line fits")]

    since = checkpoint()
    leave_closed(rae, id)
    kill()
    start([])
    wait(1m)
    expect listed(rae) == [(:closed, "Unproven")] and since.outgoing_calls("MAIL").is_empty()
    expect leave_closed(rae, id) fails e and e.message.contains("No new line")
    expect reviewed(rae, id).events.filter(it => it.is_private).map(it => it.summary)
      == ["Left the inquiry closed"]

    _ = enter(rae, "태식 동수 영수")
    expect listed(rae) == [(:to_review, "A new line fits")] and reviewed(rae, id).new_lines == [3]
  })
}

test "a new surname brings an inquiry back, and the family is only mailed once it's reopened" {
  play(() => {
    rae = signed_in("admin")
    _ = enter(rae, "태식 재원")
    id = inquire(joined("ann"), "김재원 김태식")
    close(rae, id)
    since = checkpoint()
    set_surnames(rae, "김")
    expect listed(rae) == [(:to_review, "A new line fits")]
    wait(1m)
    expect since.outgoing_calls("MAIL").is_empty()

    reopen(rae, id, "We have more books now.")
    expect listed(rae) == [(:to_review, "One line fits")]
    wait(1m)
    expect since.outgoing_calls("MAIL ann@example.com").size == 1
  })
}

test "a placed or a withdrawn inquiry doesn't come back for a new line" {
  play(() => {
    (rae, ann) = (signed_in("admin"), joined("ann"))
    (placed, withdrawn) = (inquire(ann, "재원 태식"), inquire(ann, "재원 태식"))
    place(rae, placed, enter(rae, "태식 재원"))
    withdraw(ann, withdrawn)
    _ = enter(rae, "규현 태식 재원")
    expect listed(rae) == [(:closed, "Placed"), (:closed, "Withdrawn")]
  })
}

test "an inquiry isn't closed or left closed if one line has taken another's place unseen" {
  play(() => {
    rae = signed_in("admin")
    (id, is_closed) = (inquire(joined("ann"), "영수 동수"), each(false, true))
    if is_closed { close(rae, id) }
    first = enter(rae, "상호 동수 영수")
    deciding = if is_closed {
      Server.decisions.leave_closed(basis(rae, id))
    } else {
      Server.decisions.close_unproven(basis(rae, id), "Sorry.")
    }

    _ = enter(rae, "병철 동수 영수")
    expect rae.send(deciding) fails e and e.code == "changed_elsewhere"
    rae.send(Server.corrections.remove(position_of(rae, first)))
    expect rae.send(deciding) fails e and e.code == "changed_elsewhere"
  })
}

test "a line that's entered just as the inquiry is left closed still brings it back" {
  play(() => {
    (rae, (sun, _)) = (signed_in("admin"), invited("sun", :registrar))
    id = inquire(joined("ann"), "영수 동수")
    close(rae, id)
    _ = enter(rae, "상호 동수 영수")
    racing = [
      rae.new_call(Server.decisions.leave_closed(basis(rae, id))),
      sun.new_call(Server.entries.start_line(20, line_of("병철 동수 영수"))),
    ]
    replies = simulate(only: [], () => tasks.map_index(2, i => racing[i].send()))
    expect replies[0].status() == 200 or replies[0].contains("changed_elsewhere")
    unseen: List<Int> = if replies[0].status() == 200 { [2] } else { [1, 2] }
    expect listed(rae) == [(:to_review, "A new line fits")]
      and reviewed(rae, id).new_lines == unseen
  })
}
