// A family undoes their last change.
import tasks
import server/scenarios { TestClient, checkpoint, kill, start, wait }
import ../share/kin { Wanted }
import ./account { joined }
import ./applicant_steps {
  cannot_say, change_hometown, change_names, give_name, own, own_history, save_form, say_no,
  say_yes, undo, version, withdraw,
}
import ./decisions
import ./desk
import ./inquiries
import ./inquiry { Answers }
import ./main { play }
import ./registrar_steps {
  ask_about_doubt, ask_for, basis, close, enter, cards_of, place, propose_line, reviewed,
}
import ./samples { forebears_in, remembering }
import ./scenes { Scene, enter_one_line, scene }

with scenarios

fn check_nothing_to_undo(applicant: TestClient, id: Str) {
  (was, events) = (own(applicant, id), own_history(applicant, id))
  expect was.before_change is none
  expect undo(applicant, id) fails e and e.message == "There's no change to undo."
  expect own(applicant, id) == was and own_history(applicant, id) == events
}

test "a yes is undone once, without its question coming back, and with no mail" {
  play(() => {
    Scene { rae, ann, id } = scene("영수 동수 병철")
    _ = enter_one_line(rae)
    ask_about_doubt(rae, id, :one_too_many(2))
    wait(1m)  // for the question's mail
    since = checkpoint()
    say_yes(ann, id)
    expect own(ann, id).answers.forebears == forebears_in("영수 병철")

    undo(ann, id)
    expect own(ann, id).answers.forebears == forebears_in("영수 동수 병철")
    expect own(ann, id).stage is :open and reviewed(rae, id).standing is :one_line
    expect own_history(ann, id)[2..].map(it => (it.summary, it.detail)) == [
      ("Replied “Yes” to “Is 동수 (the grandparent) one generation too many?”", "영수, 병철"),
      ("Undid the last change", "영수, 동수, 병철"),
    ]
    wait(1m)
    expect since.outgoing_calls("MAIL ann@example.com").is_empty()
    check_nothing_to_undo(ann, id)
  })
}

test "every answer comes back, even after a restart, and only from before the latest change" {
  play(() => {
    ann = joined("ann")
    first = Answers { ..remembering("영수 동수"), hometown: "안동" }
    id = ann.send(Server.inquiries.send(first))
    slip = Answers {
      applicant: each("Grace Han", "Grace Kim"),
      forebears: forebears_in("영수 동식"),
      hometown: "경주",
      story: "They farmed.",
    }

    for _ in 0..2 { save_form(ann, id, slip) }
    kill()
    start([])
    wait(48h)
    undo(ann, id)
    expect own(ann, id).answers == first

    for names in ["영수 동수 병철", "영수 동수 태식"] { change_names(ann, id, names) }
    undo(ann, id)
    expect own(ann, id).answers == remembering("영수 동수 병철")
    check_nothing_to_undo(ann, id)
  })
}

test "what the family didn't know comes back" {
  play(() => {
    Scene { rae, ann, id } = scene("영수 동수")
    _ = enter_one_line(rae)
    _ = enter(rae, "규현 병철 동수 영수")
    expect reviewed(rae, id).comparison.suggestion?.wanted == Wanted { back: 4 }
    ask_for(rae, id, 4)
    cannot_say(ann, id)
    check_nothing_to_undo(ann, id)

    change_names(ann, id, "영수 동수 병철 상호")
    expect reviewed(rae, id).standing is :one_line
    undo(ann, id)
    comparison = reviewed(rae, id).comparison
    expect comparison.line_count == 2 and comparison.forgotten == [Wanted { back: 4 }]
    expect comparison.suggestion is none
  })
}

test "undoing a yes moves what they didn't know back, and forgets the blank that it put in" {
  play(() => {
    Scene { rae, ann, id } = scene("영수 동수")
    _ = enter_one_line(rae)
    _ = enter(rae, "규현 태식 동수 영수")
    ask_for(rae, id, 4)
    cannot_say(ann, id)
    ask_about_doubt(rae, id, :left_out(2))
    say_yes(ann, id)
    undo(ann, id)
    comparison = reviewed(rae, id).comparison
    expect comparison.forgotten == [Wanted { back: 4 }]
    expect comparison.suggestion?.wanted == Wanted { back: 3 }
  })
}

test "their no to an earlier question comes back" {
  play(() => {
    Scene { rae, ann, id } = scene("영수 동수 춘삼 병철")
    _ = enter_one_line(rae)
    ask_about_doubt(rae, id, :one_too_many(3))
    say_no(ann, id)
    check_nothing_to_undo(ann, id)

    change_names(ann, id, "영수 동수 태식 병철")
    expect cards_of(rae, id) is [line]
      and line.reply is none
      and line.question == :doubt(:one_too_many(3))
    undo(ann, id)
    expect cards_of(rae, id) is [again] and again.reply == :no and again.question is none
  })
}

test "a question that's still waiting stays, and one that was answered doesn't come back" {
  play(() => {
    Scene { rae, ann, id } = scene("영수 동수")
    _ = enter_one_line(rae)
    ask_for(rae, id, 3)
    asked = own(ann, id)
    change_hometown(ann, id)
    undo(ann, id)
    expect own(ann, id).answers == asked.answers and own(ann, id).stage == asked.stage

    give_name(ann, id, "병철")
    undo(ann, id)
    expect own(ann, id).answers == asked.answers and own(ann, id).stage is :open
  })
}

test "an inquiry that a change opened again stays open" {
  play(() => {
    Scene { rae, ann, id } = scene("영수 동식")
    _ = enter_one_line(rae)
    if each(true, false) { close(rae, id) } else { withdraw(ann, id) }

    check_nothing_to_undo(ann, id)

    change_names(ann, id, "영수 동수")
    undo(ann, id)
    expect own(ann, id).answers == remembering("영수 동식") and own(ann, id).stage is :open
    expect rae.send(Server.desk.list()).map(it => (it.standing.tray, it.standing.label))
      == [(:to_review, "No line fits")]
  })
}

type Later = question | same_name | withdrawal | closing | placement

test "there's nothing to undo after sending, or once another step has followed the change" {
  play(() => {
    Scene { rae, ann, id } = scene("영수")
    yeong_su = enter_one_line(rae)
    check_nothing_to_undo(ann, id)
    change_names(ann, id, "영수 동수")
    match each(Later.all) {
      :question => ask_for(rae, id, 3)
      :same_name => {
        ask_for(rae, id, 2)
        give_name(ann, id, "동수")
      }
      :withdrawal => withdraw(ann, id)
      :closing => close(rae, id)
      :placement => place(rae, id, yeong_su)
    }

    check_nothing_to_undo(ann, id)
  })
}

test "only the family can undo, and only the change that they've seen" {
  play(() => {
    Scene { rae, ann, id } = scene("영수")
    _ = enter_one_line(rae)
    change_names(ann, id, "영수 동수")
    (changed, undoing) = (own(ann, id), Server.inquiries.undo(version(ann, id)))
    for other in [rae, joined("bo")] { expect other.send(undoing) fails e and e.kind is :not_found }
    expect own(ann, id) == changed

    change_names(ann, id, "영수 동수 병철")
    expect ann.send(undoing) fails e and e.code == "changed_elsewhere"
    expect own(ann, id).answers == remembering("영수 동수 병철")
  })
}

test "the desk's own work doesn't take the undo away, and undoing cancels a proposal" {
  play(() => {
    Scene { rae, ann, id } = scene("영수")
    yeong_su = enter_one_line(rae)
    change_names(ann, id, "영수 동수")
    changed = own(ann, id)
    rae.send(Server.decisions.add_note(id, "This looks right."))
    propose_line(rae, id, yeong_su)
    expect own(ann, id) == changed

    undo(ann, id)
    expect own(ann, id).answers == remembering("영수") and reviewed(rae, id).basis.pending is none
  })
}

test "of two undos and a confirmation at the same time, just one goes through" {
  play(() => {
    Scene { rae, ann, id } = scene("영수 동식")
    yeong_su = enter_one_line(rae)
    change_names(ann, id, "영수 동수")
    propose_line(rae, id, yeong_su)
    racing = [
      rae.new_call(Server.decisions.confirm(basis(rae, id))),
      ann.new_call(Server.inquiries.undo(version(ann, id))),
      ann.new_call(Server.inquiries.undo(version(ann, id))),
    ]
    replies = simulate(only: [], () => tasks.map_index(3, i => racing[i].send()))
    expect replies.count(it => it.contains("changed_elsewhere")) == 2
    (ended, is_placed) = (own(ann, id), replies[0].status() == 200)
    expect (ended.stage is :placed(_)) == is_placed
    expect ended.answers == remembering(if is_placed { "영수 동수" } else { "영수 동식" })
  })
}
