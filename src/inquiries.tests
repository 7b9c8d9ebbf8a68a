import server/scenarios { anonymous, kill, start }
import ./account { joined }
import ./applicant_steps { change_names, inquire, own, own_history, version }
import ./main { play }
import ./samples { remembering }

with scenarios

test "blanks keep their places, except after the oldest name" {
  play(() => {
    ann = joined("ann")
    id = inquire(ann, "_ 동수 ? 상호 _ -")
    expect own(ann, id).answers.forebears == [none, "동수", none, "상호"]
    expect inquire(ann, each("", "_ _", "? …")) fails e and e.message.contains("at least one name")
  })
}

test "an inquiry is only its applicant's to see, change or withdraw" {
  play(() => {
    (ann, bo) = (joined("ann"), joined("bo"))
    seen = own(ann, inquire(ann, "영수"))
    (id, change) = (seen.version.id, Edit.of(seen.answers, remembering("영철")))
    expect bo.send(Server.inquiries.mine()).is_empty()
    expect own(bo, id) fails e and e.kind is :not_found
    expect own_history(bo, id) fails e and e.kind is :not_found
    expect bo.send(Server.inquiries.change(id, change)) fails e and e.kind is :not_found
    expect bo.send(Server.inquiries.withdraw(Seen.of(seen.version))) fails e
      and e.kind is :not_found
    expect own(anonymous(), id) fails e and e.kind is :signed_out
  })
}

test "a withdrawn inquiry is opened again by new answers, and not by the same ones" {
  play(() => {
    ann = joined("ann")
    id = inquire(ann, "영수")
    ann.send(Server.inquiries.withdraw(version(ann, id)))
    change_names(ann, id, "영수 _")
    expect own(ann, id).stage is :withdrawn
    change_names(ann, id, "영수 _ 상호")
    expect own(ann, id).stage is :open
    expect own_history(ann, id).map(it => (it.summary, it.detail)) == [
      ("Sent the inquiry", "영수"),
      ("Withdrew the inquiry", ""),
      ("Changed the answers", "영수, (blank), 상호"),
    ]
  })
}

test "a screen that's out of date can't overwrite answers or withdraw them" {
  play(() => {
    ann = joined("ann")
    seen = own(ann, inquire(ann, "영수"))
    change_names(ann, seen.version.id, "영수 동수")
    stale = Server.inquiries.change(seen.version.id, Edit.of(seen.answers, remembering("영철")))
    expect ann.send(stale) fails e and e.code == "changed_elsewhere"
    expect ann.send(Server.inquiries.withdraw(Seen.of(seen.version))) fails e
      and e.code == "changed_elsewhere"
  })
}

test "an inquiry is saved once, even if it's sent again after the server is killed" {
  play(() => {
    ann = joined("ann")
    same_call = ann.with_header("idempotency-key", "k1")
    id = inquire(same_call, "영수")
    kill()
    start([])
    expect inquire(same_call, "영수") == id and ann.send(Server.inquiries.mine()).size == 1
  })
}

test "an account can send 20 inquiries" {
  play(() => {
    ann = joined("ann")
    for _ in 0..20 { _ = inquire(ann, "영수") }
    expect inquire(ann, "영수") fails e and e.message.contains("can send 20 inquiries")
  })
}

test "an inquiry can't be changed for ever, but can still be withdrawn" {
  play(() => {
    ann = joined("ann")
    id = inquire(ann, "영수")
    for i in 1..200 { change_names(ann, id, "영수 동수{i}") }
    expect change_names(ann, id, "영수") fails e and e.message.contains("send a new one")
    expect ann.send(Server.inquiries.undo(version(ann, id))) fails e
      and e.message.contains("send a new one")
    ann.send(Server.inquiries.withdraw(version(ann, id)))
    expect change_names(ann, id, "영수") fails e and e.message.contains("send a new one")
    expect own_history(ann, id).size == 201
  })
}
