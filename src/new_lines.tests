// An unproven inquiry comes back to the desk when a new line fits it.
import calls { Edit }
import server/scenarios { TestClient, checkpoint, wait }
import ./account { joined, signed_in }
import ./corrections { parent_of, position_of, rename }
import ./decisions { basis, version }
import ./desk { Tray, reviewed }
import ./entries { line_of }
import ./inquiries { inquire, own }
import ./main { play }
import ./placement { confirm_line }
import ./proposals { propose_line }

with scenarios

fn enter(registrar: TestClient, line: Str) -> Text {
  registrar.send(Server.entries.start_line(20, line_of(line)))
}

pub fn close(registrar: TestClient, id: Str) {
  registrar.send(Server.decisions.close_unproven(basis(registrar, id), "Sorry."))
  wait(1m)  // for its mail
}

fn listed(registrar: TestClient) -> List<(Tray, Text)> {
  registrar.send(Server.desk.list()).map(it => (it.standing.tray, Text(it.standing.label)))
}

test "an unproven inquiry is to be reviewed while a new line fits, and its family sees nothing" {
  play(() => {
    (rae, ann) = (signed_in("admin"), joined("ann"))
    id = inquire(ann, "재원 태식")
    close(rae, id)
    (since, page, events) = (checkpoint(), own(ann, id), ann.send(Server.inquiries.events(id)))
    _ = enter(rae, "병철 재원")
    expect listed(rae) == [(:closed, "Unproven")]

    jae_won = enter(rae, "태식 재원")
    expect listed(rae) == [(:to_review, "A new line fits")]
    expect own(ann, id) == page and ann.send(Server.inquiries.events(id)) == events

    rename(rae, parent_of(rae, jae_won), "태준")
    expect listed(rae) == [(:closed, "Unproven")]
    expect own(ann, id) == page and ann.send(Server.inquiries.events(id)) == events
    wait(1m)
    expect since.outgoing_calls("MAIL").is_empty()
  })
}

test "a line is new even if as many fit as before" {
  play(() => {
    rae = signed_in("admin")
    (first, _) = (enter(rae, "상호 동수 영수"), enter(rae, "병철 동수 영수"))
    id = inquire(joined("ann"), "영수 동수")
    close(rae, id)
    expect listed(rae) == [(:closed, "Unproven")]
    rae.send(Server.corrections.remove(position_of(rae, first)))
    _ = enter(rae, "규현 동수 영수")
    expect listed(rae) == [(:to_review, "A new line fits")]
  })
}

test "a new surname brings an inquiry back, and the family is only mailed once it's reopened" {
  play(() => {
    rae = signed_in("admin")
    _ = enter(rae, "태식 재원")
    id = inquire(joined("ann"), "김재원 김태식")
    close(rae, id)
    since = checkpoint()
    _ = rae.send(Server.corrections.set_surnames(Edit.of("", "김")))
    expect listed(rae) == [(:to_review, "A new line fits")]
    wait(1m)
    expect since.outgoing_calls("MAIL").is_empty()

    rae.send(Server.decisions.reopen(basis(rae, id), "We have more books now."))
    expect listed(rae) == [(:to_review, "One line fits")]
    wait(1m)
    expect since.outgoing_calls("MAIL ann@example.com").size == 1
  })
}

test "a placed or a withdrawn inquiry doesn't come back for a new line" {
  play(() => {
    (rae, ann) = (signed_in("admin"), joined("ann"))
    (placed, withdrawn) = (inquire(ann, "재원 태식"), inquire(ann, "재원 태식"))
    propose_line(rae, placed, enter(rae, "태식 재원"))
    confirm_line(rae, placed)
    ann.send(Server.inquiries.withdraw(version(ann, withdrawn)))
    _ = enter(rae, "규현 태식 재원")
    expect listed(rae) == [(:closed, "Placed"), (:closed, "Withdrawn")]
  })
}
