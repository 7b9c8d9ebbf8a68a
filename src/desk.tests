import server/scenarios { TestClient }
import ./access { fake_registrar }
import ./account { joined, signed_in }
import ./applicant_steps { inquire, own_history, withdraw }
import ./decisions
import ./inquiry { Inquiry }
import ./main { play }
import ./registrar_steps { give_role, reviewed, set_surnames }
import ./samples { with_inquiry }
import ./scenes { enter_family }

with scenarios

test "the desk says how many lines fit, and follows the register and the surname" {
  play(() => {
    (rae, ann) = (signed_in("admin"), joined("ann"))
    for remembered in ["영수", "영수 동일", "한영수 한동일"] { _ = inquire(ann, remembered) }
    expect rae.send(Server.desk.list()).all(it => it.standing is :no_line)

    _ = enter_family(rae)
    expect rae.send(Server.desk.list()).map(it => it.standing)
      == [:several_lines, :one_line, :no_line]
    set_surnames(rae, "한, Han")
    expect rae.send(Server.desk.list())[2].standing is :one_line
  })
}

// Gives Sun, who is now a registrar, and the inquiry that she withdrew.
fn former_applicant() -> (TestClient, Text) {
  sun = joined("sun")
  id = inquire(sun, "영수")
  withdraw(sun, id)
  give_role(signed_in("admin"), "sun", :registrar)
  (sun, id)
}

test "nobody is shown the lines for their own inquiry, even a registrar" {
  play(() => {
    (rae, (sun, suns), ann) = (signed_in("admin"), former_applicant(), joined("ann"))
    anns = inquire(ann, "영수")
    expect reviewed(ann, anns) fails e and e.kind is :forbidden
    expect reviewed(sun, suns) fails e and e.message.contains("This inquiry is your own")
    expect sun.send(Server.desk.list()).map(it => it.id) == [anns]
    expect reviewed(rae, suns).sender == "sun"
  })
}

test "a note is for the other registrars, and never for the applicant, even a registrar" {
  play(() => {
    (rae, (sun, id)) = (signed_in("admin"), former_applicant())
    rae.send(Server.decisions.add_note(id, "It's surely 동일's son."))
    expect reviewed(rae, id).events.map(it => it.is_private) == [false, false, true]
    expect own_history(sun, id).map(it => it.summary)
      == ["Sent the inquiry", "Withdrew the inquiry"]
    expect sun.send(Server.decisions.add_note(id, "Place me.")) fails e and e.kind is :forbidden
  })
}

test "an inquiry that an earlier release closed comes back if any line fits" {
  var db = with_inquiry()
  rae = fake_registrar("rae")
  db.save_inquiry("q", "ann", Inquiry { ..rae.case(db, "q").inquiry, stage: :unproven("Sorry.") })
  expect standing(db, rae, Index(rae.register(db)), rae.case(db, "q")) is :new_line
  for id in db.children_of("sang-ho") { db.register.remove(id) }
  expect standing(db, rae, Index(rae.register(db)), rae.case(db, "q")) is :unproven
}
