// Nobody has both a registrar's powers and an open inquiry.
import calls { Edit }
import tasks
import server/scenarios { stored_rows, wait }
import ./account { joined, signed_in }
import ./applicant_steps { change_hometown, inquire, own, own_history, withdraw }
import ./decisions
import ./inquiries
import ./main { play }
import ./people { id_of, invited }
import ./registrar_steps {
  ask_for, basis, close, give_role, parent_of, place, rename, reopen, update_placement,
}
import ./samples { remembering }
import ./scenes { Scene, enter_family, scene }

with scenarios

test "a registrar or an admin can't send an inquiry" {
  play(() => {
    for sender in [invited("sun", :registrar).0, signed_in("admin")] {
      expect inquire(sender, "영수") fails e and e.message.contains("can read the register")
    }

    expect stored_rows("inquiries").is_empty() and stored_rows("history").is_empty()
  })
}

test "an applicant is only given a role once all her inquiries are closed, and can still read them" {
  play(() => {
    Scene { rae, ann, id: first } = scene("영수")
    _ = enter_family(rae)
    withdraw(ann, first)
    second = inquire(ann, "동수")
    ask_for(rae, second, 2)
    for role in [Role.registrar, Role.admin] {
      expect give_role(rae, "ann", role) fails e and e.message.contains("has an open inquiry")
    }

    expect not ann.send(Server.account.is_registrar())
    withdraw(ann, second)
    give_role(rae, "ann", :registrar)
    expect ann.send(Server.account.is_registrar())
    expect ann.send(Server.inquiries.mine()) == [own(ann, second), own(ann, first)]
    expect own_history(ann, second).size == 3
  })
}

test "nothing opens an inquiry again while its applicant is a registrar" {
  play(() => {
    Scene { rae, ann, id } = scene("영수")
    _ = enter_family(rae)
    close(rae, id)
    give_role(rae, "ann", :registrar)
    expect change_hometown(ann, id) fails e and e.message.contains("can read the register")
    expect reopen(rae, id) fails e and e.message.contains("is now a registrar")
    expect own(ann, id).stage == :unproven("Sorry.")

    give_role(rae, "ann", :applicant)
    change_hometown(ann, id)
    expect own(ann, id).stage is :open
  })
}

test "a registrar's placement can be updated by another, but not reopened" {
  play(() => {
    Scene { rae, ann, id } = scene("영수 _ 병국")
    family = enter_family(rae)
    place(rae, id, family.younger)
    give_role(rae, "ann", :registrar)
    rename(rae, parent_of(rae, family.younger), "동주")
    update_placement(rae, id)
    expect reopen(rae, id) fails e and e.message.contains("is now a registrar")
    expect own(ann, id).stage is :placed(told) and told.line[1].name == "동주"
  })
}

test "of a role and a step that opens an inquiry, sent at once, just one is saved" {
  play(() => {
    Scene { rae, ann, id } = scene("영수")
    _ = enter_family(rae)
    close(rae, id)
    giving = rae.new_call(Server.people.set_role(id_of(rae, "ann"), :registrar))
    opening = each(
      ann.new_call(Server.inquiries.send(remembering("동수"))),
      ann.new_call(Server.inquiries.change(id, Edit.of(own(ann, id).answers, remembering("동수")))),
      rae.new_call(Server.decisions.reopen(basis(rae, id), "We'll look again.")),
    )
    replies = simulate(only: [], () => tasks.map_index(2, i => [giving, opening][i].send()))
    expect replies.map(reply => reply.status()).sorted() == [200, 400]
    expect ann.send(Server.account.is_registrar())
      == ann.send(Server.inquiries.mine()).all(it => it.stage.is_closed())
  })
}

test "an inquiry is refused if its sender is made a registrar while it's on its way" {
  play(() => {
    (rae, ann) = (signed_in("admin"), joined("ann"))
    (reply, _) = tasks.all(
      () => ann.with_slow_body(2s).post_call(Server.inquiries.send(remembering("영수"))),
      () => {
        wait(1s)
        give_role(rae, "ann", :registrar)
      },
    )
    expect reply.status() == 400 and reply.contains("can read the register")
  })
}
