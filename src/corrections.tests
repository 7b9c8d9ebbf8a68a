import server/scenarios
import ./account { joined, signed_in }
import ./main { play }
import ./registrar_steps { add_below, parent_of, position_of, profile_of, rename }
import ./scenes { enter_family }

with scenarios

test "someone who is moved takes their descendants along, and all are counted again" {
  play(() => {
    rae = signed_in("admin")
    family = enter_family(rae)
    dong_il = parent_of(rae, family.middle)
    rae.send(Server.corrections.attach(position_of(rae, dong_il), family.younger))
    moved = profile_of(rae, family.middle)
    expect moved.position.generation == 32 and moved.branch == "Andong"

    rae.send(Server.corrections.detach(position_of(rae, dong_il), 5))
    alone = profile_of(rae, family.middle)
    expect alone.position.generation == 6 and alone.ancestors.size == 1 and alone.branch == ""
  })
}

test "a move that makes no sense is refused, and changes nothing" {
  play(() => {
    rae = signed_in("admin")
    family = enter_family(rae)
    sang_ho = position_of(rae, family.sang_ho)
    (moving, refusal) = each(
      (Server.corrections.attach(sang_ho, family.elder), "under their own descendant"),
      (Server.corrections.attach(sang_ho, family.sang_ho), "under themselves"),
      (Server.corrections.attach(sang_ho, "nobody"), "no longer in the register"),
      (Server.corrections.detach(sang_ho, 149), "generation 151"),
      (Server.corrections.remove(sang_ho), "has children"),
      (
        Server.corrections.attach(position_of(rae, family.elder), parent_of(rae, family.middle)),
        "already has a child",
      ),
    )
    expect rae.send(moving) fails e and e.message.contains(refusal)
    expect profile_of(rae, family.elder).ancestors.map(it => it.generation) == [26, 27, 28, 29]
  })
}

test "a correction can't give someone the name of their sibling" {
  play(() => {
    rae = signed_in("admin")
    family = enter_family(rae)
    brother = add_below(rae, parent_of(rae, family.elder), "영주")
    expect rename(rae, brother, "영수") fails e
      and e.message == "동수 already has a child called 영수 in the register."
    rename(rae, family.elder, "Yeong-su")  // Nobody is their own sibling.
  })
}

test "someone isn't moved or removed from a screen that's out of date, or by an applicant" {
  play(() => {
    rae = signed_in("admin")
    family = enter_family(rae)
    seen = position_of(rae, family.elder)
    expect joined("ann").send(Server.corrections.remove(seen)) fails e and e.kind is :forbidden

    child = add_below(rae, family.elder, "은혜")
    expect rae.send(Server.corrections.detach(seen, 3)) fails e and e.code == "changed_elsewhere"
    rae.send(Server.corrections.remove(position_of(rae, child)))
    rae.send(Server.corrections.remove(seen))
    expect rae.send(Server.register.overview()).size == 9  // of the family's ten
  })
}
