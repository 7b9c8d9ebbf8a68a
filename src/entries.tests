import tasks
import server/scenarios
import ./account { joined, signed_in }
import ./main { play }
import ./people { invited }
import ./register
import ./registrar_steps { add_below, enter, profile_of }
import ./samples { line_of }
import ./scenes { enter_family }

with scenarios

test "an applicant can't enter a line, or look at the register" {
  play(() => {
    (ann, family) = (joined("ann"), enter_family(signed_in("admin")))
    expect enter(ann, "상호") fails e and e.kind is :forbidden
    expect add_below(ann, family.elder, "은혜") fails e and e.kind is :forbidden
    expect profile_of(ann, family.elder) fails e and e.kind is :forbidden
    expect ann.send(Server.register.search("영수")) fails e and e.kind is :forbidden
  })
}

test "generations are counted down from a line's first person, and up from it" {
  play(() => {
    rae = signed_in("admin")
    first = enter(rae, "상호")
    last = add_below(rae, first, "동수 영수", branch: "Andong")
    _ = rae.send(Server.entries.add_ancestors(first, line_of("재원 규현", branch: "Main")))
    shown = profile_of(rae, last)
    expect shown.ancestors.map(it => (it.name, it.generation))
      == [("재원", 18), ("규현", 19), ("상호", 20), ("동수", 21)]
    expect shown.position.generation == 22 and shown.branch == "Andong"
    expect profile_of(rae, first).branch == "Main"
    expect rae.send(Server.entries.add_ancestors(first, line_of("태식"))) fails e
      and e.message == "상호 already has a parent in the register."
  })
}

test "a line can't run past the last generation, or before the first" {
  play(() => {
    rae = signed_in("admin")
    entering = Server.entries.start_line(150, line_of("상호 동수"))
    expect rae.send(entering) fails e and e.message.contains("generation 151")
    founder = enter(rae, "상호", generation: 1)
    expect rae.send(Server.entries.add_ancestors(founder, line_of("규현"))) fails e
      and e.message.contains("generation 0")
  })
}

test "two registrars who enter the same child at once make one entry" {
  play(() => {
    simulate(only: [], () => {
      registrars = [signed_in("admin"), invited("sun", :registrar).0]
      parent = enter(registrars[0], "상호")
      entering = Server.entries.add_descendants(parent, line_of("동수/東洙"))
      replies = tasks.map_index(2, i => registrars[i].post_call(entering))
      expect replies.count(reply => reply.contains("already has a child called 동수")) == 1

      _ = add_below(registrars[0], parent, "동수/東秀")
      expect profile_of(registrars[0], parent).children.map(it => it.hanja) == ["東洙", "東秀"]
    })
  })
}

test "a child is taken for a sibling when they have a name in common, and only then" {
  play(() => {
    rae = signed_in("admin")
    parent = enter(rae, "상호")
    for child in ["?", "동일", "東洙", "?", "동호/東浩"] { _ = add_below(rae, parent, child) }
    expect add_below(rae, parent, each("동수/東洙", "東浩", "Dong-il")) fails e
      and e.message.contains("already has a child")
  })
}
