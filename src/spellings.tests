// Adding a family's spellings to a near line.
import calls { Seen }
import tasks
import server/scenarios { checkpoint, wait }
import ./applicant_steps { change_names, own, own_history, withdraw }
import ./corrections
import ./main { play }
import ./people { invited }
import ./registrar_steps {
  add_spellings, ask_for, close, enter, explained, give_role, listed, other_names_in_line,
  parent_of, reviewed, set_other_names, spellings_seen,
}
import ./scenes { Scene, enter_one_line, scene }

with scenarios

test "adding the spellings makes the line fit, and the family sees nothing of it" {
  play(() => {
    Scene { rae, ann, id } = scene("Kim,+Young-soo Dong-soo Byung-chul")
    yeong_su = enter_one_line(rae)
    (since, page, events) = (checkpoint(), own(ann, id), own_history(ann, id))
    add_spellings(rae, id)
    expect other_names_in_line(rae, yeong_su) == ["Young-soo", "Dong-soo", "Byung-chul", ""]
    expect listed(rae) == [(:to_review, "One line fits")] and reviewed(rae, id).near is none
    wait(1m)
    expect own(ann, id) == page and own_history(ann, id) == events
    expect since.outgoing_calls("MAIL").is_empty()
  })
}

test "only the names that agree but don't match are added, each to the person who stands there" {
  (remembered, added): (Str, List<Text>) = each(
    ("Young-soo 동수", ["청계, Young-soo", "", "", ""]),
    ("Min-hoo 영수 Dong-soo", ["청계", "Dong-soo", "", ""]),
    ("영수 동수 Sang-hoo", ["청계", "", "", "Sang-hoo"]),
    ("영수 Choon-sam 동수 Byung-chul", ["청계", "", "Byung-chul", ""]),
    ("영수 Dong-soo+(東一) Byung-chul", ["청계", "Dong-soo, 東一", "Byung-chul", ""]),
    ("영수 Dong-shik+(東一) Byung-chul", ["청계", "", "Byung-chul", ""]),
  )
  play(() => {
    Scene { rae, id, .. } = scene(remembered)
    yeong_su = enter_one_line(rae)
    set_other_names(rae, yeong_su, "청계")
    add_spellings(rae, id)
    expect other_names_in_line(rae, yeong_su) == added
  })
}

test "a line that has just one form of each name is near, and fits once the other is added" {
  (line, added): (Str, List<Text>) =
    each(("갑호 갑철 갑수", ["甲洙", "甲哲", ""]), ("甲鎬 甲哲 甲洙", ["갑수", "갑철", ""]))
  play(() => {
    Scene { rae, id, .. } = scene("갑수+(甲洙) 갑철+(甲哲)")
    gap_su = enter(rae, line)
    expect listed(rae) == [(:to_review, "No line fits")]
    expect explained(rae, id) == [(gap_su, :spelling)]
    add_spellings(rae, id)
    expect other_names_in_line(rae, gap_su) == added
      and listed(rae) == [(:to_review, "One line fits")]
  })
}

test "a near line brings no unproven inquiry back, until its spellings make it fit" {
  play(() => {
    Scene { rae, ann, id } = scene("Young-soo Dong-soo")
    yeong_su = enter_one_line(rae)
    close(rae, id)
    (since, page, events) = (checkpoint(), own(ann, id), own_history(ann, id))
    expect listed(rae) == [(:closed, "Unproven")] and explained(rae, id) == [(yeong_su, :spelling)]
    second = enter(rae, "규현 동수 영수")
    expect explained(rae, id) == [(yeong_su, :spelling), (second, :spelling)]
    expect listed(rae) == [(:closed, "Unproven")]

    add_spellings(rae, id)
    expect listed(rae) == [(:to_review, "A new line fits")]
      and other_names_in_line(rae, second) == ["", "", ""]
    wait(1m)
    expect own(ann, id) == page and own_history(ann, id) == events
    expect since.outgoing_calls("MAIL").is_empty()
  })
}

test "spellings are refused if the answers or those entries have changed, but not for a question" {
  play(() => {
    Scene { rae, ann, id } = scene("Young-soo Dong-soo")
    yeong_su = enter_one_line(rae)
    adding = Server.corrections.add_spellings(spellings_seen(rae, id))
    change = each("answers", "entry", "withdrawal", "question")
    match change {
      "answers" => change_names(ann, id, "Young-soo Dong-soo 병철")
      "entry" => set_other_names(rae, parent_of(rae, yeong_su), "청계")
      "withdrawal" => withdraw(ann, id)
      else => ask_for(rae, id, 3)
    }

    if change == "question" { return rae.send(adding) }
    expect rae.send(adding) fails e and e.code == "changed_elsewhere"
    expect other_names_in_line(rae, yeong_su)[0] == ""
  })
}

test "if one entry has no room for its spelling, none is saved" {
  play(() => {
    Scene { rae, id, .. } = scene("Young-soo Dong-soo")
    yeong_su = enter_one_line(rae)
    set_other_names(rae, parent_of(rae, yeong_su), "계".repeat(191))
    expect add_spellings(rae, id) fails e and e.message.contains("no room for “Dong-soo”")
    expect other_names_in_line(rae, yeong_su)[0] == ""
    set_other_names(rae, parent_of(rae, yeong_su), "계".repeat(190))
    add_spellings(rae, id)
  })
}

test "nobody adds the spellings for their own inquiry, or any that the family didn't give" {
  play(() => {
    Scene { rae, ann, id } = scene("Young-soo Dong-soo")
    _ = enter_one_line(rae)
    seen = spellings_seen(rae, id)
    expect ann.send(Server.corrections.add_spellings(seen)) fails e and e.kind is :forbidden
    var forged = copy seen.value
    forged.spellings[0].name = "Chul-soo"
    expect rae.send(Server.corrections.add_spellings(Seen.of(forged))) fails e
      and e.code == "changed_elsewhere"

    close(rae, id)
    give_role(rae, "ann", :registrar)
    expect ann.send(Server.corrections.add_spellings(seen)) fails e
      and e.message.contains("your own")
  })
}

test "two registrars who add the same spellings at once add them once" {
  play(() => {
    Scene { rae, id, .. } = scene("민호 Young-soo Dong-soo")
    yeong_su = enter_one_line(rae)
    adding = Server.corrections.add_spellings(spellings_seen(rae, id))
    racing = [rae.new_call(adding), invited("sun", :registrar).0.new_call(adding)]
    replies = simulate(only: [], () => tasks.map_index(2, i => racing[i].send()))
    expect replies.count(it => it.status() == 200) == 1
    expect replies.count(it => it.contains("changed_elsewhere")) == 1
    expect other_names_in_line(rae, yeong_su) == ["Young-soo", "Dong-soo", "", ""]
  })
}
