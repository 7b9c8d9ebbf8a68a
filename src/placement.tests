import calls { Edit }
import tasks
import server/scenarios { TestClient, kill, start }
import ./applicant_steps { change_names, own, withdraw }
import ./corrections
import ./decisions
import ./entries
import ./inquiries
import ./main { play }
import ./people { invited }
import ./person { Details }
import ./registrar_steps {
  add_below, basis, close, confirm_line, parent_of, place, profile_of, propose_line, rename, reopen,
  reviewed, update_placement,
}
import ./samples { line_of, remembering }
import ./scenes { Scene, enter_family, scene }

with scenarios

fn names_told(applicant: TestClient, id: Str) -> List<Text> {
  :placed(told) = own(applicant, id).stage else return []
  told.line.map(it => copy it.name)
}

test "a confirmed placement gives the family their line, and outlasts a restart" {
  play(() => {
    Scene { rae, ann, id } = scene("영수 _ 병국")
    place(rae, id, enter_family(rae).younger)
    kill()
    start([])
    :placed(told) = own(ann, id).stage else never
    expect told.generation == 31 and told.branch == "Andong"
    expect names_told(ann, id) == ["영수", "동수", "병국", "상호", "규현"]
    expect change_names(ann, id, "영수") fails e and e.message.contains("has been confirmed")
    expect withdraw(ann, id) fails e and e.kind is :invalid
  })
}

test "a placement can't be confirmed once the answers have changed, or by the applicant" {
  play(() => {
    Scene { rae, ann, id } = scene("영수 동일")
    family = enter_family(rae)
    propose_line(rae, id, family.middle)
    confirming = Server.decisions.confirm(basis(rae, id))
    expect ann.send(confirming) fails e and e.kind is :forbidden
    change_names(ann, id, "영수 동일 병철")
    expect rae.send(confirming) fails e and e.code == "changed_elsewhere"
    expect confirm_line(rae, id) fails e and e.message.contains("no proposed placement")
  })
}

test "of a confirmation and a change of answers that are sent at once, just one is saved" {
  play(() => {
    Scene { rae, ann, id } = scene("영수 동일")
    family = enter_family(rae)
    propose_line(rae, id, family.middle)
    confirming = Server.decisions.confirm(basis(rae, id))
    changing = Server.inquiries.change(id, Edit.of(own(ann, id).answers, remembering("영수 동수")))
    first = each(0, 1)
    replies = simulate(only: [], () => {
      tasks.map_index(2, i => if i == first {
        rae.post_call(confirming)
      } else {
        ann.post_call(changing)
      })
    })

    expect replies.count(reply => reply.status() == 200) == 1
    ended = own(ann, id)
    expect ended.stage.is_closed() == (ended.answers.forebears == ["영수", "동일"])
  })
}

test "a confirmation that crosses a correction never gives the family a line that didn't fit" {
  play(() => {
    Scene { rae, ann, id } = scene("영수 동일")
    family = enter_family(rae)
    (sun, _) = invited("sun", :registrar)
    propose_line(rae, id, family.middle)
    confirming = Server.decisions.confirm(basis(rae, id))
    details = profile_of(rae, family.middle).details
    renaming = Server.corrections.correct(family.middle, Edit.of(details, Details {
      ..details,
      name: "영주",
    }))

    first = each(0, 1)
    replies = simulate(only: [], () => {
      tasks.map_index(2, i => if i == first {
        rae.post_call(confirming)
      } else {
        sun.post_call(renaming)
      })
    })

    expect replies[1 - first].status() == 200 and reviewed(rae, id).basis.pending is none
    if replies[first].status() == 200 {
      expect names_told(ann, id)[0] == "영수" and reviewed(rae, id).standing is :outdated
    } else {
      expect replies[first].contains("changed_elsewhere")
      expect own(ann, id).stage is :open and reviewed(rae, id).standing is :no_line
    }
  })
}

test "a line that was the only one isn't confirmed without a reason once another fits" {
  play(() => {
    Scene { rae, id, .. } = scene("영수 동일")
    family = enter_family(rae)
    propose_line(rae, id, family.middle)
    confirming = Server.decisions.confirm(basis(rae, id))
    _ = add_below(rae, family.sang_ho, "병민 동일 영수")
    expect rae.send(confirming) fails e and e.code == "changed_elsewhere"
    expect confirm_line(rae, id) fails e and e.message.contains("Another line fits now")
  })
}

test "a reason that was written before another line fitted doesn't answer for that line" {
  play(() => {
    Scene { rae, ann, id } = scene(each("영수 동수 병국", "영수 동수"))
    family = enter_family(rae)
    propose_line(rae, id, family.younger, reason: "I checked page 112.")
    _ = add_below(rae, family.sang_ho, "병국/秉國 동수 영수")
    expect confirm_line(rae, id) fails e and e.message.contains("Another line fits now")

    propose_line(rae, id, family.younger, reason: "The new line's years are too early.")
    confirm_line(rae, id)
    expect own(ann, id).stage is :placed(_)
  })
}

test "an unproven inquiry loses its proposal, and new answers open it again" {
  play(() => {
    Scene { rae, ann, id } = scene("영수 동일")
    family = enter_family(rae)
    propose_line(rae, id, family.middle)
    expect close(rae, id, " ") fails e and e.kind is :invalid
    close(rae, id, "The years don't agree.")
    expect own(ann, id).stage == :unproven("The years don't agree.")
    expect confirm_line(rae, id) fails e and e.message == "This inquiry is closed."
    change_names(ann, id, "영수 동일 병철")
    expect reviewed(rae, id).standing is :one_line
  })
}

test "a correction to a confirmed line is flagged, and reaches the family when a registrar says" {
  play(() => {
    Scene { rae, ann, id } = scene("영수 _ 병국")
    family = enter_family(rae)
    place(rae, id, family.younger)
    _ = rae.send(Server.entries.add_ancestors(parent_of(rae, family.sang_ho), line_of("재원")))
    rename(rae, family.elder, "영호")
    expect reviewed(rae, id).standing is :placed

    rename(rae, parent_of(rae, family.younger), "동주")
    expect reviewed(rae, id).standing is :outdated and names_told(ann, id)[1] == "동수"
    update_placement(rae, id)
    expect reviewed(rae, id).standing is :placed
    expect names_told(ann, id) == ["영수", "동주", "병국", "상호", "규현", "재원"]
    expect update_placement(rae, id) fails e and e.message.contains("already up to date")
  })
}

test "a confirmed line that no longer fits can only be reopened" {
  play(() => {
    Scene { rae, ann, id } = scene("영수 _ 병국")
    family = enter_family(rae)
    place(rae, id, family.younger)
    rename(rae, family.younger, "영주")
    expect reviewed(rae, id).standing is :outdated and reviewed(rae, id).basis.pending is none
    expect update_placement(rae, id) fails e and e.message.contains("doesn't fit")
    reopen(rae, id, "We misread the book.")
    expect own(ann, id).stage is :open and reviewed(rae, id).standing is :no_line
  })
}
