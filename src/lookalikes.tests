// The lines that are listed beside those that fit, since every answer agrees with them too.
import server/scenarios
import ../share/kin { Wanted }
import ./account { joined }
import ./applicant_steps { change_names, inquire, own, own_history, withdraw }
import ./desk
import ./main { play }
import ./registrar_steps {
  add_spellings, ask_for, close, confirm_line, enter, explained, listed, cards_of, propose_line,
  reopen, reviewed,
}
import ./scenes { Scene, enter_with_lookalike, scene }

with scenarios

test "a proposal takes a reason while another line agrees, for a later family too" {
  play(() => {
    Scene { rae, id, .. } = scene("Young-soo Dong-soo")
    (fitting, lookalike) = enter_with_lookalike(rae, id)
    for inquiry_id in [id, inquire(joined("bo"), each("Young-soo Dong-soo", "Young-soo"))] {
      expect reviewed(rae, inquiry_id).standing is :one_line
      expect propose_line(rae, inquiry_id, fitting, reason: " ") fails e
        and e.message.contains("say why")
      expect propose_line(rae, inquiry_id, lookalike, reason: "The years.") fails e
        and e.message == "That line doesn't fit the family's answers."
      propose_line(rae, inquiry_id, fitting, reason: "The years.")
    }
  })
}

test "a proposal with no reason isn't confirmed once another line agrees" {
  play(() => {
    Scene { rae, ann, id } = scene("Young-soo Dong-soo")
    (fitting, _) = enter_with_lookalike(rae, id)
    change_names(ann, id, "Young-soo Dong-soo 상호")
    propose_line(rae, id, fitting)
    _ = enter(rae, "상호 동수 영수")
    expect confirm_line(rae, id) fails e and e.message.contains("choose again and say why")
    propose_line(rae, id, fitting, reason: "The years.")
    confirm_line(rae, id)
  })
}

test "a lookalike is listed with its spellings, and isn't counted until they're added" {
  play(() => {
    Scene { rae, ann, id } = scene("Young-soo Dong-soo")
    (fitting, lookalike) = enter_with_lookalike(rae, id)
    (page, events) = (own(ann, id), own_history(ann, id))
    review = reviewed(rae, id)
    expect review.comparison.lines.map(it => it.parent_id) == [fitting] and review.near is none
    expect explained(rae, id) == [(lookalike, :spelling)]
    expect cards_of(rae, id)[0].spellings.map(it => it.name) == ["Young-soo", "Dong-soo"]
    expect listed(rae) == [(:to_review, "One line fits")]

    add_spellings(rae, id)
    both = reviewed(rae, id)
    expect both.comparison.line_count == 2 and both.lookalikes?.line_count == 0
    expect both.comparison.suggestion?.wanted == Wanted { back: 3 }
    expect own(ann, id) == page and own_history(ann, id) == events
  })
}

test "one name is enough for a lookalike, and a further name rules it out" {
  play(() => {
    Scene { rae, id, .. } = scene("Young-soo Dong-soo")
    (fitting, lookalike) = enter_with_lookalike(rae, id)
    bo = joined("bo")
    later = inquire(bo, "Young-soo")
    expect reviewed(rae, later).standing is :one_line
      and explained(rae, later) == [(lookalike, :spelling)]
    change_names(bo, later, "Young-soo Dong-soo 상호")
    expect reviewed(rae, later).standing is :one_line and explained(rae, later) == []
    propose_line(rae, later, fitting)
  })
}

test "a message that names someone in a lookalike isn't sent" {
  play(() => {
    Scene { rae, id, .. } = scene("Young-soo Dong-soo")
    _ = enter_with_lookalike(rae, id)
    telling = "Was it 병철?"
    expect ask_for(rae, id, 3, message: telling) fails e and e.message.contains("mustn't see")
    expect close(rae, id, telling) fails e and e.message.contains("mustn't see")
    close(rae, id, "Who was Dong-soo's father?")
    expect reopen(rae, id, telling) fails e and e.message.contains("mustn't see")
  })
}

test "lookalikes are shown for an unproven inquiry, and don't bring it back" {
  play(() => {
    Scene { rae, ann, id } = scene("Young-soo Dong-soo")
    (fitting, _) = enter_with_lookalike(rae, id)
    ending = each("unproven", "withdrawn", "placed")
    match ending {
      "unproven" => close(rae, id)
      "withdrawn" => withdraw(ann, id)
      else => {
        propose_line(rae, id, fitting, reason: "The years.")
        confirm_line(rae, id)
      }
    }

    _ = enter(rae, "규현 동수 영수")
    expect reviewed(rae, id).lookalikes?.line_count == if ending == "unproven" { 2 } else { none }
    expect listed(rae)[0].0 is :closed
  })
}

test "a line that lacks the family's hanja is a lookalike, and one with other hanja isn't" {
  play(() => {
    Scene { rae, id, .. } = scene("갑수+(甲洙) 갑철")
    (fitting, lookalike) = (enter(rae, "갑호 갑철 갑수/甲洙"), enter(rae, "만호 갑철 갑수"))
    _ = enter(rae, "태호 갑철 갑수/甲秀")
    expect reviewed(rae, id).comparison.lines.map(it => it.parent_id) == [fitting]
    expect explained(rae, id) == [(lookalike, :spelling)]
    expect propose_line(rae, id, fitting) fails e and e.message.contains("say why")
  })
}

test "a lookalike's branch is kept secret, and once it fits the proposal has to be made again" {
  play(() => {
    Scene { rae, ann, id } = scene("Young-soo Dong-soo")
    fitting = enter(rae, "상호 동수 영수")
    _ = enter(rae, "병철 동수 영수", branch: "문간공파")
    add_spellings(rae, id)
    expect ask_for(rae, id, 3, message: "문간공파이신가요?") fails e
      and e.message.contains("mustn't see")

    propose_line(rae, id, fitting, reason: "The years.")
    add_spellings(rae, id)
    both = reviewed(rae, id)
    expect both.comparison.line_count == 2 and both.standing is :proposed
    expect confirm_line(rae, id) fails e and e.message.starts_with("Another line fits now too.")

    propose_line(rae, id, fitting, reason: "The other line's years are too early.")
    confirm_line(rae, id)
    expect own(ann, id).stage is :placed(told) and told.parent_id == fitting
  })
}

test "the lines and the lookalikes each give the nearest page to one that isn't there" {
  (page, lookalike_page, lines, lookalikes): (Int, Int, List<Int>, List<Int>) =
    each((9, 0, [5], [1, 2, 3, 4]), (0, 9, [1, 2, 3, 4], [5]))
  play(() => {
    Scene { rae, id, .. } = scene("Young-soo")
    fathers = ["상호", "병철", "규현", "재원", "태식"]
    sons = fathers.map(it => (enter(rae, "{it} Young-soo"), enter(rae, "{it} 영수")))
    review = rae.send(Server.desk.review(id, page, lookalike_page))
    expect review.comparison.lines.map(it => (it.number, copy it.parent_id))
      == lines.map(number => (number, copy sons[number - 1].0))
    expect review.lookalikes?.lines.map(it => (it.number, copy it.parent_id))
      == lookalikes.map(number => (number, copy sons[number - 1].1))
  })
}
