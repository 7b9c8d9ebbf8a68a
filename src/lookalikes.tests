// The lines that are listed beside those that fit, since every answer agrees with them too.
import server/scenarios { TestClient }
import ../share/kin { Wanted }
import ./account { joined, signed_in }
import ./applicant_steps { change_names, inquire, own, own_history, withdraw }
import ./main { play }
import ./near_lines { NearScene, near_scene }
import ./registrar_steps {
  add_spellings, ask_for, close, confirm_line, enter, explained, listed, near_to, propose_line,
  reopen, reviewed, set_surnames,
}

with scenarios

// Rae has added Ann's spellings to the line of 상호, which now fits, and not to that of 병철.
pub data Twins { rae: TestClient, ann: TestClient, id: Text, fitting: Text, lookalike: Text }

pub fn twins() -> Twins {
  (rae, ann) = (signed_in("admin"), joined("ann"))
  set_surnames(rae, "김, Kim")
  (fitting, lookalike) = (enter(rae, "상호 동수 영수"), enter(rae, "병철 동수 영수"))
  id = inquire(ann, "Young-soo Dong-soo")
  add_spellings(rae, id)
  Twins { rae, ann, id, fitting, lookalike }
}

test "a proposal takes a reason while another line agrees, for a later family too" {
  play(() => {
    Twins { rae, id, fitting, lookalike, .. } = twins()
    for inquiry_id in [id, inquire(joined("bo"), each("Young-soo Dong-soo", "Young-soo"))] {
      expect reviewed(rae, inquiry_id).standing is :one_line
      expect propose_line(rae, inquiry_id, fitting, reason: " ") fails e
        and e.message.contains("say why")
      expect propose_line(rae, inquiry_id, lookalike, reason: "The years.") fails e
        and e.message == "That line doesn't fit the family's answers."
      propose_line(rae, inquiry_id, fitting, reason: "The years.")
    }
  })
}

test "a proposal with no reason isn't confirmed once another line agrees" {
  play(() => {
    Twins { rae, ann, id, fitting, .. } = twins()
    change_names(ann, id, "Young-soo Dong-soo 상호")
    propose_line(rae, id, fitting)
    _ = enter(rae, "상호 동수 영수")
    expect confirm_line(rae, id) fails e and e.message.contains("choose again and say why")
    propose_line(rae, id, fitting, reason: "The years.")
    confirm_line(rae, id)
  })
}

test "a lookalike is listed with its spellings, and isn't counted until they're added" {
  play(() => {
    Twins { rae, ann, id, fitting, lookalike } = twins()
    (page, events) = (own(ann, id), own_history(ann, id))
    review = reviewed(rae, id)
    expect review.comparison.lines.map(it => it.parent_id) == [fitting] and review.near is none
    expect explained(rae, id) == [(lookalike, :spelling)]
    expect near_to(rae, id)[0].spellings.map(it => it.name) == ["Young-soo", "Dong-soo"]
    expect listed(rae) == [(:to_review, "One line fits")]

    add_spellings(rae, id)
    both = reviewed(rae, id)
    expect both.comparison.line_count == 2 and both.lookalikes?.line_count == 0
    expect both.comparison.suggestion?.wanted == Wanted { back: 3 }
    expect own(ann, id) == page and own_history(ann, id) == events
  })
}

test "one name is enough for a lookalike, and a further name rules it out" {
  play(() => {
    Twins { rae, fitting, lookalike, .. } = twins()
    bo = joined("bo")
    id = inquire(bo, "Young-soo")
    expect reviewed(rae, id).standing is :one_line
      and explained(rae, id) == [(lookalike, :spelling)]
    change_names(bo, id, "Young-soo Dong-soo 상호")
    expect reviewed(rae, id).standing is :one_line and explained(rae, id) == []
    propose_line(rae, id, fitting)
  })
}

test "a message that names someone in a lookalike isn't sent" {
  play(() => {
    Twins { rae, id, .. } = twins()
    telling = "Was it 병철?"
    expect ask_for(rae, id, 3, message: telling) fails e and e.message.contains("mustn't see")
    expect close(rae, id, telling) fails e and e.message.contains("mustn't see")
    close(rae, id, "Who was Dong-soo's father?")
    expect reopen(rae, id, telling) fails e and e.message.contains("mustn't see")
  })
}

test "lookalikes are shown for an unproven inquiry, and don't bring it back" {
  play(() => {
    Twins { rae, ann, id, fitting, .. } = twins()
    ending = each("unproven", "withdrawn", "placed")
    match ending {
      "unproven" => close(rae, id)
      "withdrawn" => withdraw(ann, id)
      else => {
        propose_line(rae, id, fitting, reason: "The years.")
        confirm_line(rae, id)
      }
    }

    _ = enter(rae, "규현 동수 영수")
    expect reviewed(rae, id).lookalikes?.line_count == if ending == "unproven" { 2 } else { none }
    expect listed(rae)[0].0 is :closed
  })
}

test "a line that lacks the family's hanja is a lookalike, and one with other hanja isn't" {
  play(() => {
    NearScene { rae, id, .. } = near_scene("갑수+(甲洙) 갑철")
    (fitting, lookalike) = (enter(rae, "갑호 갑철 갑수/甲洙"), enter(rae, "만호 갑철 갑수"))
    _ = enter(rae, "태호 갑철 갑수/甲秀")
    expect reviewed(rae, id).comparison.lines.map(it => it.parent_id) == [fitting]
    expect explained(rae, id) == [(lookalike, :spelling)]
    expect propose_line(rae, id, fitting) fails e and e.message.contains("say why")
  })
}
