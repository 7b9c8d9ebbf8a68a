// The cards that the desk sends for near lines. Those for lookalikes are in lookalikes.tests.
import server/scenarios
import ./applicant_steps { withdraw }
import ./desk
import ./main { play }
import ./registrar_steps {
  add_below, close, explained, cards_of, parent_of, place, propose_line, rename, reviewed,
}
import ./scenes { Scene, enter_one_line, scene }

with scenarios

fn marks(line: Card) -> List<(Int, Text, Mark)> {
  line.rows.map(row => (Int(row.back else 0), Text(row.forebear?.details.name else ""), row.mark))
}

test "a near line isn't counted as fitting, and can't be proposed" {
  play(() => {
    Scene { rae, id, .. } = scene("Kim,+Young-soo Dong-soo Byung-chul")
    yeong_su = enter_one_line(rae)
    expect explained(rae, id) == [(yeong_su, :spelling)]
    review = reviewed(rae, id)
    expect review.basis.line_count == 0 and review.comparison.lines == []
    expect review.standing is :no_line and rae.send(Server.desk.list())[0].standing is :no_line
    expect propose_line(rae, id, yeong_su, reason: "It sounds right.") fails e
      and e.message == "That line doesn't fit the family's answers."
  })
}

test "each row has an answer, the person who stands there, and how they compare" {
  (remembered, rows): (Str, List<(Int, Text, Mark)>) = each(
    (
      "Kim,+Young-soo Dong-soo Byung-chul",
      [
        (1, "영수", :sounds_alike), (2, "동수", :sounds_alike), (3, "병철", :sounds_alike),
        (0, "상호", :older),
      ],
    ),
    (
      "김민호 Young-soo 동수",
      [
        (1, "", :not_entered), (2, "영수", :sounds_alike), (3, "동수", :matches),
        (0, "병철", :older),
      ],
    ),
    (
      "영수 Dong-soo 상호",
      [
        (1, "영수", :matches), (2, "동수", :sounds_alike), (0, "병철", :left_out),
        (3, "상호", :matches),
      ],
    ),
    (
      "영수 _ 춘삼 병철",
      [
        (1, "영수", :matches), (2, "동수", :blank), (3, "", :one_too_many), (4, "병철", :matches),
        (0, "상호", :older),
      ],
    ),
    (
      "영수 동식 병철",
      [(1, "영수", :matches), (2, "동수", :differs), (3, "병철", :matches), (0, "상호", :older)],
    ),
  )
  play(() => {
    Scene { rae, id, .. } = scene(remembered)
    _ = enter_one_line(rae)
    expect cards_of(rae, id).map(line => marks(line)) == [rows]
  })
}

test "every near line is on one page, and a page that isn't there gives the nearest" {
  play(() => {
    Scene { rae, id, .. } = scene("민호 영수 동수")
    yeong_su = enter_one_line(rae)
    sons = ["민수", "민준", "민철", "민기", "민우"].map(name => add_below(rae, yeong_su, name))
    pages =
      [each(0, 1), each(2, 9)].map(page => rae.send(Server.desk.review(id, page)).near else never)
    expect pages.map(it => (it.line_count, it.page, it.page_count)) == [(6, 1, 2), (6, 2, 2)]
    expect pages.flat_map(it => it.lines.map(line => copy line.parent_id)) == [yeong_su] + sons
    expect pages[1].lines.map(line => line.number) == [5, 6]
  })
}

test "near lines are shown for an unproven inquiry, but not for a withdrawn or a placed one" {
  play(() => {
    Scene { rae, ann, id } = scene("영수 동수 병철")
    yeong_su = enter_one_line(rae)
    expect reviewed(rae, id).near is none
    ending = each("unproven", "withdrawn", "placed")
    match ending {
      "unproven" => close(rae, id)
      "withdrawn" => withdraw(ann, id)
      else => place(rae, id, yeong_su)
    }

    rename(rae, parent_of(rae, yeong_su), "동식")
    expect reviewed(rae, id).near?.line_count == if ending == "unproven" { 1 } else { none }
  })
}
