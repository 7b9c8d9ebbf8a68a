// What the desk sends of the near lines. Each scene begins with the line 상호, 병철, 동수, 영수.
import server/scenarios { TestClient }
import ./account { joined, signed_in }
import ./applicant_steps { withdraw }
import ./desk
import ./inquiries
import ./inquiry { Answers }
import ./main { play }
import ./person { GivenName }
import ./registrar_steps {
  add_below, close, confirm_line, enter, explained, near_to, parent_of, propose_line, rename,
  reviewed, set_surnames,
}
import ./samples { remembering }

with scenarios

// Rae is a registrar, and Ann has sent the inquiry `id`.
pub data NearScene { rae: TestClient, ann: TestClient, yeong_su: Text, id: Text }

// A "+" in a name stands for a space.
pub fn near_scene(remembered: Str) -> NearScene {
  (rae, ann) = (signed_in("admin"), joined("ann"))
  set_surnames(rae, "김, Kim")
  yeong_su = enter(rae, "상호 병철 동수 영수", branch: "충정공파")
  typed = remembering(remembered)
  forebears = typed.forebears.map(name => GivenName.of((name else "").replace("+", " ")))
  id = ann.send(Server.inquiries.send(Answers { ..typed, forebears }))
  NearScene { rae, ann, yeong_su, id }
}

fn marks(line: NearLine) -> List<(Int, Text, Mark)> {
  line.rows.map(row => (Int(row.back else 0), Text(row.forebear?.details.name else ""), row.mark))
}

test "a near line isn't counted as fitting, and can't be proposed" {
  play(() => {
    NearScene { rae, yeong_su, id, .. } = near_scene("Kim,+Young-soo Dong-soo Byung-chul")
    expect explained(rae, id) == [(yeong_su, :spelling)]
    review = reviewed(rae, id)
    expect review.basis.line_count == 0 and review.comparison.lines == []
    expect review.standing is :no_line and rae.send(Server.desk.list())[0].standing is :no_line
    expect propose_line(rae, id, yeong_su, reason: "It sounds right.") fails e
      and e.message == "That line doesn't fit the family's answers."
  })
}

test "each row has an answer, the person who stands there, and how they compare" {
  (remembered, rows): (Str, List<(Int, Text, Mark)>) = each(
    (
      "Kim,+Young-soo Dong-soo Byung-chul",
      [
        (1, "영수", :sounds_alike), (2, "동수", :sounds_alike), (3, "병철", :sounds_alike),
        (0, "상호", :older),
      ],
    ),
    (
      "김민호 Young-soo 동수",
      [
        (1, "", :not_entered), (2, "영수", :sounds_alike), (3, "동수", :matches),
        (0, "병철", :older),
      ],
    ),
    (
      "영수 Dong-soo 상호",
      [
        (1, "영수", :matches), (2, "동수", :sounds_alike), (0, "병철", :left_out),
        (3, "상호", :matches),
      ],
    ),
    (
      "영수 _ 춘삼 병철",
      [
        (1, "영수", :matches), (2, "동수", :blank), (3, "", :one_too_many), (4, "병철", :matches),
        (0, "상호", :older),
      ],
    ),
    (
      "영수 동식 병철",
      [(1, "영수", :matches), (2, "동수", :differs), (3, "병철", :matches), (0, "상호", :older)],
    ),
  )
  play(() => {
    NearScene { rae, id, .. } = near_scene(remembered)
    expect near_to(rae, id).map(line => marks(line)) == [rows]
  })
}

test "every near line is on one page, and a page that isn't there gives the nearest" {
  play(() => {
    NearScene { rae, yeong_su, id, .. } = near_scene("민호 영수 동수")
    sons = ["민수", "민준", "민철", "민기", "민우"].map(name => add_below(rae, yeong_su, name))
    pages =
      [each(0, 1), each(2, 9)].map(page => rae.send(Server.desk.review(id, page)).near else never)
    expect pages.map(it => (it.line_count, it.page, it.page_count)) == [(6, 1, 2), (6, 2, 2)]
    expect pages.flat_map(it => it.lines.map(line => copy line.parent_id)) == [yeong_su] + sons
    expect pages[1].lines.map(line => line.number) == [5, 6]
  })
}

test "near lines are shown for an unproven inquiry, but not for a withdrawn or a placed one" {
  play(() => {
    NearScene { rae, ann, yeong_su, id } = near_scene("영수 동수 병철")
    expect reviewed(rae, id).near is none
    ending = each("unproven", "withdrawn", "placed")
    match ending {
      "unproven" => close(rae, id)
      "withdrawn" => withdraw(ann, id)
      else => {
        propose_line(rae, id, yeong_su)
        confirm_line(rae, id)
      }
    }

    rename(rae, parent_of(rae, yeong_su), "동식")
    expect reviewed(rae, id).near?.line_count == if ending == "unproven" { 1 } else { none }
  })
}
