// The lines that are listed beside those that fit, since every answer agrees with them too.
import calls { Edit }
import server/scenarios { TestClient }
import ./account { joined, signed_in }
import ./desk { reviewed }
import ./inquiries { change_names, inquire }
import ./main { play }
import ./near_lines { enter }
import ./placement { confirm_line }
import ./proposals { propose_line }
import ./spellings { add_spellings }
import ./corrections

with scenarios

// Rae has added Ann's spellings to the line of 상호, which now fits, and not to that of 병철.
pub data Twins { rae: TestClient, ann: TestClient, id: Text, fitting: Text, lookalike: Text }

pub fn twins() -> Twins {
  (rae, ann) = (signed_in("admin"), joined("ann"))
  _ = rae.send(Server.corrections.set_surnames(Edit.of("", "김, Kim")))
  (fitting, lookalike) = (enter(rae, "상호 동수 영수"), enter(rae, "병철 동수 영수"))
  id = inquire(ann, "Young-soo Dong-soo")
  add_spellings(rae, id)
  Twins { rae, ann, id, fitting, lookalike }
}

test "a proposal takes a reason while another line agrees, for a later family too" {
  play(() => {
    Twins { rae, id, fitting, lookalike, .. } = twins()
    for inquiry_id in [id, inquire(joined("bo"), each("Young-soo Dong-soo", "Young-soo"))] {
      expect reviewed(rae, inquiry_id).standing is :one_line
      expect propose_line(rae, inquiry_id, fitting, reason: " ") fails e
        and e.message.contains("say why")
      expect propose_line(rae, inquiry_id, lookalike, reason: "The years.") fails e
        and e.message == "That line doesn't fit the family's answers."
      propose_line(rae, inquiry_id, fitting, reason: "The years.")
    }
  })
}

test "a proposal with no reason isn't confirmed once another line agrees" {
  play(() => {
    Twins { rae, ann, id, fitting, .. } = twins()
    change_names(ann, id, "Young-soo Dong-soo 상호")
    propose_line(rae, id, fitting)
    _ = enter(rae, "상호 동수 영수")
    expect confirm_line(rae, id) fails e and e.message.contains("choose again and say why")
    propose_line(rae, id, fitting, reason: "The years.")
    confirm_line(rae, id)
  })
}
