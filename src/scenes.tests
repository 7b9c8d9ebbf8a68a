// How a scene is set up. `scene` gives the people and an inquiry, and the rest fill the register.
import server/scenarios { TestClient }
import ./account { joined, signed_in }
import ./applicant_steps { inquire }
import ./registrar_steps { add_below, add_spellings, enter, set_surnames }

// Rae is a registrar, and Ann has sent the inquiry `id`.
pub data Scene { rae: TestClient, ann: TestClient, id: Text }

// `remembered` is what `forebears_in` reads. Nobody is in the register yet.
pub fn scene(remembered: Str, surnames: Str = "김, Kim, 金") -> Scene {
  (rae, ann) = (signed_in("admin"), joined("ann"))
  if not surnames.is_empty() { set_surnames(rae, surnames) }
  Scene { id: inquire(ann, remembered), rae, ann }
}

// Gives the id of Yeong-su, the youngest.
pub fn enter_one_line(registrar: TestClient) -> Text {
  enter(registrar, "상호 병철 동수 영수", branch: "충정공파")
}

// Enters two lines that sound like "Young-soo Dong-soo", which inquiry `id` has to remember, and
// adds those spellings to the first. So the first fits, and the second is a lookalike.
pub fn enter_with_lookalike(registrar: TestClient, id: Str) -> (Text, Text) {
  lines = (enter(registrar, "상호 동수 영수"), enter(registrar, "병철 동수 영수"))
  add_spellings(registrar, id)
  lines
}

// The ids of those whom scenes use most.
pub data Family { sang_ho: Text, elder: Text, middle: Text, younger: Text }

// Sang-ho has three great-grandsons called Yeong-su, whom `Family` has in this order.
//
//     27 Sang-ho
//     28   Byeong-cheol (Cheongju)        Byeong-guk (Andong)
//     29     Dong-su 東洙    Dong-il        Dong-su 東秀
//     30       Yeong-su       Yeong-su       Yeong-su
pub fn enter_family(registrar: TestClient) -> Family {
  sang_ho = enter(registrar, "규현/圭鉉/1840 상호/相鎬/1868", generation: 26)
  byeong_cheol = add_below(registrar, sang_ho, "병철/炳哲/1895", branch: "Cheongju")
  Family {
    elder: add_below(registrar, byeong_cheol, "동수/東洙/1921 영수/永洙/1948"),
    middle: add_below(registrar, byeong_cheol, "동일/東一/1926 영수/永洙/1955"),
    younger: add_below(
      registrar,
      sang_ho,
      "병국/炳國/1901 동수/東秀/1929 영수/永洙/1957",
      branch: "Andong",
    ),
    sang_ho,
  }
}
