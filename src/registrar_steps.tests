// What a registrar reads and does in a scene. Each step acts on things as they are just then.
import calls { Edit, Seen }
import server/scenarios { TestClient, wait }
import ../share/kin { Back, Doubt }
import ./cards { Card, SpellingBasis }
import ./corrections
import ./decisions
import ./desk { Basis, Review, Tray }
import ./entries
import ./misfits { Explanation }
import ./people { id_of }
import ./person { Details }
import ./register { Position, Profile }
import ./roles { Role }
import ./samples { line_of }

// ## Reading the register

pub fn profile_of(registrar: TestClient, id: Str) -> Profile {
  registrar.send(Server.register.profile(id))
}

pub fn position_of(registrar: TestClient, id: Str) -> Seen<Position> {
  Seen.of(profile_of(registrar, id).position)
}

pub fn parent_of(registrar: TestClient, id: Str) -> Text {
  profile_of(registrar, id).position.parent_id else panic("they have no parent")
}

// Lists those of this person and then of each ancestor.
pub fn other_names_in_line(registrar: TestClient, id: Str) -> List<Text> {
  profile = profile_of(registrar, id)
  older = profile.position.parent_id.map(parent => other_names_in_line(registrar, parent)) else []
  [Text(profile.details.other_names)] + older
}

// ## Changing the register

pub fn set_surnames(registrar: TestClient, surnames: Str) {
  was = registrar.send(Server.register.overview()).surnames
  _ = registrar.send(Server.corrections.set_surnames(Edit.of(was, surnames)))
}

// Like `add_below`, this takes what `line_of` reads, and gives the id of the youngest.
pub fn enter(registrar: TestClient, written: Str, branch: Str = "", generation: Int = 20) -> Text {
  registrar.send(Server.entries.start_line(generation, line_of(written, branch)))
}

pub fn add_below(registrar: TestClient, parent_id: Str, written: Str, branch: Str = "") -> Text {
  registrar.send(Server.entries.add_descendants(parent_id, line_of(written, branch)))
}

pub fn rename(registrar: TestClient, id: Str, name: Str) {
  details = profile_of(registrar, id).details
  _ = registrar.send(Server.corrections.correct(id, Edit.of(details, Details { ..details, name })))
}

pub fn set_other_names(registrar: TestClient, id: Str, names: Str) {
  was = profile_of(registrar, id).details
  _ = registrar.send(Server.corrections.correct(id, Edit.of(was, Details {
    ..was,
    other_names: names,
  })))
}

// This is for the first near line or lookalike.
pub fn spellings_seen(registrar: TestClient, id: Str) -> Seen<SpellingBasis> {
  line = cards_of(registrar, id)[0]
  Seen.of(SpellingBasis {
    inquiry_id: id,
    answers: reviewed(registrar, id).answers,
    parent_id: line.parent_id,
    spellings: line.spellings,
  })
}

pub fn add_spellings(registrar: TestClient, id: Str) {
  registrar.send(Server.corrections.add_spellings(spellings_seen(registrar, id)))
}

// ## Reading the desk

pub fn listed(registrar: TestClient) -> List<(Tray, Text)> {
  registrar.send(Server.desk.list()).map(it => (it.standing.tray, Text(it.standing.label)))
}

pub fn reviewed(registrar: TestClient, id: Str) -> Review { registrar.send(Server.desk.review(id)) }

pub fn basis(registrar: TestClient, id: Str) -> Seen<Basis> {
  Seen.of(reviewed(registrar, id).basis)
}

// Gives the first page of misfits, whether they're near lines or lookalikes.
pub fn cards_of(registrar: TestClient, id: Str) -> List<Card> {
  review = reviewed(registrar, id)
  (review.near else review.lookalikes)?.lines else []
}

pub fn explained(registrar: TestClient, id: Str) -> List<(Text, Explanation)> {
  cards_of(registrar, id).map(line => (copy line.parent_id, line.why))
}

// ## Deciding

pub fn ask_for(
  registrar: TestClient,
  id: Str,
  back: Back,
  in_hanja: Bool = false,
  message: Str = "",
) {
  registrar.send(Server.decisions.ask(basis(registrar, id), back, in_hanja, message))
}

pub fn ask_about_doubt(registrar: TestClient, id: Str, doubt: Doubt, message: Str = "") {
  registrar.send(Server.decisions.ask_about(basis(registrar, id), doubt, message))
}

pub fn propose_line(registrar: TestClient, id: Str, parent_id: Str, reason: Str = "") {
  registrar.send(Server.decisions.propose(basis(registrar, id), parent_id, reason))
}

pub fn confirm_line(registrar: TestClient, id: Str) {
  registrar.send(Server.decisions.confirm(basis(registrar, id)))
}

pub fn place(registrar: TestClient, id: Str, parent_id: Str) {
  propose_line(registrar, id, parent_id)
  confirm_line(registrar, id)
}

pub fn update_placement(registrar: TestClient, id: Str) {
  registrar.send(Server.decisions.update_placement(basis(registrar, id)))
}

pub fn close(registrar: TestClient, id: Str, message: Str = "Sorry.") {
  registrar.send(Server.decisions.close_unproven(basis(registrar, id), message))
  wait(1m)  // for its mail
}

pub fn reopen(registrar: TestClient, id: Str, message: Str = "We'll look again.") {
  registrar.send(Server.decisions.reopen(basis(registrar, id), message))
}

pub fn leave_closed(registrar: TestClient, id: Str) {
  registrar.send(Server.decisions.leave_closed(basis(registrar, id)))
}

// ## As an admin

pub fn give_role(admin: TestClient, name: Str, role: Role) {
  admin.send(Server.people.set_role(id_of(admin, name), role))
}
