// What an applicant reads and does in a scene. Each step acts on the inquiry as it is just then.
import calls { Edit, Seen }
import server/scenarios { TestClient }
import ./history { ShownEvent }
import ./inquiries { OwnInquiry, Version }
import ./inquiry { Answers }
import ./person { GivenName }
import ./samples { remembering }

// ## Reading

pub fn own(applicant: TestClient, id: Str) -> OwnInquiry {
  applicant.send(Server.inquiries.one(id))
}

pub fn version(applicant: TestClient, id: Str) -> Seen<Version> {
  Seen.of(own(applicant, id).version)
}

pub fn own_history(applicant: TestClient, id: Str) -> List<ShownEvent> {
  applicant.send(Server.inquiries.events(id))
}

// ## Sending, changing and withdrawing

pub fn inquire(applicant: TestClient, remembered: Str) -> Text {
  applicant.send(Server.inquiries.send(remembering(remembered)))
}

pub fn save_form(applicant: TestClient, id: Str, typed: Answers) {
  _ = applicant.send(Server.inquiries.change(id, Edit.of(own(applicant, id).answers, typed)))
}

pub fn change_names(applicant: TestClient, id: Str, remembered: Str) {
  save_form(applicant, id, remembering(remembered))
}

pub fn change_hometown(applicant: TestClient, id: Str, hometown: Str = "Seoul") {
  save_form(applicant, id, Answers { ..own(applicant, id).answers, hometown })
}

pub fn undo(applicant: TestClient, id: Str) {
  applicant.send(Server.inquiries.undo(version(applicant, id)))
}

pub fn withdraw(applicant: TestClient, id: Str) {
  applicant.send(Server.inquiries.withdraw(version(applicant, id)))
}

// ## Replying to a question

pub fn give_name(applicant: TestClient, id: Str, name: Str) {
  applicant.send(Server.inquiries.reply(version(applicant, id), name))
}

pub fn say_yes(applicant: TestClient, id: Str, name: GivenName? = none) {
  applicant.send(Server.inquiries.say_yes(version(applicant, id), name))
}

pub fn say_no(applicant: TestClient, id: Str) {
  applicant.send(Server.inquiries.say_no(version(applicant, id)))
}

pub fn cannot_say(applicant: TestClient, id: Str) {
  applicant.send(Server.inquiries.cannot_say(version(applicant, id)))
}
