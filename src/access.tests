import calls { Seen }
import server/access_test { Customer }
import server/scenarios { TestClient, anonymous, checkpoint }
import server/two_worlds
import ../share/kin { Doubt }
import ./account { joined, mailed_code, signed_in }
import ./applicant_steps {
  cannot_say, change_names, give_name, inquire, own_history, say_no, undo, version,
}
import ./corrections
import ./decisions
import ./desk { Basis }
import ./entries
import ./inquiries
import ./main { play }
import ./people { invited }
import ./register { Position }
import ./registrar_steps {
  ask_about_doubt, ask_for, basis, close, confirm_line, enter, profile_of, propose_line, reopen,
  spellings_seen,
}
import ./reset
import ./roles { Role }
import ./samples { line_of }
import ./scenes { Scene, enter_family, scene }

// For a test that makes its own State. It has to be here, since only access.stet can build one.
pub fn fake_registrar(id: Str) -> Registrar {
  Registrar { id, reader: private_rows.read_as(registrars) }
}

// This fails if an applicant can see or change what's another's, or use what's only for registrars.
// It finds each export by itself.
test "each route keeps users apart" with scenarios {
  set_time_limit(5m)
  access_test.run(play, set_up_users, [
    :shared("/_calls/account/join"),
    :shared("/_calls/reset/*"),
  ])
}

// This plays a scene twice, changing only a secret, and fails if any route then sends an outsider
// something different.
test "only registrars can tell what a member's email address is" with scenarios {
  set_time_limit(5m)
  two_worlds.run(play, worlds => {
    (admin, (bo, _)) = (signed_in("admin"), invited("bo"))
    _ = worlds.secretly_either(
      owner: admin,
      outsiders: [bo, anonymous()],
      () => admin.post_call(Server.people.invite("Ann", "ann@example.com", :applicant)),
      () => admin.post_call(Server.people.invite("Ann", "amy@example.com", :applicant)),
    )
    try_other_routes([bo, anonymous()], "", "")
  })
}

test "an applicant can't tell whether the register has a line that fits them" with scenarios {
  set_time_limit(5m)
  two_worlds.run(play, worlds => {
    Scene { rae, ann, id } = scene("영수 태식", surnames: "")
    family = enter_family(rae)
    _ = worlds.secretly_either(
      owner: rae,
      outsiders: [ann, anonymous()],
      () => rae.post_call(Server.entries.add_descendants(family.sang_ho, line_of("태식 영수"))),
      () => rae.post_call(Server.entries.add_descendants(family.sang_ho, line_of("태호 영수"))),
    )
    change_names(ann, id, "영수 태식 상호")
    answer_questions(rae, ann, id)
    close(rae, id, "The years don't agree.")
    reopen(rae, id)
    try_other_routes([ann, anonymous()], id, family.sang_ho)
  })
}

test "an applicant can't tell that a placement was proposed, even by canceling it" with scenarios {
  set_time_limit(5m)
  two_worlds.run(play, worlds => {
    Scene { rae, ann, id } = scene("영수 동일", surnames: "")
    family = enter_family(rae)
    proposing = Server.decisions.propose(basis(rae, id), family.middle, "The years agree.")
    _ = worlds.secretly(owner: rae, outsiders: [ann, anonymous()], () => rae.post_call(proposing))
    _ = own_history(ann, id)
    try_other_routes([ann, anonymous()], id, family.middle)
    answer_questions(rae, ann, id)
    change_names(ann, id, "영수 동일 병철")
    _ = inquire(ann, "영수")
  })
}

test "a family can't tell that a line has come to fit, or that their inquiry was left closed"
    with scenarios {
  set_time_limit(5m)
  is_left_closed = each(false, true)
  two_worlds.run(play, worlds => {
    Scene { rae, ann, id } = scene("영수 태식", surnames: "")
    family = enter_family(rae)
    close(rae, id)
    _ = worlds.secretly(owner: rae, outsiders: [ann, anonymous()], () => {
      entered = rae.post_call(Server.entries.add_descendants(family.sang_ho, line_of("태식 영수")))
      if is_left_closed {
        rae.post_call(Server.decisions.leave_closed(basis(rae, id)))
      } else {
        entered
      }
    })

    _ = own_history(ann, id)
    try_other_routes([ann, anonymous()], id, family.sang_ho)
    change_names(ann, id, "영수 태식 상호")
    answer_questions(rae, ann, id)
  })
}

test "a family can't tell that a line is near, or that their spellings were added" with scenarios {
  set_time_limit(5m)
  two_worlds.run(play, worlds => {
    Scene { rae, ann, id } = scene("민호 Jae-woo Tae-shik", surnames: "")
    family = enter_family(rae)
    _ = worlds.secretly(owner: rae, outsiders: [ann, anonymous()], () => {
      _ = rae.send(Server.entries.add_descendants(family.sang_ho, line_of("태식 재우")))
      rae.post_call(Server.corrections.add_spellings(spellings_seen(rae, id)))
    })

    _ = own_history(ann, id)
    try_other_routes([ann, anonymous()], id, family.sang_ho)
    answer_questions(rae, ann, id)
  })
}

// two_worlds can't make up arguments for these.
fn try_other_routes(outsiders: [TestClient], id: Str, person_id: Str) {
  seen = Seen.of(Basis { id, revision: 1, line_count: 1, lines_hash: "", pending: none })
  position = Position {
    id: person_id,
    name: "상호",
    generation: 27,
    parent_id: none,
    child_ids: [],
  }

  for outsider in outsiders {
    _ = outsider.post_call(Server.decisions.propose(seen, person_id, "The years agree."))
    _ = outsider.post_call(Server.decisions.ask_about(seen, :left_out(2), ""))
    _ = outsider.post_call(Server.desk.review(id))
    _ = outsider.post_call(Server.desk.not_entered(id, person_id))
    _ = outsider.post_call(Server.decisions.confirm(seen))
    _ = outsider.post_call(Server.decisions.update_placement(seen))
    _ = outsider.post_call(Server.decisions.leave_closed(seen))
    _ = outsider.post_call(Server.decisions.reopen(seen, "Look again."))
    _ = outsider.post_call(Server.entries.add_ancestors(person_id, line_of("재원")))
    _ = outsider.post_call(Server.corrections.attach(Seen.of(position), person_id))
    _ = outsider.post_call(Server.corrections.remove(Seen.of(position)))
  }

  (_, since) = (joined("cy"), checkpoint())
  anonymous().send(Server.reset.send_link("cy@example.com"))
  outsiders[0].send(Server.reset.set_password(mailed_code("cy", since), "a-new-password"))
}

fn answer_questions(registrar: TestClient, applicant: TestClient, id: Str) {
  ask_for(registrar, id, 3)
  cannot_say(applicant, id)
  ask_for(registrar, id, 2)
  give_name(applicant, id, "상호")
  ask_about_doubt(registrar, id, :left_out(2))
  say_no(applicant, id)
  for doubt in [Doubt.left_out(2), Doubt.one_too_many(2)] {
    ask_about_doubt(registrar, id, doubt)
    applicant.send(Server.inquiries.say_yes(version(applicant, id), none))
  }

  ask_for(registrar, id, 5)
  give_name(applicant, id, "규현")
  undo(applicant, id)
}

// List what a lower role may use after `except`, so that a route that's added later is refused too.
const only_for_admins = """
  /_calls/people/* except /_calls/people/list /_calls/people/invite /_calls/people/withdraw
  /_calls/people/set_disabled
  """

// Before you add a route here, give it a proof in secrecy.stet.
const not_for_applicants = """
  /_calls/* except /_calls/inquiries/mine /_calls/inquiries/one /_calls/inquiries/events
  /_calls/inquiries/send /_calls/inquiries/change /_calls/inquiries/undo /_calls/inquiries/reply
  /_calls/inquiries/cannot_say /_calls/inquiries/say_yes /_calls/inquiries/say_no
  /_calls/inquiries/withdraw /_calls/account/* /_calls/reset/* /_calls/session /_calls/sign_out /_calls/live
  """

// This is called for each of two users, on one server. If the test can't make an export work, it
// prints a line to add here, and a release waits for that.
fn set_up_users(name: Str) -> Customer {
  (user, signed_out, admin) = (joined(name), joined("old-{name}"), signed_in("admin"))
  expect signed_out.post("/_calls/sign_out", "").status() == 204
  ((clerk, _), (leaver, leaver_id)) =
    (invited("clerk-{name}", :registrar), invited("left-{name}", :registrar))
  (_, promoted_id) = invited("promoted-{name}")
  for role in [Role.admin, Role.registrar] { admin.send(Server.people.set_role(promoted_id, role)) }
  someone = enter(admin, "상호 동수")
  _ = profile_of(admin, someone)
  id = inquire(user, "동수")
  answer_questions(admin, user, id)
  propose_line(admin, id, someone, reason: "The years agree.")
  confirm_line(admin, id)
  reopen(admin, id)
  Customer {
    people: [copy user],
    staff: [copy admin, copy clerk],  // They may see every user's data.
    staff_only: [
      "/_calls/people/*", "/_calls/corrections/*", "/_calls/decisions/*", "/_calls/desk/*",
      "/_calls/entries/*", "/_calls/register/*",
    ],
    refused: [
      (signed_out, "/_calls/account/my_name"),
      (clerk, only_for_admins),
      (user, not_for_applicants),
    ],
    leavers: [(leaver, admin.new_call(Server.people.set_disabled(leaver_id, true)))],
  }
}
