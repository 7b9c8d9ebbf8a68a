// These tests break each rule on purpose. The mutations never do, so nothing else would notice if a
// rule were weakened or removed.
import calls { Edit, Seen }
import server/backend
import ../share/kin { Wanted }
import ../share/stage { Ancestor, Placement, Question, Stage }
import ./inquiries
import ./inquiry { Answers }
import ./person { Details }
import ./samples { asking, remembering, someone, with_inquiry, with_register }

// Rae and Sun are registrars, and everyone else is an applicant.
fn broken_rule(before: State, user_id: Str, make_edit: fn(edit State)) -> Text? {
  role: Role = if user_id is "rae" | "sun" { :registrar } else { :applicant }
  var after = copy before, tx = saved_state.fake_tx(user_id, Moment.epoch(), role.rank())
  make_edit(edit after)
  saved_state.run_rules(before, after, edit tx)
  tx.broken_rule.map(error => "{error.text()}")
}

test "only a registrar can set someone else's name" {
  expect broken_rule(State {}, each("ann", "rae"), db => db.names.put("ann", "Ann")) is none
  expect broken_rule(State {}, "bo", db => db.names.put("ann", "Ann")) is not none
}

test "only registrars change the register" {
  (before, rule) = (with_register(), "only registrars change the register")
  son = someone("영수", 22, "dong-su")
  expect broken_rule(before, "rae", db => db.save_person("new", son)) is none
  expect broken_rule(before, "ann", db => db.save_person(each("new", "dong-il"), son)) == rule
  expect broken_rule(before, "ann", db => db.register.remove("dong-su")) == rule
  expect broken_rule(before, "ann", db => { db.surnames = "김" }) == rule
}

test "everyone's parent is in the register, one generation above" {
  (before, rule) = (with_register(), "everyone's parent is in the register, one generation above")
  (id, misplaced) = each(
    ("new", someone("영수", 23, "dong-su")),
    ("new", someone("영수", 22, "nobody")),
    ("sang-ho", someone("상호", 19, none)),
    ("sang-ho", someone("상호", 22, "dong-su")),
  )
  expect broken_rule(before, "rae", db => db.save_person(id, misplaced)) == rule
  expect broken_rule(before, "rae", db => db.register.remove("sang-ho")) == rule
}

test "nobody is given the name of a sibling" {
  var before = with_register()
  (id, twin) = (each("new", "dong-il"), someone("Dong-su", 21, "sang-ho"))
  expect broken_rule(before, "rae", db => db.save_person(id, twin))
    == "nobody is given the name of a sibling"

  before.save_person(id, twin)
  with_year = Person { ..twin, details: Details { ..twin.details, born: 1921 } }
  expect broken_rule(before, "rae", db => db.save_person(id, with_year)) is none
}

// Ann's inquiry, once she has changed its names.
fn changed_to(remembered: Str) -> Inquiry {
  asking("_ 상호").with_answers(remembering(remembered), Moment.epoch())
}

test "an inquiry is never deleted or given to someone else" {
  (before, rule) = (with_inquiry(), "an inquiry is never deleted or given to someone else")
  expect broken_rule(before, each("ann", "rae"), db => db.inquiries.remove("q")) == rule
  expect broken_rule(before, "bo", db => db.save_inquiry("q", "bo", asking("_ 상호"))) == rule
}

test "only the applicant changes their answers" {
  (before, rule) = (with_inquiry(), "only the applicant changes their answers")
  (id, changed) = each(("q", changed_to("동수 상호")), ("new", asking("동수 상호")))
  expect broken_rule(before, "ann", db => db.save_inquiry(id, "ann", changed)) is none
  expect broken_rule(before, each("bo", "rae"), db => db.save_inquiry(id, "ann", changed)) == rule
}

fn propose(edit db: State, parent_id: Str) {
  rivals = Set.of(db.children_of("sang-ho").filter(id => id != parent_id))
  db.proposals.put("q", Private(registrars, Proposal { parent_id, reason: "The years.", rivals }))
}

fn with_proposal() -> State {
  var db = with_inquiry()
  propose(edit db, "dong-su")
  db
}

test "a placement is only proposed on a line that fits, by a registrar who isn't the applicant" {
  var before = with_inquiry()
  (fitting, unfitting) = (each("dong-su", "dong-il"), each("sang-ho", "nobody"))
  expect broken_rule(before, "rae", db => propose(edit db, fitting)) is none
  expect broken_rule(before, "rae", db => propose(edit db, unfitting)) is not none
  expect broken_rule(before, each("ann", "bo"), db => propose(edit db, fitting)) is not none

  expect broken_rule(with_proposal(), "bo", db => db.proposals.remove("q")) is not none

  before.save_inquiry("q", "rae", asking("_ 상호"))
  expect broken_rule(before, "rae", db => propose(edit db, fitting)) is not none
  expect broken_rule(before, "sun", db => propose(edit db, fitting)) is none
}

test "changing the answers or closing the inquiry cancels a placement that isn't confirmed" {
  changed = each(changed_to("동수 상호"), Inquiry {
    ..asking("_ 상호").revised(Moment.epoch()),
    stage: :withdrawn,
  })

  expect broken_rule(with_proposal(), "ann", db => db.save_inquiry("q", "ann", changed)) is not none
  expect broken_rule(with_proposal(), "ann", db => {
    db.save_inquiry("q", "ann", changed)
    db.proposals.remove("q")
  }) is none
}

test "every proposal still fits after the register or the surname has changed" {
  var before = with_register()
  before.surnames = "한"
  before.save_inquiry("q", "ann", asking("_ 한상호"))
  propose(edit before, "dong-su")
  var after = copy before
  after.save_person("dong-su", someone("동주", 21, "sang-ho"))
  expect rules.proposals_still_fit(before, after)

  match each(0, 1, 2, 3) {
    0 => after.surnames = "김"
    1 => after.save_person("sang-ho", someone("상오", 20, none))
    2 => after.save_person("dong-su", someone("동수", 21, none))
    else => after.register.remove("dong-su")
  }

  // `add_to_change` cancels the proposal before the rules run, so this asks the rule itself too.
  expect not rules.proposals_still_fit(before, after)
  expect broken_rule(before, "rae", db => { db = copy after }) is none
}

fn ancestor(name: Str, generation: Int) -> Ancestor {
  Ancestor { name, hanja: "", born: none, generation }
}

// The placement under one of Sang-ho's sons.
fn placement_under(parent_id: Str) -> Placement {
  line: List<Ancestor> = [
    ancestor(if parent_id == "dong-su" { "동수" } else { "동일" }, 21),
    ancestor("상호", 20),
  ]
  Placement { parent_id, generation: 22, branch: "", source: "Vol. 1", line }
}

fn placed_under(parent_id: Str) -> Stage { :placed(placement_under(parent_id)) }

fn decide(edit db: State, stage: Stage, remembered: Str = "_ 상호") {
  db.save_inquiry("q", db.inquiries.get("q")?.owner else "", Inquiry {
    ..asking(remembered),
    stage,
  })

  db.proposals.remove("q")
  if stage is :unproven(_) { see(edit db, ["dong-su", "dong-il"]) }
}

fn see(edit db: State, ids: [Text], owner: Str = registrars) {
  db.seen_lines.put("q", Private(owner, SeenLines { ids: Set.of(ids) }))
}

fn with_placement() -> State {
  var db = with_inquiry()
  decide(edit db, placed_under("dong-su"))
  db
}

test "only a registrar who isn't the applicant asks, confirms, closes or takes back a placement" {
  question = Question { topic: :name(Wanted { back: 1 }) }
  stage = each(Stage.asked(question), Stage.unproven("Sorry."), placed_under("dong-su"))
  var before = with_proposal()
  expect broken_rule(before, "rae", db => decide(edit db, stage)) is none
  expect broken_rule(before, each("ann", "bo"), db => decide(edit db, stage)) is not none
  expect broken_rule(with_placement(), "rae", db => decide(edit db, :open)) is none
  expect broken_rule(with_placement(), "ann", db => decide(edit db, :open)) is not none

  before.save_inquiry("q", "rae", asking("_ 상호"))
  expect broken_rule(before, "rae", db => decide(edit db, stage)) is not none
}

const confirming_rule =
  "a placement is only confirmed after it was proposed, while it fits, and as the register has it"

test "a placement is only confirmed after it was proposed, and while its line fits" {
  before = each(with_inquiry(), with_proposal(), with_placement())
  expect broken_rule(before, "rae", db => decide(edit db, placed_under("dong-il")))
    == confirming_rule

  var unfitting = with_inquiry()
  propose(edit unfitting, "sang-ho")
  as_entered = Placement {
    ..placement_under("sang-ho"),
    generation: 21,
    line: [ancestor("상호", 20)],
  }

  expect broken_rule(unfitting, "rae", db => decide(edit db, :placed(as_entered)))
    == confirming_rule
}

test "a placement isn't confirmed while a line fits that its proposal didn't weigh" {
  var before = with_proposal()
  before.save_person("new", someone("동호", 21, "sang-ho"))
  expect broken_rule(before, "rae", db => decide(edit db, placed_under("dong-su")))
    == "a placement isn't confirmed while a line fits that its proposal didn't weigh"
}

test "no line is proposed or confirmed without a reason while another agrees with every answer" {
  rule = "no line is proposed or confirmed without a reason while another agrees with every answer"
  (other, reason, broken): (Str, Str, Text?) = each(
    ("동수", " ", rule),
    ("Dong-soo", "", rule),
    ("Dong-soo", "The years.", none),
    ("동호", "", none),
  )
  var before = with_register()
  before.save_inquiry("q", "ann", asking("Dong-su"))
  before.save_person("other", someone(other, 21, none))
  proposal =
    Private(registrars, Proposal { parent_id: "dong-su", reason, rivals: Set.of([Text("other")]) })

  expect broken_rule(before, "rae", db => db.proposals.put("q", proposal)) == broken
  before.proposals.put("q", proposal)
  expect broken_rule(before, "rae", db => decide(edit db, placed_under("dong-su"), "Dong-su"))
    == broken
}

test "a family is given the ancestors, generation and branch that the register has" {
  right = placement_under("dong-su")
  wrong = each(
    Placement { ..right, generation: 21 },
    Placement { ..right, branch: "Andong" },
    Placement { ..right, source: "Vol. 2" },
    Placement { ..right, line: placement_under("dong-il").line },
    Placement { ..right, line: right.line[..1] },
    Placement { ..right, line: right.line.reversed() },
    Placement { ..right, line: right.line + [ancestor("규현", 19)] },
  )
  before = each(with_proposal(), with_placement())
  expect broken_rule(before, "rae", db => decide(edit db, :placed(right))) is none
  expect broken_rule(before, "rae", db => decide(edit db, :placed(wrong))) == confirming_rule
}

test "the answers behind a confirmed placement can't be changed" {
  stage = placed_under("dong-su")
  expect broken_rule(with_placement(), "ann", db => decide(edit db, stage, remembered: "동일 상호"))
    == "the answers behind a confirmed placement can't be changed"
}

test "the lines that count as seen are those that fitted when a registrar closed or left it closed" {
  rule =
    "the lines that count as seen are those that fitted when a registrar closed or left it closed"
  closed = Inquiry { ..asking("_ 상호"), stage: :unproven("Sorry.") }
  var before = with_inquiry()
  expect broken_rule(before, "rae", db => db.save_inquiry("q", "ann", closed)) == rule

  before.save_inquiry("q", "sun", closed)
  fitting: List<Text> = ["dong-su", "dong-il"]
  wrong = each(fitting[..1].list(), fitting + ["sang-ho"])
  expect broken_rule(before, "rae", db => see(edit db, fitting)) is none
  expect broken_rule(before, "rae", db => see(edit db, wrong)) == rule
  expect broken_rule(before, "rae", db => see(edit db, fitting, owner: "sun")) == rule
  expect broken_rule(before, each("sun", "ann"), db => see(edit db, fitting)) == rule
}

test "history is never rewritten" {
  var before = with_inquiry()
  event = Event { at: Moment.epoch(), author_id: "ann", summary: "Sent the inquiry" }
  before.history.insert(("q", "1"), Private("ann", event))
  expect broken_rule(before, "rae", db => db.history.remove(("q", "1"))) is not none
  expect broken_rule(before, "ann", db => db.history.put(("q", "1"), Private("bo", event)))
    is not none
}

fn add_event(edit db: State, owner: Str) {
  event = Event { at: Moment.epoch(), author_id: "rae", summary: "Proposed the line of 동수" }
  db.history.insert(("q", "1"), Private(owner, event))
}

test "a family only reads of the changes to their own inquiry" {
  (before, rule) = (with_inquiry(), "a family only reads of the changes to their own inquiry")
  expect broken_rule(before, "rae", db => add_event(edit db, registrars)) is none
  expect broken_rule(before, "rae", db => add_event(edit db, each("ann", "bo"))) == rule

  for (owner, broken) in [("ann", none), ("bo", some(rule))] {
    expect broken_rule(before, "rae", db => {
      decide(edit db, :unproven("Sorry."))
      add_event(edit db, owner)
    }) == broken
  }
}

test "proposing a line or changing the register leaves no mark on an inquiry" {
  is_proposing = each(true, false)
  expect broken_rule(with_inquiry(), "rae", db => {
    if is_proposing { propose(edit db, "dong-su") } else { db.surnames = "한" }
    db.save_inquiry("q", "ann", asking("_ 상호").revised(Moment.epoch()))
  }) == "proposing a line or changing the register leaves no mark on an inquiry"
}

test "an applicant can't go on changing an inquiry for ever" {
  (revision, next) = each((199, 200), (199, 199), (200, 201))
  var before = with_register()
  before.save_inquiry("q", "ann", Inquiry { ..asking("_ 상호"), revision })
  changed = Inquiry { ..changed_to("동수"), revision: next }
  expect (broken_rule(before, "ann", db => db.save_inquiry("q", "ann", changed)) is none)
    == (next == 200)
}

// Ann didn't know her father's name, and has now put one in.
fn with_change() -> (State, Inquiry) {
  unsure = Inquiry { ..asking("_ 상호"), forgotten: [Wanted { back: 1 }] }
  changed = unsure.with_answers(remembering("동수 상호"), Moment.epoch())
  var db = with_register()
  db.save_inquiry("q", "ann", changed)
  (db, changed)
}

test "only the latest change can be undone, and that puts back just what it replaced" {
  rule = "only the latest change can be undone, and that puts back just what it replaced"
  ((before, changed), now) = (with_change(), Moment.epoch())
  undone = changed.undone(now) else never
  again = changed.with_answers(remembering("동일 상호"), now)
  for right in [undone, again, changed.revised(now)] {
    expect broken_rule(before, "ann", db => db.save_inquiry("q", "ann", right)) is none
  }

  for wrong in [
    Inquiry { ..undone, answers: Answers { ..undone.answers, hometown: "Andong" } },
    Inquiry { ..undone, forgotten: [] },
    Inquiry { ..undone, before_change: changed.before_change },
    Inquiry { ..again, before_change: none },
    Inquiry { ..again, before_change: changed.before_change },
    Inquiry { ..changed, revision: changed.revision + 1 },
  ] {
    expect broken_rule(before, "ann", db => db.save_inquiry("q", "ann", wrong)) == rule
  }

  expect broken_rule(before, "ann", db => db.save_inquiry("new", "ann", changed)) == rule
  expect broken_rule(before, each("rae", "bo"), db => db.save_inquiry("q", "ann", undone))
    == "only the applicant changes their answers"
}

fn add_account(edit tx: saved_state.Tx, role: Role) -> Text {
  id = members.add_account(edit tx, "ann", members.no_password(), database).id
  members.set_role(edit tx, id, role.rank(), members.allowed_by_app(), database)
  id
}

// Gives a new account this role, in the change that takes its inquiry from one stage to another.
fn broken_rule_for(role: Role, was: Stage?, stage: Stage) -> Text? {
  var tx = saved_state.fake_tx("rae", Moment.epoch(), Role.admin.rank()), before = State {}
  id = add_account(edit tx, role)
  if was is some(earlier) {
    before.save_inquiry("q", id, Inquiry { ..asking("동수"), stage: earlier })
  }

  var after = copy before
  after.save_inquiry("q", id, Inquiry { ..asking("동수"), stage })
  saved_state.run_rules(before, after, edit tx)
  tx.broken_rule.map(error => "{error.text()}")
}

test "no inquiry is sent or opened again while its applicant is a registrar" {
  was: Stage? = each(none, Stage.withdrawn, Stage.unproven("Sorry."), placed_under("dong-su"))
  expect broken_rule_for(each(Role.registrar, Role.admin), was, :open)
    == "no inquiry is sent or opened again while its applicant is a registrar"
}

test "nobody is made a registrar or an admin while an inquiry of theirs is open" {
  role = each(Role.registrar, Role.admin)
  stage = each(Stage.open, Stage.asked(Question { topic: :name(Wanted { back: 1 }) }))
  expect broken_rule_for(role, stage, stage)
    == "nobody is made a registrar or an admin while an inquiry of theirs is open"
  expect broken_rule_for(:applicant, stage, stage) is none
  expect broken_rule_for(role, Stage.withdrawn, :withdrawn) is none
}

// No scene can get here, since only an earlier release could save this.
test "a registrar's inquiry that was already open goes on until it's closed" {
  var tx = saved_state.fake_tx("", Moment.epoch(), Role.registrar.rank()), before = State {}
  ann = backend.fake_user(add_account(edit tx, :registrar))
  question = Question { topic: :name(Wanted { back: 2 }) }
  before.save_inquiry("q", ann.id, Inquiry { ..asking("동수"), stage: :asked(question) })

  var db = copy before
  inquiries.reply(ann, edit db, edit tx, Seen.of(inquiries.one(ann, db, "q").version), "상호")
  (replied, changed) = (remembering("동수 상호"), remembering("동일 상호"))
  expect inquiries.change(ann, edit db, edit tx, "q", Edit.of(replied, changed)) == changed
  expect rules.nothing_opens_for_registrars(before, db, tx.members)

  inquiries.withdraw(ann, edit db, edit tx, Seen.of(inquiries.one(ann, db, "q").version))
  expect inquiries.change(ann, edit db, edit tx, "q", Edit.of(changed, replied)) fails e
    and "{e}".contains("can read the register")
}
