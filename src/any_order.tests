// An applicant and a registrar take steps in any order, and model.tests says what must come of it.
import calls { Edit, Seen }
import random
import server/scenarios { Reply, TestClient }
import ../share/stage { Placement }
import ./account
import ./applicant_steps { own, own_history, version }
import ./cards { CardPage, SpellingBasis }
import ./corrections
import ./decisions
import ./desk
import ./inquiries
import ./inquiry { Answers }
import ./main { play }
import ./misfits { Explanation }
import ./model { Copied, Memory, Model, Step, Who, doubt_at, first_generation }
import ./people { id_of }
import ./person { Details, GivenName }
import ./register
import ./registrar_steps { basis, cards_of, position_of, profile_of, reviewed }
import ./roles { Role }
import ./samples { remembering }
import ./scenes { Family, Scene, enter_family, scene }

// Gives the ids in the order of `Who`.
fn ids_of(registrar: TestClient, family: Family) -> List<Text> {
  var ids = Set<Text>()
  for id in [family.elder, family.middle, family.younger] {
    for ancestor in profile_of(registrar, id).ancestors { ids.add(ancestor.id) }
    ids.add(id)
  }

  ids.keys()
}

fn correct(registrar: TestClient, id: Text, change: fn(Details) -> Details) -> Reply {
  details = profile_of(registrar, id).details
  registrar.post_call(Server.corrections.correct(id, Edit.of(details, change(details))))
}

fn take_step(setting: Scene, ids: [Text], step: Step) -> Reply {
  Scene { rae, ann, id } = setting
  (seen, answers) = (basis(rae, id), own(ann, id).answers)
  match step {
    :change(memory) => {
      typed = Answers { ..answers, forebears: remembering(memory.names).forebears }
      ann.post_call(Server.inquiries.change(id, Edit.of(answers, typed)))
    }
    :change_hometown => {
      typed = Answers { ..answers, hometown: if answers.hometown == "" { "Seoul" } else { "" } }
      ann.post_call(Server.inquiries.change(id, Edit.of(answers, typed)))
    }
    :reply(like, in_hanja) => {
      name = if in_hanja { like.hanja } else { like.given }
      ann.post_call(Server.inquiries.reply(version(ann, id), name))
    }
    :cannot_say => ann.post_call(Server.inquiries.cannot_say(version(ann, id)))
    :say_yes(like) => {
      name = GivenName.of(Text(like?.given else ""))
      ann.post_call(Server.inquiries.say_yes(version(ann, id), name))
    }
    :say_no => ann.post_call(Server.inquiries.say_no(version(ann, id)))
    :undo => ann.post_call(Server.inquiries.undo(version(ann, id)))
    :ask_about(back, is_left_out) =>
      rae.post_call(Server.decisions.ask_about(seen, doubt_at(back, is_left_out), ""))
    :add_spellings(who) => {
      parent_id = ids[Int(who)]
      line = cards_of(rae, id).first_where(it => it.parent_id == parent_id) else never
      shown = SpellingBasis { inquiry_id: id, answers, parent_id, spellings: line.spellings }
      rae.post_call(Server.corrections.add_spellings(Seen.of(shown)))
    }
    :withdraw => ann.post_call(Server.inquiries.withdraw(version(ann, id)))
    :ask(back, in_hanja) => rae.post_call(Server.decisions.ask(seen, back, in_hanja, ""))
    :propose(who, has_reason) => {
      reason = if has_reason { "The years." } else { "" }
      rae.post_call(Server.decisions.propose(seen, ids[Int(who)], reason))
    }
    :drop_proposal => rae.post_call(Server.decisions.drop_proposal(seen))
    :confirm => rae.post_call(Server.decisions.confirm(seen))
    :update => rae.post_call(Server.decisions.update_placement(seen))
    :close => rae.post_call(Server.decisions.close_unproven(seen, "Sorry."))
    :leave_closed => rae.post_call(Server.decisions.leave_closed(seen))
    :reopen => rae.post_call(Server.decisions.reopen(seen, "Sorry."))
    :rename(who, like) => correct(rae, ids[Int(who)], it => Details { ..it, name: like.given })
    :toggle_branch(who) => correct(rae, ids[Int(who)], it => Details {
      ..it,
      branch: if it.branch == "" { "Gyeongju" } else { "" },
    })
    :attach(who, under) =>
      rae.post_call(Server.corrections.attach(position_of(rae, ids[Int(who)]), ids[Int(under)]))
    :detach(who) =>
      rae.post_call(Server.corrections.detach(position_of(rae, ids[Int(who)]), first_generation))
    :remove(who) => rae.post_call(Server.corrections.remove(position_of(rae, ids[Int(who)])))
    :toggle_role => {
      role: Role = if ann.send(Server.account.is_registrar()) { :applicant } else { :registrar }
      rae.post_call(Server.people.set_role(id_of(rae, "ann"), role))
    }
    :toggle_surname => {
      was = rae.send(Server.register.overview()).surnames
      rae.post_call(
        Server.corrections.set_surnames(Edit.of(was, if was == "" { "한" } else { "" }))
      )
    }
  }
}

fn check_placement(ids: [Text], given: Placement, copied: Copied) {
  expect given.parent_id == ids[Int(copied.line[0].0)]
  expect given.generation == copied.generation and given.branch == copied.branch
  expect given.line.map(it => "{it.name} {it.hanja}")
    == copied.line.map(((who, name)) => "{name} {who.hanja}")
  for i, ancestor in given.line { expect ancestor.generation == copied.generation - 1 - i }
}

table numbered(why: Explanation) -> (Int, Int) {
  :spelling                        => (1, 0)
  :not_entered(missing)            => (2, missing)
  :miscounted(:left_out(back))     => (3, back)
  :miscounted(:one_too_many(back)) => (4, back)
  :another_name(back)              => (5, back)
}

fn check_near(ids: [Text], shown: CardPage?, model: Model) {
  expect shown?.line_count == model.near()?.size
  ways = model.near() else return
  for i, line in shown?.lines else [] {
    way = ways[i]
    expect line.parent_id == ids[Int(way.who)] and numbered(line.why) == (way.kind, way.back)
    expect line.reply == model.reply_to(way.topic) and line.question == model.offered(way.topic)
  }
}

fn check_desk(setting: Scene, ids: [Text], model: Model) {
  review = reviewed(setting.rae, setting.id)
  fitting = model.fitting().map(who => copy ids[Int(who)])
  expect review.comparison.line_count == fitting.size
  expect review.comparison.lines.map(it => copy it.parent_id) == fitting[..min(4, fitting.size)]
  expect review.comparison.suggestion?.wanted == model.suggestion()
  expect (review.standing is :outdated) == model.is_outdated()
  expect (review.standing.tray is :to_review) == model.is_to_review()
  expect review.new_lines.map(number => model.fitting()[number - 1]) == model.new_lines()
  expect setting.rae.send(Server.desk.list()).map(it => it.standing) == [review.standing]
  check_near(ids, review.near, model)
  lookalikes = model.lookalikes().map(who => copy ids[Int(who)])
  expect (review.lookalikes?.line_count else 0) == lookalikes.size
  for i, line in review.lookalikes?.lines else [] { expect line.parent_id == lookalikes[i] }
  if model.status is :placed(_) { return }
  expect (review.basis.pending is none) == (model.proposed is none)
  if (review.basis.pending, model.proposed) is (some(pending), some(parent)) {
    check_placement(ids, pending.placement, model.copy_of(parent))
  }
}

fn check_family(setting: Scene, ids: [Text], model: Model) {
  shown = own(setting.ann, setting.id)
  expect shown.answers.forebears.map(name => Text(name else ""))
    == model.names.map(it => it.shown())
  expect (shown.answers.hometown == "Seoul") == model.is_from_seoul
  expect shown.before_change?.forebears.map(name => Text(name else ""))
    == model.before_change()?.names.map(it => it.shown())
  expect own_history(setting.ann, setting.id).size == model.event_count
  match model.status {
    :open => expect shown.stage is :open
    :asked(topic) => expect shown.stage is :asked(question) and question.topic == topic
    :placed(copied) => {
      :placed(given) = shown.stage else never
      check_placement(ids, given, copied)
    }
    :unproven => expect shown.stage is :unproven(_)
    :withdrawn => expect shown.stage is :withdrawn
  }
}

fn check_steps(steps: [Step]) {
  play(() => {
    setting = scene(Memory.father.names, surnames: "")
    ids = ids_of(setting.rae, enter_family(setting.rae))
    var model = Model {}
    for step in steps {
      if not model.offers(step) { continue }
      next = model.after(step)
      expect take_step(setting, ids, step).status() == if next is none { 400 } else { 200 }
      if next is some(changed) { model = changed }
      check_desk(setting, ids, model)
      check_family(setting, ids, model)
    }
  })
}

type Steps = List<Step> where it.size <= 12
type Man = Who where it is :elder | :middle | :younger

test "whatever the order of the steps, the server agrees with the model" (first: Man, steps: Steps)
    with scenarios {
  set_time_limit(5m)

  // Starting from a proposal makes it likelier that a drawn step confirms or cancels one.
  check_steps([Step.propose(first, has_reason: true)] + steps)
}

// Drawn steps are mostly refused, and seldom get as far as correcting a confirmed line. These
// favor the steps that are accepted, and the people in the lines that fit.
fn walk(seed: Int) -> List<Step> {
  var rng = random.new(seed), model = Model {}, steps = List<Step>()
  while steps.size < 40 {
    step = draw_step(edit rng, model)
    if not model.offers(step) { continue }
    next = model.after(step)
    if next is none and rng.below(5) > 0 { continue }
    steps.push(step)
    if next is some(changed) { model = changed }
  }

  steps
}

fn draw_step(edit rng: random.Rng, model: Model) -> Step {
  (anyone, other) = (Who.all[rng.below(Who.all.size)], Who.all[rng.below(Who.all.size)])
  candidate = rng.choice(model.fitting()) else anyone
  memory = Memory.all[rng.below(Memory.all.size)]
  asking = Step.ask(1 + rng.below(4), in_hanja: rng.below(4) == 0)
  choices: List<(Step, F64)> = [
    (:change(memory), if model.fitting().is_empty() { 8.0 } else { 1.0 }),
    (:change_hometown, 0.5),
    (:reply(like: anyone, in_hanja: rng.below(2) == 0), 5.0),
    (:cannot_say, 5.0),
    (:say_yes(if rng.below(2) == 0 { anyone } else { none }), 5.0),
    (:say_no, 3.0),
    (:undo, 6.0),
    (:ask_about(1 + rng.below(4), is_left_out: rng.below(2) == 0), 8.0),
    (:add_spellings(anyone), 10.0),
    (:withdraw, 0.5),
    (asking, 3.0),
    (:propose(candidate, has_reason: rng.below(2) == 0), 5.0),
    (:propose(anyone, has_reason: true), 1.0),
    (:drop_proposal, 0.5),
    (:confirm, 4.0),
    (:update, 6.0),
    (:close, 0.5),
    (:leave_closed, 1.0),
    (:reopen, 2.0),
    (:rename(anyone, like: other), 1.5),
    (:attach(anyone, under: other), 1.0),
    (:detach(anyone), 0.3),
    (:remove(anyone), 0.3),
    (:toggle_surname, 1.0),
    (:toggle_branch(anyone), 1.0),
    (:toggle_role, if model.is_registrar { 3.0 } else { 1.0 }),
  ]
  choices[rng.weighted(choices.map(it => it.1)) else panic("there are weights")].0
}

test "the server agrees with the model on a long walk" (seed: Int) with scenarios {
  set_time_limit(5m)
  check_steps(walk(seed))
}

// Corrects the register for a while, closes the inquiry, and goes on correcting.
fn walk_while_unproven(seed: Int, memory: Memory) -> List<Step> {
  var rng = random.new(seed), steps: List<Step> = [:change(memory)]
  while steps.size < 30 {
    step = draw_step(edit rng, Model {})
    if step is :rename(_, _)
        | :attach(_, _)
        | :detach(_)
        | :remove(_)
        | :toggle_surname
        | :add_spellings(_)
        | :leave_closed {
      steps.push(step)
    }

    if steps.size == 6 { steps.push(:close) }
  }

  steps
}

test "the server agrees with the model as the register changes under an unproven inquiry" (
  seed: Int,
  memory: Memory,
) with scenarios {
  set_time_limit(5m)
  check_steps(walk_while_unproven(seed, memory))
}

type Story =
  | branch_corrected
  | rival_appears
  | rival_replaced
  | hanja_forgotten
  | hanja_given
  | line_moved
  | twin_renamed
  | role_given
  | line_returns
  | doubt_denied
  | unknowns_moved
  | spellings_added
  | lookalike_left
  | lookalike_appears
  | slips_undone

table Story.steps(self) -> List<Step> {
  :branch_corrected  => [:propose(:elder, true), :confirm, :toggle_branch(:dong_su), :update, :toggle_branch(:gyu_hyeon), :update]
  :rival_appears     => [:change(:dong_il), :propose(:middle, false), :rename(:dong_su, :dong_il), :confirm, :propose(:middle, true), :confirm]
  :rival_replaced    => [:change(:dong_su), :propose(:elder, true), :remove(:younger), :rename(:dong_il, :dong_su), :confirm, :remove(:middle), :confirm]
  :hanja_forgotten   => [:change(:dong_su), :ask(3, false), :cannot_say, :ask(2, true), :cannot_say, :change(:dong_il), :change(:dong_su)]
  :hanja_given       => [:ask(2, true), :reply(:other_dong_su, true), :ask(2, false), :reply(:dong_il, false), :ask(2, false), :reply(:dong_su, false)]
  :twin_renamed      => [:rename(:middle, :dong_il), :attach(:middle, :dong_su), :rename(:middle, :elder), :rename(:elder, :elder)]
  :role_given        => [:toggle_role, :withdraw, :toggle_role, :change(:dong_su), :toggle_role, :change(:dong_su), :close, :toggle_role, :reopen]
  :line_returns      => [:change(:dong_su), :close, :rename(:elder, :sang_ho), :rename(:elder, :elder), :rename(:elder, :sang_ho), :rename(:dong_il, :dong_su), :leave_closed, :rename(:elder, :elder)]
  :doubt_denied      => [:change(:skipping), :ask_about(3, true), :say_no, :change_hometown, :ask_about(3, true), :cannot_say, :ask(2, true), :reply(:dong_su, true), :ask_about(3, true), :say_yes(none)]
  :unknowns_moved    => [:change(:padded), :ask(3, false), :cannot_say, :ask(4, true), :cannot_say, :ask_about(2, false), :say_yes(none), :ask_about(3, true), :say_yes(:dong_su), :ask_about(3, false), :say_yes(none)]
  :spellings_added   => [:change(:too_young), :add_spellings(:younger), :add_spellings(:younger), :change(:abroad), :close, :add_spellings(:younger), :leave_closed, :add_spellings(:elder)]
  :lookalike_left    => [:change(:abroad), :add_spellings(:elder), :propose(:elder, false), :propose(:younger, true), :propose(:elder, true), :confirm]
  :lookalike_appears => [:change(:abroad), :add_spellings(:elder), :remove(:younger), :propose(:elder, false), :rename(:dong_il, :dong_su), :confirm, :propose(:elder, true), :confirm]
  :slips_undone      => [:change(:skipping), :ask(4, false), :cannot_say, :ask_about(3, true), :say_no, :ask_about(2, false), :say_yes(none), :undo, :undo, :ask(2, true), :change_hometown, :undo, :reply(:dong_su, true), :undo, :close, :change(:dong_il), :propose(:middle, false), :undo, :confirm]
  :line_moved        => [:change(:dong_il), :propose(:middle, false), :confirm, :attach(:dong_il, :byeong_guk), :update, :detach(:middle), :update, :reopen]
}

test "the server agrees with the model on the stories that a walk seldom tells" with scenarios {
  check_steps(each(Story.all).steps())
}

// Starts from answers that no line fits, and goes on with the questions about them.
test "the server agrees with the model as a family is asked about near lines" (seed: Int)
    with scenarios {
  set_time_limit(5m)
  var rng = random.new(seed), steps = List<Step>()
  for _ in 0..3 {
    steps.push(:change(rng.choice(Memory.all.filter(it => it.fitting.is_empty())) else never))
    for _ in 0..4 {
      (back, anyone) = (2 + rng.below(3), Who.all[rng.below(Who.all.size)])
      steps += match rng.below(5) {
        0 => [Step.ask(back, in_hanja: false), Step.cannot_say]
        1 => [Step.add_spellings(:elder), Step.rename(anyone, like: :elder)]
        else => [
          Step.ask_about(back, is_left_out: rng.below(2) == 0),
          [Step.say_no, Step.cannot_say, Step.say_yes(none), Step.say_yes(anyone)][rng.below(4)],
        ]
      }

      if rng.below(4) == 0 { steps.push(:undo) }
    }
  }

  check_steps(steps)
}
