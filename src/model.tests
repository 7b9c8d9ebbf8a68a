// A plain model of one inquiry and a small register, written from SPEC.md and NOTES.md. It calls
// none of the server's code. any_order.tests compares the two.
import ../share/kin { Denial, Doubt, Topic, Wanted }

// The people whom `enter_family` enters, in that order.
pub table Who   | given: Str | hanja: Str | parent: Who?      | branch: Str {
  gyu_hyeon     | "규현"     | "圭鉉"     | none              | ""
  sang_ho       | "상호"     | "相鎬"     | Who.gyu_hyeon     | ""
  byeong_cheol  | "병철"     | "炳哲"     | Who.sang_ho       | "Cheongju"
  dong_su       | "동수"     | "東洙"     | Who.byeong_cheol  | ""
  elder         | "영수"     | "永洙"     | Who.dong_su       | ""
  dong_il       | "동일"     | "東一"     | Who.byeong_cheol  | ""
  middle        | "영수"     | "永洙"     | Who.dong_il       | ""
  byeong_guk    | "병국"     | "炳國"     | Who.sang_ho       | "Andong"
  other_dong_su | "동수"     | "東秀"     | Who.byeong_guk    | ""
  younger       | "영수"     | "永洙"     | Who.other_dong_su | ""
}

// What a family might remember, and whose lines fit it before any correction.
pub table Memory | names: Str            | fitting: List<Who> {
  father         | "영수"                | [:elder, :middle, :younger]
  dong_su        | "영수 동수"           | [:elder, :younger]
  dong_il        | "영수 동일"           | [:middle]
  cheongju       | "영수 _ 병철"         | [:elder, :middle]
  mistaken       | "영수 병철"           | []
  no_father      | "_ _ 상호"            | [:dong_su, :dong_il, :other_dong_su]
  surnamed       | "한영수 _ 병국"       | []
  abroad         | "Young-soo Dong-soo"  | []
  too_young      | "민호 Young-soo 동수" | []
  skipping       | "영수 동수 상호"      | []
  padded         | "영수 _ _ 병철"       | []
}

// How a family abroad spells those names.
const sounds_alike: [(Str, Str)] = [("Young-soo", "영수"), ("Dong-soo", "동수")]

pub type Back = Int where 1 <= it <= 4

// A name is drawn as the person who first had it.
pub type Step =
  | change(Memory)
  | change_hometown
  | reply(like: Who, in_hanja: Bool)
  | cannot_say
  | say_yes(like: Who?)
  | say_no
  | undo
  | withdraw
  | ask(Back, in_hanja: Bool)
  | ask_about(Back, is_left_out: Bool)
  | add_spellings(Who)
  | propose(Who, has_reason: Bool)
  | drop_proposal
  | confirm
  | update
  | close
  | leave_closed
  | reopen
  | rename(Who, like: Who)
  | toggle_branch(Who)
  | attach(Who, under: Who)
  | detach(Who)
  | remove(Who)
  | toggle_surname
  | toggle_role

// Every line begins in this generation, even one that has been detached.
pub const first_generation = 26

// What the family has said of one generation. Both are empty for a blank.
pub data Said { name: Text = "", hanja: Text = "" }

pub fn Said.shown(self) -> Text {
  if @name != "" and @hanja != "" { "{@name} ({@hanja})" } else { @name + @hanja }
}

pub data Listed { name: Text, parent: Who?, branch: Text, also: List<Text> = [] }
pub data Copied { generation: Int, branch: Text, line: List<(Who, Text)> }
pub type Status = open | asked(Topic) | placed(Copied) | unproven | withdrawn

// The family's side of the model, as it was before a change.
pub data Told {
  names: List<Said>,
  is_from_seoul: Bool,
  forgotten: List<Wanted>,
  denied: List<(Doubt, Denial)>,
}

pub data Model {
  people: Map<Who, Listed> = Map.of(
    Who.all,
    who => (who, Listed { name: who.given, parent: who.parent, branch: who.branch }),
  ),
  has_surname: Bool = false,
  is_registrar: Bool = false,  // whether the applicant has been made one
  names: List<Said> = [Said { name: "영수" }],
  is_from_seoul: Bool = false,
  forgotten: List<Wanted> = [],
  denied: List<(Doubt, Denial)> = [],
  proposed: Who? = none,
  has_reason: Bool = false,
  weighed: List<Who> = [],  // the lines that fitted when it was proposed
  seen: List<Who> = [],     // those that fitted when it was last closed or left closed
  status: Status = :open,
  event_count: Int = 1,             // of those that the family can read
  changes: Map<Int, Told> = Map(),  // by the number of the event that records each
}

// Lists them and their ancestors.
fn Model.line(self, youngest: Who) -> List<Who> {
  listed = @people.get(youngest) else return []
  [youngest] + (listed.parent.map(parent => @line(parent)) else [])
}

fn Model.matches(self, said: Said, who: Who) -> Bool {
  (name, entered) = (said.name, @people[who].name)
  (name == ""
      or name == entered
      or @people[who].also.has(name)
      or (@has_surname and name == "한{entered}"))
    and (said.hanja == "" or said.hanja == who.hanja)
}

fn Model.fits(self, parent: Who) -> Bool {
  line = @line(parent)
  line.size >= @names.size
    and List.filled_by(@names.size, i => @matches(@names[i], line[i])).all(it => it)
}

fn Model.agrees(self, said: Said, who: Who) -> Bool {
  is_alike = sounds_alike.any(((abroad, name)) => said.name == abroad and @people[who].name == name)
  @matches(if is_alike { Said { hanja: said.hanja } } else { said }, who)
}

// The lines that don't fit though every answer agrees, while some other does fit.
pub fn Model.lookalikes(self) -> List<Who> {
  if @fitting().is_empty() or @status is :placed(_) | :withdrawn { return [] }
  Who.all.filter(who => {
    line = @line(who)
    not @fits(who)
      and line.size >= @names.size
      and List.filled_by(@names.size, i => @agrees(@names[i], line[i])).all(it => it)
  })
}

fn Model.may_doubt(self, doubt: Doubt) -> Bool {
  match doubt {
    :left_out(back) => back > 1 and @name_at(back).shown() != "" and @names.size + 1 <= 12
    :one_too_many(back) => back != 1 and back < @names.size
  }
}

// One way to explain a line. `kind` is its number in NOTES.md, and `names` are what then agrees.
pub data Way { who: Who, kind: Int, back: Int, names: List<Said>, topic: Topic? = none }

fn Way.order(self) -> (Int, Int, Int) { (-@names.count(it => it.shown() != ""), @kind, @back) }

fn Model.ways(self, who: Who) -> List<Way> {
  line = @line(who)
  var ways = [Way { who, kind: 1, back: 0, names: @names }].list()
  for i, said in @names {
    (back, before, after) = (i + 1, @names[..i], @names[i + 1..])
    if back <= 2 and not @people.any((child, it) => it.parent == who and @agrees(said, child)) {
      ways.push(Way { who, kind: 2, back, names: after })
    }

    if @may_doubt(:left_out(back)) {
      names = before + [Said {}, copy said] + after
      ways.push(Way { who, kind: 3, back, names, topic: :doubt(:left_out(back)) })
    }

    if @may_doubt(:one_too_many(back)) {
      ways.push(Way {
        who,
        kind: 4,
        back,
        names: before + after,
        topic: :doubt(:one_too_many(back)),
      })
    }

    if i < line.size and not @agrees(said, line[i]) {
      ways.push(Way {
        who,
        kind: 5,
        back,
        names: before + [Said {}] + after,
        topic: :name(Wanted { back }),
      })
    }
  }

  ways.filter(
    way => way.order().0 <= -2
      and way.names.size <= line.size
      and List.filled_by(way.names.size, i => @agrees(way.names[i], line[i])).all(it => it)
  )
}

pub fn Model.near(self) -> List<Way>? {
  if not @fitting().is_empty() or @status is :placed(_) | :withdrawn { return none }
  Who.all
    .filter_map(who => @ways(who).sorted_by(it => it.order()).first().map(it => copy it))
    .sorted_by(it => it.order())
}

// The first page of near lines or of lookalikes.
fn Model.shown_ways(self) -> List<Way> {
  ways = @near() else @lookalikes().map(who => Way { who, kind: 1, back: 0, names: @names })
  ways[..min(4, ways.size)]
}

pub fn Model.reply_to(self, topic: Topic?) -> Denial? {
  match try topic {
    :name(wanted) => if @forgotten.has(wanted) { :unknown } else { none }
    :doubt(doubt) => @denied.last_where(it => it.0 == doubt)?.1
  }
}

pub fn Model.offered(self, topic: Topic?) -> Topic? {
  is_free = @status is :open or (@status is :asked(waiting) and topic != waiting)
  if is_free and @reply_to(topic) is none { topic } else { none }
}

pub fn Model.fitting(self) -> List<Who> { Who.all.filter(who => @fits(who)) }

fn Model.name_at(self, back: Int) -> Said { @names.get(back - 1) else Said {} }

pub fn Model.suggestion(self) -> Wanted? {
  var unnamed = List<Wanted>(), named = List<Wanted>()
  for back in 1..=12 {
    there = @fitting().filter_map(parent => @line(parent).get(back - 1))
    hanja_differ = there.any(who => who.hanja != there[0].hanja)
    if @name_at(back).shown() != "" {
      if hanja_differ { named.push(Wanted { back, in_hanja: true }) }
    } else if there.any(who => @people[who].name != @people[there[0]].name) {
      unnamed.push(Wanted { back })
    } else if hanja_differ {
      unnamed.push(Wanted { back, in_hanja: true })
    }
  }

  (unnamed + named).first_where(
    it => not @forgotten.has(it) and not @forgotten.has(Wanted { back: it.back })
  )
}

pub fn Model.copy_of(self, parent: Who) -> Copied {
  line = @line(parent)
  Copied {
    generation: first_generation + line.size,
    branch: line.map(who => copy @people[who].branch).first_where(it => it != "") else "",
    line: line.map(who => (who, copy @people[who].name)),
  }
}

pub fn Model.is_outdated(self) -> Bool {
  :placed(told) = @status else return false
  not @fits(told.line[0].0) or @copy_of(told.line[0].0) != told
}

pub fn Model.new_lines(self) -> List<Who> {
  @fitting().filter(who => @status is :unproven and not @seen.has(who))
}

pub fn Model.is_to_review(self) -> Bool {
  @status is :open or @is_outdated() or not @new_lines().is_empty()
}

// Gives the model after this step, or none if the step has to be refused.
pub fn Model.after(self, step: Step) -> Model? {
  var next = try @taking(step)
  if step is not :undo and (next.names != @names or next.is_from_seoul != @is_from_seoul) {
    next.changes[next.event_count] = Told {
      names: @names,
      is_from_seoul: @is_from_seoul,
      forgotten: @forgotten,
      denied: @denied,
    }
  }

  if next.is_registrar and next.status is :open | :asked(_) { none } else { next }
}

pub fn Model.before_change(self) -> Told? { @changes.get(@event_count) }

fn Model.taking(self, step: Step) -> Model? {
  is_open = @status is :open | :asked(_)
  match (step, @status) {
    (:change(_) | :change_hometown, :placed(_)) => none
    (:change(memory), _) => {
      names = memory.names.words().list().map(name => Said { name: name.replace("_", "") })
      if names == @names { self } else { @with_names(names).moved_to(:open) }
    }
    (:change_hometown, _) => Model {
      ..self,
      is_from_seoul: not @is_from_seoul,
      proposed: none,
    }.moved_to(if is_open { @status } else { :open })
    (:reply(like, in_hanja), :asked(:name(wanted))) => {
      var names = List.filled_by(max(@names.size, wanted.back), i => @name_at(i + 1))
      edit said = names[wanted.back - 1]
      if in_hanja { said.hanja = like.hanja } else { said.name = like.given }
      @with_names(names).moved_to(:open)
    }
    (:cannot_say, :asked(:name(wanted))) =>
      Model { ..self, forgotten: @forgotten + [wanted] }.moved_to(:open)
    (:cannot_say | :say_no, :asked(:doubt(doubt))) => {
      reply: Denial = if step is :say_no { :no } else { :unknown }
      Model { ..self, denied: @denied + [(doubt, reply)] }.moved_to(:open)
    }
    (:say_yes(like), :asked(:doubt(doubt))) => @recounted(doubt, like).moved_to(:open)
    (:undo, _) => {
      Told { names, is_from_seoul, forgotten, denied } = try @before_change()
      Model { ..self, names, is_from_seoul, forgotten, denied, proposed: none }.moved_to(@status)
    }
    (:ask_about(back, is_left_out), _) if is_open and @may_doubt(doubt_at(back, is_left_out)) =>
      @moved_to(:asked(:doubt(doubt_at(back, is_left_out))))
    (:withdraw, _) if is_open => @moved_to(:withdrawn)
    (:ask(back, in_hanja), _) if is_open => @moved_to(:asked(:name(Wanted { back, in_hanja })))
    (:propose(parent, has_reason), _) if is_open and @may_choose(parent, has_reason) => Model {
      ..self,
      proposed: parent,
      has_reason,
      weighed: @fitting(),
    }
    (:drop_proposal, _) if is_open => Model { ..self, proposed: none }
    (:confirm, _)
      if @proposed is some(parent)
        and @fitting().all(it => @weighed.has(it))
        and @may_choose(parent, @has_reason) => @moved_to(:placed(@copy_of(parent)))
    (:update, :placed(told)) if @is_outdated() and @fits(told.line[0].0) =>
      @moved_to(:placed(@copy_of(told.line[0].0)))
    (:close, _) if is_open => Model { ..self, seen: @fitting() }.moved_to(:unproven)
    (:leave_closed, _) if not @new_lines().is_empty() => Model { ..self, seen: @fitting() }
    (:reopen, :placed(_) | :unproven) => @moved_to(:open)
    (:toggle_role, _) => Model { ..self, is_registrar: not @is_registrar }
    else => @corrected(step)
  }
}

pub fn doubt_at(back: Back, is_left_out: Bool) -> Doubt {
  if is_left_out { :left_out(back) } else { :one_too_many(back) }
}

// Each generation takes along what the family didn't know of it.
fn Model.recounted(self, doubt: Doubt, like: Who?) -> Model {
  var generations =
    List.filled_by(12, i => (@name_at(i + 1), @forgotten.filter(it => it.back == i + 1)))
  match doubt {
    :left_out(back) => generations.insert(
      back - 1,
      if like is some(who) { (Said { name: who.given }, []) } else { (Said {}, [Wanted { back }]) },
    )
    :one_too_many(back) => _ = generations.remove(back - 1)
  }

  generations.truncate(12)
  var next = @with_names(
    generations[..@names.size + if doubt is :left_out(_) { 1 } else { -1 }].map(it => copy it.0)
  )
  next.forgotten = []
  for i, (_, unknown) in generations {
    next.forgotten += unknown.map(it => Wanted { ..it, back: i + 1 })
  }

  next
}

fn Model.may_choose(self, parent: Who, has_reason: Bool) -> Bool {
  @fits(parent) and (has_reason or @fitting() + @lookalikes() == [parent])
}

fn Model.with_names(self, names: [Said]) -> Model {
  if names == @names { return self }
  var next = Model { ..self, names, proposed: none, denied: [] }
  next.forgotten = @forgotten.filter(it => next.name_at(it.back) == @name_at(it.back))
  next
}

fn Model.moved_to(self, status: Status) -> Model {
  proposed = if status is :open | :asked(_) { @proposed } else { none }
  Model { ..self, status, proposed, event_count: @event_count + 1 }
}

// Gives none for a step that isn't a correction, too.
fn Model.corrected(self, step: Step) -> Model? {
  var next = copy self
  match step {
    :rename(who, like) => next.people[who].name = like.given
    :toggle_branch(who) => next.people[who].branch = if @people[who].branch == "" {
      "Gyeongju"
    } else {
      ""
    }
    :attach(who, under) if @people[who].parent == under => {}
    :attach(who, under) => {
      if @line(under).has(who) { return none }
      next.people[who].parent = under
    }
    :detach(who) => next.people[who].parent = none
    :remove(who) if not @people.any((_, it) => it.parent == who) =>
      next.people.retain((other, _) => other != who)
    :add_spellings(youngest) => {
      way = try @shown_ways().first_where(it => it.who == youngest)
      for i, said in way.names {
        who = @line(youngest)[i]
        if not @matches(said, who) { next.people[who].also.push(said.name) }
      }

      if next.people == @people { return none }
    }
    :toggle_surname => next.has_surname = not @has_surname
    else => return none
  }

  if next.has_twins() { return none }
  if next.proposed is some(parent) and not next.fits(parent) { next.proposed = none }
  next
}

fn Model.has_twins(self) -> Bool {
  children = Who.all.filter(who => @people.get(who)?.parent is not none)
  Set.of(children.map(who => (@people[who].parent, @people[who].name, Text(who.hanja)))).size
    < children.size
}

// The page offers no correction for someone who has been removed, and no spellings for a line
// that isn't shown.
pub fn Model.offers(self, step: Step) -> Bool {
  match step {
    :rename(who, _) | :toggle_branch(who) | :detach(who) | :remove(who) => @people.has(who)
    :add_spellings(who) => @shown_ways().any(it => it.who == who)
    :attach(who, under) => @people.has(who) and @people.has(under)
    else => true
  }
}

test "the model finds the lines that were worked out by hand" {
  for memory in Memory.all {
    expect Model {}.after(:change(memory))?.fitting() == memory.fitting
  }
}
