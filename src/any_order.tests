// An applicant and a registrar take steps in any order, and a plain model says what must come of
// it.
import calls { Edit, Seen }
import server/scenarios { Reply }
import ./decisions { Scene, basis, scene, version }
import ./desk { reviewed }
import ./inquiries { own, remembering }
import ./main { play }

// The three men called Yeong-su, and what a family might remember.
type Man = elder | middle | younger

table Memory | names: Str    | fitting: List<Man> {
  father     | "영수"        | [:elder, :middle, :younger]
  dong_su    | "영수 동수"   | [:elder, :younger]
  dong_il    | "영수 동일"   | [:middle]
  cheongju   | "영수 _ 병철" | [:elder, :middle]
  mistaken   | "영수 병철"   | []
}

type Step = change(Memory) | withdraw | ask | propose(Man) | confirm | close | reopen
type Steps = List<Step> where it.size <= 12
type Status = open | placed(Man) | unproven | withdrawn

data Model { memory: Memory = :father, proposed: Man? = none, status: Status = :open }

// Gives the model after this step, or none if the step has to be refused.
fn Model.after(self, step: Step) -> Model? {
  match (step, @status) {
    (:change(_), :placed(_)) => none
    (:change(memory), _) => if memory == @memory { self } else { Model { memory } }
    (:withdraw, :open) => Model { memory: @memory, status: :withdrawn }
    (:ask, :open) => self
    (:propose(man), :open) if @memory.fitting.has(man) => Model { ..self, proposed: man }
    (:confirm, :open) => Model { memory: @memory, status: :placed(try @proposed) }
    (:close, :open) => Model { memory: @memory, status: :unproven }
    (:reopen, :placed(_) | :unproven) => Model { memory: @memory }
    else => none
  }
}

fn id_of(setting: Scene, man: Man) -> Text {
  match man {
    :elder => setting.family.elder
    :middle => setting.family.middle
    :younger => setting.family.younger
  }
}

fn take_step(setting: Scene, step: Step) -> Reply {
  Scene { rae, ann, id, .. } = setting
  seen = basis(rae, id)
  match step {
    :change(memory) => {
      change = Edit.of(own(ann, id).answers, remembering(memory.names))
      ann.post_call(Server.inquiries.change(id, change))
    }
    :withdraw => ann.post_call(Server.inquiries.withdraw(version(ann, id)))
    :ask => rae.post_call(Server.decisions.ask(seen, 4, false, ""))
    :propose(man) =>
      rae.post_call(Server.decisions.propose(seen, id_of(setting, man), "The years."))
    :confirm => rae.post_call(Server.decisions.confirm(seen))
    :close => rae.post_call(Server.decisions.close_unproven(seen, "Sorry."))
    :reopen => rae.post_call(Server.decisions.reopen(seen, "Sorry."))
  }
}

fn check_agrees(setting: Scene, model: Model) {
  review = reviewed(setting.rae, setting.id)
  expect review.comparison.lines.map(it => copy it.parent_id)
    == model.memory.fitting.map(man => id_of(setting, man))
  expect review.basis.pending?.placement.parent_id == model.proposed.map(man => id_of(setting, man))
  stage = own(setting.ann, setting.id).stage
  match model.status {
    :open => expect not stage.is_closed()
    :placed(man) => expect stage is :placed(told) and told.parent_id == id_of(setting, man)
    :unproven => expect stage is :unproven(_)
    :withdrawn => expect stage is :withdrawn
  }
}

test "whatever the order of the steps, the server agrees with the model" (first: Man, steps: Steps)
    with scenarios {
  set_time_limit(5m)
  play(() => {
    setting = scene(Memory.father.names)
    var model = Model {}

    // Starting from a proposal makes it likelier that a drawn step confirms or cancels one.
    for step in [Step.propose(first)] + steps {
      next = model.after(step)
      expect take_step(setting, step).status() == if next is none { 400 } else { 200 }
      if next is some(changed) { model = changed }
      check_agrees(setting, model)
    }
  })
}
