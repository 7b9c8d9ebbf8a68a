import server/scenarios { TestClient }
import ./applicant_steps {
  cannot_say, change_hometown, change_names, give_name, inquire, own_history, say_yes, undo,
  withdraw,
}
import ./corrections
import ./main { play }
import ./registrar_steps {
  ask_about_doubt, ask_for, enter, parent_of, position_of, propose_line, rename, reviewed,
  set_surnames,
}
import ./scenes { Scene, enter_family, scene }

with scenarios

fn is_proposed(registrar: TestClient, id: Str) -> Bool {
  reviewed(registrar, id).basis.pending is not none
}

test "only a line that fits can be proposed, and one of several needs a reason" {
  play(() => {
    Scene { rae, id, .. } = scene("영수 동수")
    family = enter_family(rae)
    expect propose_line(
      rae,
      id,
      each(family.middle, family.sang_ho, "nobody"),
      reason: "A hunch",
    ) fails e and e.message == "That line doesn't fit the family's answers."
    expect propose_line(rae, id, family.elder, reason: " ") fails e
      and e.message.contains("say why")
    propose_line(rae, id, family.elder, reason: "He was born in 1948.")
    expect reviewed(rae, id).standing is :proposed
  })
}

type Change = fitting_name | hometown | reply | yes | undo | withdrawal

test "any change to the answers cancels a proposal, even if its line still fits" {
  change = each(Change.all)
  play(() => {
    Scene { rae, ann, id } = scene("영수 동수")
    yeong_su = enter(rae, "상호 동수 영수")
    match change {
      :yes => ask_about_doubt(rae, id, :left_out(2))
      :undo => change_hometown(ann, id)
      else => ask_for(rae, id, 3)
    }

    propose_line(rae, id, yeong_su)
    match change {
      :fitting_name => change_names(ann, id, "영수 동수 상호")
      :hometown => change_hometown(ann, id)
      :reply => give_name(ann, id, "상호")
      :yes => say_yes(ann, id)
      :undo => undo(ann, id)
      :withdrawal => withdraw(ann, id)
    }

    expect not is_proposed(rae, id)
    step = change.summary()
    ending: List<(Text, Bool)> = if change is :withdrawal {
      [(step, false)]
    } else {
      [(step, false), ("The new answers canceled the proposal", true)]
    }

    events = reviewed(rae, id).events.map(it => (copy it.summary, it.is_private))
    expect events[events.size - ending.size..] == ending
    expect own_history(ann, id).last()?.summary == step
  })
}

table Change.summary(self) -> Str {
  :fitting_name or :hometown => "Changed the answers"
  :reply                     => "Gave the great-grandparent's name"
  :yes                       => "Replied “Yes” to “Was there another generation between 영수 (the parent) and 동수 (the grandparent)?”"
  :undo                      => "Undid the last change"
  :withdrawal                => "Withdrew the inquiry"
}

test "dropping a surname cancels the proposals that rested on it, and no others" {
  play(() => {
    Scene { rae, ann, id } = scene("한영수 동일")
    family = enter_family(rae)
    other = inquire(ann, "영수 동일")
    set_surnames(rae, "한")
    for each_id in [id, other] { propose_line(rae, each_id, family.middle) }
    set_surnames(rae, "김")
    expect not is_proposed(rae, id) and is_proposed(rae, other)
  })
}

test "a proposal stays if the answers do, and doesn't come back when they're changed back" {
  play(() => {
    Scene { rae, ann, id } = scene("영수 동일")
    family = enter_family(rae)
    propose_line(rae, id, family.middle)
    change_names(ann, id, "영수 동일 _")
    ask_for(rae, id, 3)
    cannot_say(ann, id)
    expect is_proposed(rae, id)

    change_names(ann, id, "영수")
    change_names(ann, id, "영수 동일")
    expect not is_proposed(rae, id)
    expect reviewed(rae, id).events.count(it => it.summary.contains("canceled the proposal")) == 1
  })
}

test "a correction to the register cancels a proposal only if its line no longer fits" {
  play(() => {
    Scene { rae, id, .. } = scene("영수 _ 병국")
    family = enter_family(rae)
    propose_line(rae, id, family.younger)
    father = parent_of(rae, family.younger)
    rename(rae, father, "동주")
    expect is_proposed(rae, id)

    match each(0, 1, 2) {
      0 => rename(rae, family.younger, "영주")
      1 => rae.send(Server.corrections.detach(position_of(rae, father), 29))
      else => rae.send(Server.corrections.remove(position_of(rae, family.younger)))
    }

    expect not is_proposed(rae, id)
  })
}
