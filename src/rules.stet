// The tests behind `State.rules` and `State.invariants`, which give each its name. Each compares
// the State before a change with the State after it. They can read every private row, so main.stet
// lets nothing else call them.
import server/private_rows { Private }
import ./state { State }

fn opened<T: Copy>(stored: Private<T>?) -> T? {
  row = try stored
  row.read(private_rows.read_as(row.owner))
}

pub fn leaves_register(before: State, after: State) -> Bool {
  after.surnames == before.surnames
    and after.register.all_changes(before.register, (_, _, _) => false)
}

pub fn generations_are_in_order(before: State, after: State) -> Bool {
  after.register.all_changes(before.register, (id, _, _) => {
    follows_parent(after, id) and after.children_of(id).all(child => follows_parent(after, child))
  })
}

fn follows_parent(db: State, id: Str) -> Bool {
  child = opened(db.register.get(id)) else return true
  parent_id = child.parent_id else return true
  opened(db.register.get(parent_id))?.generation == child.generation - 1
}

pub fn inquiries_stay_with_applicants(before: State, after: State) -> Bool {
  after.inquiries.all_changes(before.inquiries, (_, was, now) => {
    was is none or now?.owner == was?.owner
  })
}

pub fn answers_are_own(before: State, after: State, user_id: Str) -> Bool {
  after.inquiries.all_changes(before.inquiries, (_, was, now) => {
    opened(was)?.answers == opened(now)?.answers or now?.owner == user_id
  })
}
