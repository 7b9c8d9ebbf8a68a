// What the server saves, and the rules that it follows. Rows are held in memory, and each change is
// synced to a log on disk before the reply is sent.
import server/members
import server/private_rows { Private }
import server/saved_state
import server/store
import ./person { Person }
import ./roles { Role }

pub type UserName = Text
  where not it.is_blank() and it.char_count() <= 100, "Enter a name of up to 100 characters."

// The owner of the private rows that only registrars may read. No account has this id.
pub const registrars = "registrars"

pub type State {
  // By user id. Show these to others, and not email addresses.
  pub names: store.Table<Text, UserName> = store.Table(),
  pub register: store.Table<Text, Private<Person>, store.InMemory, RegisterIndexes> = store.Table(),
}

pub State is store.Tables

// Those who have no parent in the register are under "".
pub data RegisterIndexes { parent: store.Index<Text> }

pub RegisterIndexes is store.Indexes<Text, Private<Person>> {
  fn add_keys(edit self, _id: Text, row: Private<Person>) {
    @parent.add(row.read_for_index(@parent).parent_id else "")
  }
}

pub fn State.children_of(self, parent_id: Str?) -> List<Text> {
  @register.all_with_key(it => it.parent, parent_id else "").keys()
}

pub fn State.save_person(edit self, id: Str, take saved: Person) {
  @register.put(id, Private(registrars, saved))
}

pub const database = saved_state.Database<State>.new()

// Users sign in with an email address that they've shown is theirs. Their session is in a cookie.
pub const store_options: saved_state.Options = saved_state.Options {
  members: members.Options {
    token_transport: :cookie,
    names: :confirmed_emails,
    top_role: Role.admin.rank(),  // so that an admin who leaves can be removed by another
  },
}

pub State is saved_state.Stored {
  keeps_members = true
  keeps_jobs = true
  staff_role = Role.registrar.rank()  // The lowest rank for an export that takes `Staff`.

  // This runs after every change, whichever mutation, job or sign-up made it. If a rule is broken,
  // nothing is saved. state.tests breaks each one on purpose.
  fn rules(before: State, after: State, edit tx: saved_state.Tx) {
    State { names, register } = after  // A new table won't compile until it's listed here.
    is_registrar = tx.role >= Role.registrar.rank()

    only_own_name = names.all_changes(before.names, (member_id, _, _) => member_id == tx.user_id)
    tx.guard_rule("only a registrar can set someone else's name", only_own_name or is_registrar)

    same_register = register.all_changes(before.register, (_, _, _) => false)
    kept_register =
      tx.keeps_rule("only registrars change the register", is_registrar or same_register)
    proved require kept_register
  }

  // This runs after every change too, and on all the rows when a new release starts.
  fn invariants(before: State, after: State, edit checks: saved_state.Checks) {
    reader = private_rows.read_as(registrars)
    in_order = after.register.all_changes(before.register, (id, _, _) => {
      after.follows_parent(id, reader)
        and after.children_of(id).all(child_id => after.follows_parent(child_id, reader))
    })

    checks.guard_rule("everyone's parent is in the register, one generation above", in_order)
  }
}

fn State.follows_parent(self, id: Str, reader: private_rows.Reader) -> Bool {
  row = @register.get(id) else return true
  child = row.read(reader) else return false
  parent_id = child.parent_id else return true
  parent = @register.get(parent_id) else return false
  parent.read(reader)?.generation == child.generation - 1
}
