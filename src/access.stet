// Who may see what. The tables are private, so queries and mutations have to get their rows from
// these functions.
import calls
import server/backend { Staff }
import server/private_rows { Reader }
import ./person { Person }
import ./state { State, registrars }

// A caller who may read the registrars' rows. It takes a `Staff` to make one, and the server only
// supplies that for a registrar or an admin.
pub check Registrar { pub readonly id: Text, reader: Reader }

pub fn registrar(staff: Staff) -> Registrar {
  claim result.id == staff.id and result.reader.owner == registrars

  Registrar { id: staff.id, reader: private_rows.read_as(registrars) }
}

pub fn Registrar.person(self, db: State, id: Str) -> Person {
  row = db.register.get(id) else fail calls.not_found("That person is no longer in the register.")
  row.read(@reader) else panic("the registrars own the whole register")
}
