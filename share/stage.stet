// How far an inquiry has got. Its applicant is shown all of this.
import ./kin { Wanted }

pub data Question { wanted: Wanted, message: Text = "" }

pub data Ancestor { name: Text, hanja: Text, born: Int?, generation: Int }

// Where an applicant belongs. `generation` is their own, and `line` begins with their parent.
pub data Placement {
  parent_id: Text,
  generation: Int,
  branch: Text,
  source: Text,
  line: List<Ancestor>,
}

pub type Stage = open | asked(Question) | placed(Placement) | unproven(message: Text) | withdrawn

pub fn Stage.is_closed(self) -> Bool { self is not (:open | :asked(_)) }

pub const registrars_cant_inquire = "Registrars and admins can read the register, so they can't send an inquiry, or open one of their own again."
