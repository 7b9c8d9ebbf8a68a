// How far an inquiry has got. Its applicant is shown all of this.
import bytes { Bytes, InStore }
import ./kin { Topic, Wanted }

pub data Question { topic: Topic, message: Text = "" }

pub Question is Bytes<InStore> {
  version = 2

  fn upgrade(take old: QuestionV1) -> Question {
    Question { topic: :name(old.wanted), message: old.message }
  }
}

// Earlier releases could only ask for a name.
data QuestionV1 { wanted: Wanted, message: Text = "" }

pub QuestionV1 is Bytes<InStore>

pub data Ancestor { name: Text, hanja: Text, born: Int?, generation: Int }

// Where an applicant belongs. `generation` is their own, and `line` begins with their parent.
pub data Placement {
  parent_id: Text,
  generation: Int,
  branch: Text,
  source: Text,
  line: List<Ancestor>,
}

pub type Stage = open | asked(Question) | placed(Placement) | unproven(message: Text) | withdrawn

pub fn Stage.is_closed(self) -> Bool { self is not (:open | :asked(_)) }

pub const registrars_cant_inquire = "Registrars and admins can read the register, so they can't send an inquiry, or open one of their own again."
