// How far an inquiry has got. Its applicant is shown all of this.
import ./kin { Wanted }

pub data Question { wanted: Wanted, message: Text = "" }

pub type Stage = open | asked(Question) | withdrawn

pub fn Stage.is_closed(self) -> Bool { self is not (:open | :asked(_)) }
