// The three relatives downstairs.
import json { Json }

pub table Relative | title: Str | show: Str {
  gran             | "Gran"     | "the football"
  dad              | "Dad"      | "the fish documentary"
  pip              | "Pip"      | "the rocket launch"
}

// One value for each relative.
pub data Trio<T> { gran: T, dad: T, pip: T }

pub Trio<T: Json> is Json

pub fn Trio.get(self, relative: Relative) -> edit T {
  match relative {
    :gran => @gran
    :dad => @dad
    :pip => @pip
  }
}

// Every claim about "each relative" goes through `get`, and would miss someone if it did.
pub proof fn each_has_their_own(trio: Trio<Int>) {
  claim (trio.get(:gran), trio.get(:dad), trio.get(:pip)) == (trio.gran, trio.dad, trio.pip)
}
