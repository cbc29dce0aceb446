// How long the builder and the roadie keep trying.
import ./builder/builder
import ./rules/tip
import ./rules/tour { SetNumber }

// No set is known to fail, and hardly any search. So this is a port, by which a test can have the
// builder or the roadie give up.
pub port Patience {
  drafts(number: SetNumber) pure -> Int
  longest_plan() pure -> Int
}

pub data UsualPatience {}

pub UsualPatience is Patience {
  fn drafts(self, _number: SetNumber) -> Int { builder.most_drafts }
  fn longest_plan(self) -> Int { tip.longest_plan }
}
