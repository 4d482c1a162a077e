// How the programs in test/ say that a rule is broken.

pub data Broken { rule: Text }

pub fn check(holds: Bool, rule: Str) {
  if not holds { fail Broken { rule } }
}
