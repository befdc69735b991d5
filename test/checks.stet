// What the scripts in this folder share. It has no main, so it isn't run as one of them.

pub fn verify(holds: Bool, rule: Str) {
  if not holds { panic("this doesn't hold: {rule}") }
}
