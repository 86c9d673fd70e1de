// What the scripts in test/ and slow/ use in place of `expect`, which only a test can have.

pub fn check(holds: Bool, what: Str) {
  if not holds { panic("expected {what}") }
}
