// Scripts can't use `expect`, so they check their answers with this.

pub data Mismatch { what: Text }

pub fn confirm(is_right: Bool, what: Str) {
  if not is_right { fail Mismatch { what } }
}
