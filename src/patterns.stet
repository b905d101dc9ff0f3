// Subscribed names, in which `*` stands for any run of characters.

pub fn has_star(pattern: Str) -> Bool { pattern.bytes.has('*') }

// Whether it's a bare `*`, or several, which any name fits.
pub fn is_catch_all(pattern: Str) -> Bool {
  has_star(pattern) and pattern.bytes.all(byte => byte == '*')
}

pub spec fn matches(pattern: Str, name: Str) -> Bool {
  if has_star(pattern) { matches_from(pattern.bytes, 0, name.bytes, 0) } else { pattern == name }
}

// Whether the pattern from `at` on stands for all of the name from `from` on.
spec fn matches_from(pattern: [u8], at: Int, name: [u8], from: Int) -> Bool {
  decreases max(pattern.size - at, 0) + max(name.size - from, 0)

  byte = pattern.get(at) else return from == name.size
  if byte != '*' {
    return name.get(from) == byte and matches_from(pattern, at + 1, name, from + 1)
  }

  matches_from(pattern, at + 1, name, from)
    or (from < name.size and matches_from(pattern, at, name, from + 1))
}

pub fn fits(pattern: Str, name: Str) -> Bool {
  claim result == matches(pattern, name)

  if not has_star(pattern) { return pattern == name }

  // Most names differ before the first star.
  var at = 0
  while pattern.get(at) is some(byte) and byte != '*' {
    invariant matches(pattern, name) == matches_from(pattern.bytes, at, name.bytes, at)

    if name.get(at) != byte { return false }
    at += 1
  }

  fits_from(pattern.bytes, name.bytes, at)
}

// Works back through the pattern, so that many stars don't take exponential time.
fn fits_from(pattern: [u8], name: [u8], start: Size) -> Bool {
  require start <= pattern.size, start <= name.size

  claim result == matches_from(pattern, start, name, start)

  var is_fit = List.filled_by(name.size + 1, from => from == name.size)
  for at in reverse start..pattern.size {
    invariant every from in 0..=name.size { is_fit[from] == matches_from(pattern, at, name, from) }

    if pattern[at] == '*' {
      for from in reverse 0..name.size { is_fit[from] = is_fit[from] or is_fit[from + 1] }
    } else {
      for from in 0..=name.size {
        is_fit[from] = name.get(from) == pattern[at] and is_fit[from + 1]
      }
    }
  }

  is_fit[start]
}
