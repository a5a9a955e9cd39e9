// Finds the names of features in a lesson's words.
import ./features { Id }

// Returns a feature that the text names, other than within a listed feature's name. `owner` is
// given a part of the text in lower case, and returns a feature that has had it as its name. That
// has to be a listed one if there is one.
pub fn unlisted_in(text: Str, listed: [Id], owner: fn(Str) -> Id?) -> Id? {
  lower = text.lower_ascii()
  var listed_until = 0
  for start in 0..lower.size {
    if is_in_word(lower, start - 1) { continue }

    // Only the longest match here matters, since the others are part of it. One that ends
    // inside a listed feature's name doesn't count.
    first_end = max(start, listed_until) + 1
    last_end = min(start + features.max_name_size, lower.size)
    for end in reverse first_end..=last_end {
      if is_in_word(lower, end) { continue }
      feature = owner(lower.slice(start, end) else continue) else continue
      if not listed.has(feature) { return feature }
      listed_until = end
      break
    }
  }

  none
}

fn is_in_word(text: Str, at: Int) -> Bool {
  text.get(at) is some(byte) and (byte.is_letter() or byte.is_digit())
}
