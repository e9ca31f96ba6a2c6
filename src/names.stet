// The kinds of text that callers send.

// The name of an account, an app, a build or a platform. It can go in a URL as it is.
pub type Name = Text
  where is_name(it),
    "must be 1 to 100 letters, digits or marks from . _ -, and begin with a letter or a digit"

fn is_name(text: Str) -> Bool {
  1 <= text.size <= 100
    and text[0] is not '.' | '_' | '-'
    and text.bytes.all(byte => byte.is_letter() or byte.is_digit() or byte is '.' | '_' | '-')
}

expect is_name("v1.2-rc_3") and is_name("a".repeat(100))
expect not is_name(each("", "..", "a/b", "a b", "é", "a".repeat(101)))

pub type Names = Text
  where it.split(',').all(name => is_name(name)), "must be valid names, with commas between"

// A function's name, or its place in the source. C++ templates make for long names.
pub type Symbol = Text
  where 1 <= it.size <= 4096 and not it.has(0), "must be 1 to 4096 bytes, with no NUL"

// Why a lead excused a chain, or set a baseline.
pub type Reason = Text
  where not it.is_blank() and it.size <= 2000, "must be 1 to 2000 bytes, and not blank"
