// Every record is known by a name that its team chose, so that a PUT can be repeated safely.

const name_bytes = ascii_set("abcdefghijklmnopqrstuvwxyz0123456789.-_")

// A name is lower case, so that one host can't be recorded twice under two spellings, and be
// charged twice. It can go in a URL as it is.
pub type Name = Text
  where is_name(it),
    "must be 1 to 100 lower-case letters, digits, dots, dashes or underscores, and not begin with a dot"

fn is_name(text: Str) -> Bool {
  1 <= text.size <= 100 and not text.starts_with(".") and text.bytes.all(b => name_bytes.has(b))
}

expect is_name("esx-01.example_2")
expect not is_name(each("", "ESX", "a b", "a/b", "..", "é"))
expect is_name("a".repeat(100)) and not is_name("a".repeat(101))
