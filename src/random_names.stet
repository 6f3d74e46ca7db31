// The names of waiting comments, batches and released files.
import codec

const name_bytes = 16

// A name that says nothing about what it names, and is too long ever to come up twice.
pub fn random_name() -> Text uses Random { codec.hex(Random.bytes(name_bytes)) }

// Whether this could be a `random_name` and then the suffix.
pub fn is_random_name(name: Str, suffix: Str) -> Bool {
  digits = name.strip_suffix(suffix) else return false
  digits.size == 2 * name_bytes and digits.bytes.all(digit => digit is '0'..='9' | 'a'..='f')
}
