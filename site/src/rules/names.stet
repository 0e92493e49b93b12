// Which names and tags count as the same.
import unicode

pub fn is_same_name(a: Str, b: Str) -> Bool { key_of(a) is some(key) and key_of(b) == key }

// This is never none. It's optional so that claims can call it (`stet doc PROVE-MORE.grows`).
pub fn key_of(name: Str) -> Text? { unicode.name_key(name) }
