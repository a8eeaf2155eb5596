// Comparing what people type, such as two people's names or two bundles' woods.
import unicode

// It also ignores spaces at either end.
pub fn is_same_ignoring_case(a: Str, b: Str) -> Bool { unicode.name_key(a) == unicode.name_key(b) }
