// A reference is a JSON Pointer (RFC 6901) in a URI's fragment, so both escape the name in turn.

part proofs/references

// The document's URI, which is empty for a reference that goes in the document itself. A URI has
// only one fragment, and the pointer needs it, so nothing may follow a "#" here.
pub type Base = Text where it.cut('#').1 is none | some("")

pub fn reference_to(name: Str, base: Base) -> Text {
  claim name_in(result, base) == some(name.bytes)

  token = name.replace("~", "~0").replace("/", "~1")
  proof token_reads_back(name)
  (address, _) = base.cut('#')
  "{address}#/$defs/{token.percent_encode()}"
}

// The member of "$defs" that a client looks up, or none if the reference is malformed or leads
// somewhere else. A client splits a URI at its first "#", and what's before that names a document.
// It follows the pointer from the top of that document, so that's where `base` has to lead.
pub spec fn name_in(reference: [u8], base: [u8]) -> List<u8>? {
  opaque
  (address, some(fragment)) = reference.cut('#') else return none
  start = "/$defs/".bytes
  if not is_top_of(address, base) or not start.is_prefix_of(fragment) { return none }
  rest = fragment[start.size..]
  if rest.any(c => c is not 'a'..='z' | 'A'..='Z' | '0'..='9' | '-' | '.' | '_' | '~' | '%') {
    return none
  }

  unescaped(try rest.percent_decoded(false))
}

// An empty fragment points at the whole document.
spec fn is_top_of(address: [u8], uri: [u8]) -> Bool { uri == address or uri == address + ['#'] }

spec fn unescaped(token: [u8]) -> List<u8>? {
  match token {
    [] => some([])
    ['~', '0', ..] => ['~'] + (try unescaped(token[2..]))
    ['~', '1', ..] => ['/'] + (try unescaped(token[2..]))
    ['~' | '/', ..] => none
    [first, ..] => [first] + (try unescaped(token[1..]))
  }
}
