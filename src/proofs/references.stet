// Escaping works a byte at a time, so a token reads back by induction on the name.

part of references

proof fn token_reads_back(name: [u8]) {
  claim unescaped(name.replace("~", "~0").replace("/", "~1")) == some(name)

  if name.size > 0 {
    token_reads_back(name[1..])
    once = name.replace("~", "~0")

    // The first pass makes one or two bytes of the name's first byte, and the second reads each.
    replaces_first(name, '~', "~0")
    replaces_first(once, '/', "~1")

    // Only a "~" has a second byte for it to read.
    if name[0] == '~' { replaces_first(once[1..], '/', "~1") }
  }
}

proof fn replaces_first(text: [u8], byte: u8, escape: [u8]) {
  require text.size > 0
  claim text.replace([byte], escape)
    == (if text[0] == byte { escape } else { [text[0]] }) + text[1..].replace([byte], escape)
}
