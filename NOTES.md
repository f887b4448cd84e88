# Notes

## Open questions about the spec
- Does "sharing the definitions that agree" reach across types? Here it doesn't. A type's two views
  share a definition when they agree, but two types that happen to look alike keep their own names.
- May an object have members that its view doesn't list? Here it may not, so that an output view
  rejects a leaked write-only field. The price is that a client who validates responses needs the
  new document when a field is added.
- Does "declaration order" include the order of fields and cases? Here it does, so the document
  lists them by name, and not as the author wrote them.

## Rules that must always hold
1. Every reference in my document leads to a definition in it.
2. Two different shapes never share a name.
3. A write-only field never appears in an output view, however deeply it's nested. Nor does a
   read-only field appear in an input view, and no other field is lost.
4. A type has two versions only if its views differ.
5. A variant whose tags collide is refused.
6. The order in which I declare things doesn't change the document.
