# Notes

## Open questions about the spec
- Does "sharing the definitions that agree" reach across types? Here it doesn't. A type's two views
  share a definition when they agree, but two types that happen to look alike keep their own names.
- May an object have members that its view doesn't list? Here it may not, so that an output view
  rejects a leaked write-only field. The price is that a client who validates responses needs the
  new document when a field is added.
- Does "declaration order" include the order of fields and cases? Here it does, so the document
  lists them by name, and not as the author wrote them.
- Should a write-only field's default be published? Here it is, in the input view, so a password
  that defaults to `"hunter2"` shows that to every reader. If it were left out, clients would only
  learn that the field is optional.
- Should a default that can never be filled in be refused? Here it isn't. If a `Node`'s `next` is a
  `Node` that defaults to `{}`, that value needs the same default again, without end, and no finite
  output fits `Node-Output`.
- Should a formatted text's default be in its format? Here any string will do, such as `"banana"` for
  a `date`, which a validator that checks formats rejects. Only well-known formats could be checked.
- May a read-only field and a write-only one share a name, as when `owner` is sent as an id and
  comes back as a record? Here that's refused, so a write-only field's name is never in its output.
- Should the document's size have a limit? Here it has none. Twenty generics that each pass a
  `Pair<T, T>` to the next make 16 MB, and each further one doubles that.

## Rules that must always hold
1. Every reference in my document leads to a definition in it.
2. Two different shapes never share a name.
3. A write-only field never appears in an output view, however deeply it's nested. Nor does a
   read-only field appear in an input view, and no other field is lost.
4. A type has two versions only if its views differ.
5. A variant whose tags collide is refused.
6. The order in which I declare things doesn't change the document.

## Other rules
- A type whose views differ keeps its `-Input` or `-Output` even if the roots use only one view.
- Names and tags are compared byte for byte, so `card` and `Card` don't collide.
- A variant or an enumeration with no cases is allowed, and accepts nothing. So is a document with
  no roots.
- A fragment in the `base` given to `schema_of` is dropped, so `types.json#` means `types.json`.
- Of `optional` and `defaulted`, the last one called on a field wins.
- Every declaration is checked, but defaults are checked only in the types that the roots lead to,
  through the fields of either view.
- A default has the shape of an input. An integer's is written in digits alone, so 1.0 is refused.
- A read-only field's default is neither published nor checked.
- A generic type is refused if its instances never end, following the fields of both views together,
  even if no root leads to it. An argument that no field holds, as in a typed link, isn't followed.
- If there are several mistakes, one is reported, and the order of the declarations and of the roots
  doesn't change which.
