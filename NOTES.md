# Notes

## Open questions about the spec
None.

## Rules that must always hold
1. Every reference in my document leads to a definition in it.
2. Two different shapes never share a name.
3. A write-only field never appears in an output view, however deeply it's nested. Nor does a
   read-only field appear in an input view, and no other field is lost from either.
4. A type's input and output are two versions only if they differ, and its patch has a version of
   its own only if it differs from the input.
5. A variant whose tags collide is refused.
6. The order in which I declare things doesn't change the document.
7. However deeply it's nested, a patch never lets a caller set a read-only field, set a create-only
   field outside a list, or send null for a required field whose type doesn't take null. Every other
   field can be set.
8. Asking for patches, or marking fields create-only, never renames or changes an input's or an
   output's definition. A document with no patch in it is what it was before patches, byte for byte.
9. A wrong example in a type that my roots lead to is refused, however deep its mistake lies.
10. Examples never add or rename a definition, or change what one accepts. A document without them
    is what it was before examples, byte for byte.
11. A definition's example has no field that its view hides, at any depth, and loses nothing else.
    Inside a list, a patch's example holds inputs.
12. If any instance that my roots lead to takes a member of an example as write-only, no output's
    copy of that example shows it.
13. Every `date`, `date-time` and `uuid` in a published default or example is a real one.
14. Every published default can be filled in.

## Other rules
- Only the views of one type share a definition. Two types that happen to look alike keep their own
  names.
- An object may have no member that its view doesn't list. So a client who validates responses needs
  the new document when a field is added.
- Fields and cases are listed by name, and not as the author wrote them.
- A write-only field's default is published in the input view, even if it's a secret.
- A default that needs an endless one never ends either, so its place may be the one reported,
  though it isn't part of the loop.
- A format's name is compared byte for byte, so a `Date` takes any string.
- A `date-time` may have a 60th second in any minute, and not just where a leap second falls. Its
  offset's hours go up to 23 and its minutes to 59.
- A read-only field and a write-only one may not share a name.
- The document's size has no limit. Twenty generics that each pass a `Pair<T, T>` to the next make
  16 MB, and each further one doubles that.
- A type whose views differ keeps its `-Input` or `-Output` even if the roots use only one view.
- A patch that's the same as its input goes by the input's name, even if no root is an input.
- A patch is compared with its input as the two are written. So a read-only field never makes them
  differ, whatever it holds or is marked, and nor does what's inside a list.
- A patch root is refused exactly when an input root of that type is, with the same refusal. So a
  wrong default refuses it, though it publishes none, even behind a create-only field.
- Names and tags are compared byte for byte, so `card` and `Card` don't collide.
- A variant or an enumeration with no cases is allowed, and accepts nothing. So is a document with
  no roots.
- A `base` with a fragment gives no schema even for a root that needs no reference, such as a text.
- Of `optional` and `defaulted`, the last one called on a field wins.
- Every declaration is checked, but defaults and examples are checked only in the types that the
  roots lead to, through the fields of any view.
- A default has the shape of an input. An integer's is written in digits alone, so 1.0 is refused.
- A read-only field's default is neither published nor checked.
- An example is checked whole, even the fields that no root's view shows.
- A generic's example is refused for showing a write-only field even if no root is an output, or
  only a hidden field leads to one of the two instances. The place is the generic's name.
- A patch's example keeps its nulls, even where sending one would remove a field or a map's key.
- The members of a default or an example are sorted 10,001 levels down, which is deeper than `json`
  reads.
- `"examples"` is the last member of a definition.
- A generic type is refused if its instances never end, following the fields of all views together,
  even if no root leads to it. An argument that no field holds, as in a typed link, isn't followed.
- If there are several mistakes, one is reported, and the order of the declarations and of the roots
  doesn't change which. The last four kinds are, in order, wrong defaults, defaults that never end,
  wrong examples, and examples that would show a write-only field. Within each of those, it's the
  one whose place sorts first.
