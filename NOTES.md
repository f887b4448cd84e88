# Notes

## Open questions about the spec
None.

## Rules that must always hold
1. Every reference in my document leads to a definition in it.
2. Two different shapes never share a name.
3. A view has no field that it hides, at any depth, in its schema or in its example, and it loses
   no other.
   - An input hides read-only fields.
   - An output hides write-only fields. Its example also never shows a member that's write-only in
     another instance of its generic that my roots lead to.
   - A patch hides read-only and create-only fields, except that its lists hold inputs.
4. A patch never lets a caller send null for a required field whose type doesn't take null, at any
   depth.
5. A type's input and output are two versions only if they differ, and its patch has a version of
   its own only if it differs from the input.
6. A variant whose tags collide is refused.
7. The order in which I declare things doesn't change the document.
8. Asking for patches, or marking fields create-only, never renames or changes an input's or an
   output's definition. Examples never add or rename a definition, or change what one accepts.
9. A wrong example in a type that my roots lead to is refused, however deep its mistake lies.
10. Every published default can be filled in, and every `date`, `date-time` and `uuid` in a
    published default or example is a real one.

## Other rules
Declarations:
- Names, tags and formats are compared byte for byte. So `card` and `Card` don't collide, and the
  format `Date` takes any string.
- A read-only field and a write-only one may not share a name.
- Of `optional` and `defaulted`, the last one called on a field wins.
- A variant or an enumeration with no cases is allowed, and accepts nothing. So is a document with
  no roots.

The document:
- Two types that happen to look alike keep their own definitions. A patch is compared only with its
  input, so a type's `-Output` and `-Patch` may be alike too.
- Fields and cases are listed by name, and `"examples"` is the last member of a definition.
- Objects are closed, so a client that validates responses needs the new document when a field is
  added.

Defaults and examples:
- An integer is written in digits alone, so 1.0 is refused.
- A `date-time` may have a 60th second in any minute, and not just where a leap second falls.
- A read-only field's default is neither published nor checked.
- A patch's example keeps its nulls, even where sending one would remove a field or a map's key, or
  reset a default.
- Members are sorted 10,001 levels down, which is deeper than `json` reads. A Wasm or JavaScript
  build has less stack, and may abort on a value that's over 300 levels deep.

Refusals:
- Every declaration is checked, even if no root leads to it. Only defaults and examples depend on
  the roots.
- What a root or a generic leads to is found through the fields of all views together. So a wrong
  default refuses a patch that would never publish it. An argument that no field holds, as in a
  typed link, isn't followed.
- If there are several mistakes, one is reported, and the order of the declarations and of the roots
  doesn't change which. The last four kinds are, in order, wrong defaults, defaults that never end,
  wrong examples, and examples that would show a write-only field. Within each of those, it's the
  one whose place sorts first.
- A default that needs an endless one never ends either, so its place may be the one reported,
  though it isn't part of the loop.
- The place of an example that would show a write-only field is the generic's name.
