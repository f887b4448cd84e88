# schemadoc
A Stet package that writes one JSON Schema document (draft 2020-12) from descriptions of records,
variants and generic types. Each type has an input view, for what callers send, and an output view,
for what the service sends back. The two share a definition unless they differ.

Add it with `stet add PATH local/schemadoc`, where PATH is this folder.

```stet
import local/schemadoc { field, input, named, output, read_only, record, write_only }

fn main() {
  declared = [
    record("Address", [field("city", :text)]),
    record("User", [
      read_only("id", :integer),
      write_only("password", :text),
      field("role", :text).defaulted(:text("member")),
      field("address", named("Address")).optional(),
    ]),
    record("Page", [field("items", :list(:parameter("T")))]).generic(["T"]),
  ]

  roots = [input(named("User")), output(named("Page", [named("User")]))]
  Console.print(schemadoc.document(declared, roots).json())
}
```

That document defines `Address`, `Page-User-Output`, `User-Input` and `User-Output`. demo/main.stet
has a variant and a recursive type too. Build it with `stet build demo/main.stet -o tmp/demo`.

## Describing types
| Declaration | Its JSON |
|-|-|
| `record(name, fields)` | An object with those fields and no others |
| `variant(name, "kind", [case("cash"), case("card", fields)])` | An object whose member `kind` names its case |
| `enumeration(name, ["free", "plus"])` | One of those strings |
| `formatted_text(name, "date-time")` | A string in that format |

A field's type is `:boolean`, `:integer`, `:number`, `:text`, `:anything`, `:list(t)`, `:map(t)`,
`:nullable(t)` or `named(name, arguments)`. In a declaration that's `.generic(["T"])`, it can also be
`:parameter("T")`. `.described(text)` adds a description to a declaration, a case or a field.

| Field | In an input | In an output |
|-|-|-|
| `field(name, type)` | Required | Required |
| `read_only(name, type)` | Not allowed | Required |
| `write_only(name, type)` | Required | Not allowed |
| with `.optional()`, where it's allowed | Optional | Optional |
| with `.defaulted(value)`, where it's allowed | Optional, with that `json.Tree` as its default | Required |

## Making the document
`document(declared, roots)` defines what its roots lead to. A root is `input(type)` or `output(type)`,
and `all_roots(declared)` gives both for each declaration that isn't generic.

| Call | What it returns |
|-|-|
| `.json()` | The document, as indented text |
| `.tree()` | The same as a `json.Tree`, to which you can add an `$id` or a `title` |
| `.schema_of(root, base)` | One root's schema, such as `{"$ref": "types.json#/$defs/User-Input"}`. `base` is the document's URI, and is optional |

The document as a whole accepts what *any* root accepts. So check a request or a response against
the schema of its own root.

A definition's name lists its type from left to right, and then the view if the type is split, as in
`Pair-list-User-text-Output`. Adding a root or an unrelated type never renames one.

`document` fails with a `Refusal`, which has a `place` and a `reason`, and prints as
`Payment: two cases have the tag "card"`. It refuses:
- two cases with one tag, or a case's field that's named like the variant's tag member
- a declaration, a field or a parameter that's declared twice
- an unknown type or parameter, or the wrong number of arguments
- a type's name that's empty, has a hyphen, or is a built-in type's, such as `list`
- a generic type that would expand forever, such as a `Nest<T>` that holds a `Nest<list<T>>`
- a default that a caller couldn't send for its field, though a text's format isn't checked

A write-only field's default is published in its input view, so don't use a secret as one.

There are no limits on size, and generics can describe a document that's exponentially larger than
they are. So don't pass it declarations from people you don't trust.

## What's proved
These hold for every call that returns. They go from your list of declarations to the `json.Tree`
that `.tree()` or `.schema_of()` gives.
- **Every reference resolves.** Each `$ref` in a schema, at any depth, names a member of `$defs` once
  its escapes are undone. With a `base`, it points into the document at that URI, which you have to
  get right.
- **Different shapes never share a name.** Two views with one name are of the same type, with the
  same fields and references, and the one schema that's written is right for both.
- **An output has no write-only field.** No walk from an output's schema, through references, cases,
  lists, maps and nullables, meets a field that you declared write-only.
- **Each definition is what you declared.** It has every field that its view doesn't hide, and no
  others, with each parameter replaced by its argument. Fields are required as in the table above,
  and only an input has defaults. Tags, the tag member, formats and descriptions are kept, and
  records and cases are closed.
- **The document's choices are your roots,** each in its own view.
- **Nothing is split needlessly.** A name has `-Input` or `-Output` added only if a chain of declared
  fields leads from its type to one that's read-only, write-only or defaulted. An input's
  name never gets `-Output` added, nor an output's `-Input`.
- **Colliding tags are refused,** and so is a declaration or a field that's declared twice.
- **Order doesn't matter.** Reordering declarations, fields, cases, tags or roots gives an identical
  document. If one order is accepted, no other is refused.

The claims are in schemadoc.stet and proved.stet, and on `Definitions` in src/definitions.stet.

## What's only tested
- That sound declarations get a document at all, with no refusal, panic or endless loop.
- That `.json()` spells the tree, which is the `json` library's job, and the value of `$schema`.
- A default's value: that it fits its field, and that it's published as given, with its members sorted.
- That a generic type is refused exactly when it would expand forever.
- The other refusals, and that order doesn't change which of several mistakes is reported.
- That `record`, `write_only`, `.optional()` and the like build what they say.
- That the document has no unused definition, lists things in sorted order, and gives a split type
  its suffix whatever the roots are.

The tests generate declarations with every kind of type, default and description, and read each
document back keyword by keyword. They compare the verdicts on endless expansion with a slow model,
and those on defaults with a small validator. They also go up to 20,000 types, check that the work on
defaults keeps in step with their size, and give the demo's document to Python's `jsonschema` where
it's installed.
