# schemadoc
A Stet package that writes one JSON Schema document (draft 2020-12) from descriptions of records,
variants and generic types. Each type has an input view, for what callers send, an output view, for
what the service sends back, and a patch view, for changing part of a value. The views share a
definition unless they differ.

Add it with `stet add PATH local/schemadoc`, where PATH is this folder.

```stet
import json
import local/schemadoc { field, input, named, output, patch, read_only, record, write_only }

fn main() {
  ann = json.parse(`{"id": 7, "login": "ann", "password": "made-up", "role": "admin"}`).tree()
  declared = [
    record("Address", [field("city", :text)]),
    record("User", [
      read_only("id", :integer),
      field("login", :text).create_only(),
      write_only("password", :text),
      field("role", :text).defaulted(:text("member")),
      field("address", named("Address")).optional(),
    ]).with_example(ann),
    record("Page", [field("items", :list(:parameter("T")))]).generic(["T"]),
  ]

  roots = [input(named("User")), patch(named("User")), output(named("Page", [named("User")]))]
  Console.print(schemadoc.document(declared, roots).json())
}
```

That document defines `Address`, `Address-Patch`, `Page-User-Output`, `User-Input`, `User-Output`
and `User-Patch`. The patch accepts `{"address": {"city": "Oslo"}, "role": null}`, which changes the
city and resets the role, and rejects `{"login": "ann"}`. demo/main.stet has a variant and a
recursive type too. Build it with `stet build demo/main.stet -o tmp/demo`.

## Describing types
| Declaration | Its JSON |
|-|-|
| `record(name, fields)` | An object with those fields and no others |
| `variant(name, "kind", [case("cash"), case("card", fields)])` | An object whose member `kind` names its case |
| `enumeration(name, ["free", "plus"])` | One of those strings |
| `formatted_text(name, "date-time")` | A string in that format |

A field's type is `:boolean`, `:integer`, `:number`, `:text`, `:anything`, `:list(t)`, `:map(t)`,
`:nullable(t)` or `named(name, arguments)`. In a declaration that's `.generic(["T"])`, it can also be
`:parameter("T")`. `.described(text)` adds a description to a declaration, a case or a field.

Three formats are checked in defaults and examples, at any depth. Their digits are ASCII.

| Format | What it takes |
|-|-|
| `date` | `YYYY-MM-DD`, a real day of the Gregorian calendar in the years 0000 to 9999 |
| `date-time` | A date, `T`, `hh:mm:ss`, an optional fraction such as `.5`, and then `Z`, `+hh:mm` or `-hh:mm`. `T` and `Z` may be lower case. Hours go up to 23 and minutes to 59, in the offset too, and seconds to 60 |
| `uuid` | Groups of 8, 4, 4, 4 and 12 hexadecimal digits, in either case, joined by hyphens |

Any other format takes any string, so `"banana"` passes as an `email`.

| Field | In an input | In an output | In a patch |
|-|-|-|-|
| `field(name, type)` | Required | Required | Optional |
| `read_only(name, type)` | Not allowed | Required | Not allowed |
| `write_only(name, type)` | Required | Not allowed | Optional |
| with `.optional()`, where it's allowed | Optional | Optional | Optional, and null removes it |
| with `.defaulted(value)`, where it's allowed | Optional, with that `json.Tree` as its default | Required | Optional, and null resets it |
| with `.create_only()` | As without it | As without it | Not allowed |

## Patches
A patch is in the style of JSON Merge Patch, so a field that's left out is unchanged.
- What a field, a nullable or a map holds is a patch too, to any depth. Null removes a map's key.
- A required field gains no null, and nor does a type that's already nullable or is `:anything`.
- A list is replaced whole. Its items, and all that's inside them, are inputs, create-only fields
  included.
- A variant's tag member stays required. A new tag replaces the old case, so don't merge their
  fields.

The document can't know what's stored. A patch that supplies an absent object, or switches to
another case, may leave out fields that the result needs, and can't supply create-only ones. The
schema accepts it, so **your service must check the result** of applying a patch.

Patches have two more limits:
- Null stores a null in a required nullable field, but removes an optional one.
- A caller can still discard a create-only value, by removing the object or replacing the list that
  holds it, or by switching a variant to another case.

## Examples
`.with_example(value)` gives a declaration one example, as a `json.Tree`, and replaces any that it
had. Write it once, as a stored value, the way your service keeps it:
- A record has each of its fields, read-only and write-only ones too, and no other member. Only an
  optional field may be left out, so a defaulted one has to be given.
- A variant has its tag member, and that case's fields likewise.
- Whatever it holds is a stored value too. The rest is judged as in a default.

Each of the type's definitions gains `"examples"`, a list that holds the example with its members
sorted. Fields and roots that refer to the type gain nothing. A definition's example leaves out the
fields that its view hides, at any depth, so the program above gives:

| Definition | Its `"examples"` |
|-|-|
| `User-Input` | `[{"login": "ann", "password": "made-up", "role": "admin"}]` |
| `User-Output` | `[{"id": 7, "login": "ann", "role": "admin"}]` |
| `User-Patch` | `[{"password": "made-up", "role": "admin"}]` |

Inputs and patches do show write-only fields, so **replace real secrets** in a value that you copy
from your store.

Examples are checked in the types that the roots lead to. A generic's has to fit each instance.
It's also refused if one instance's output would show a member that another's leaves out as
write-only, as with `Page<anything>` beside `Page<User>`, whatever the roots' views are.

That only protects a member that one of those instances marks. If `Page<anything>` is the only
`Page` that the roots lead to, its output shows the whole example, even a `password`. The same goes
for a map, and for an `:anything` in a type that isn't generic.

## Making the document
`document(declared, roots)` defines what its roots lead to. A root is `input(type)`, `output(type)`
or `patch(type)`. `all_roots(declared)` gives the input and the output of each declaration that
isn't generic, and no patches.

| Call | What it returns |
|-|-|
| `.json()` | The document, as indented text |
| `.tree()` | The same as a `json.Tree`, to which you can add an `$id` or a `title` |
| `.schema_of(root, base)` | One root's schema, such as `{"$ref": "types.json#/$defs/User-Input"}`. `base` is the document's URI, and is optional |

`.schema_of` gives none for a type and view that isn't a root, and also if anything follows the
first `#` of `base`, as in `api.json#/components/types`. `types.json#` means `types.json`. A
document that you put inside another needs its own `$id`, which is then the base.

The document as a whole accepts what *any* root accepts. So check a request or a response against
the schema of its own root.

A definition's name lists its type from left to right, and then the view if the type is split, as in
`Pair-list-User-text-Output`. A patch that differs from its input has `-Patch` there, as in
`Page-User-Patch`, and any other uses the input's definition. Adding a root or an unrelated type
never renames one.

`document` fails with a `Refusal`, which has a `place` and a `reason`, and prints as
`Payment: two cases have the tag "card"`. It refuses:
- two cases with one tag, or a case's field that's named like the variant's tag member
- a declaration, a field or a parameter that's declared twice
- an unknown type or parameter, or the wrong number of arguments
- a type's name that's empty, has a hyphen, or is a built-in type's, such as `list`
- a generic type that would expand forever, such as a `Nest<T>` that holds a `Nest<list<T>>`
- a default that a caller couldn't send for its field
- a default that never ends, such as `{}` for a `Node`'s `next` that's a `Node`
- an example that isn't a stored value of its type, if there's none of the mistakes above
- a generic's example that would show a write-only field in an output, if there's no other mistake

To fill in a default, a client gives each defaulted field that it leaves out, at any depth, that
field's default, and fills that in too. Read-only fields take no part. That has to end for each
default in the types that the roots lead to.

A write-only field's default is published in its input view, so don't use a secret as one.

There are no limits on size or work, and generics can describe a document that's exponentially larger
than they are. Twenty generics that each pass a `Pair<T, T>` to the next make 16 MB, and each further
one doubles that. The work doubles even if a hidden field keeps them out of the document. So don't pass it declarations from people you don't trust.

## What's proved
These hold for every call that returns, from your list of declarations to the `json.Tree` that
`.tree()` or `.schema_of()` gives. "At any depth" means through references, cases, lists, maps and
nullables.

The schemas:
- **Every reference resolves** to a member of `$defs`. A root gets a schema just when nothing
  follows the first `#` of its `base`. It's up to you that the document is at that URI.
- **Different shapes never share a name.** Views with one name are of the same type, and their one
  definition is right for each of them.
- **An output has no write-only field,** at any depth.
- **A patch can't set what it mustn't,** at any depth: a read-only field, a create-only field
  outside a list, or null in a required field whose type doesn't take null. It can still discard a
  value, by removing or replacing the object, list or case that holds it.
- **Each definition is what you declared.** It has just the fields that its view allows, with each
  parameter replaced by its argument. They're required or optional as in the table of fields, and
  only an input has defaults. A patch adds null just where this page says, and its lists hold
  inputs. Tags, the tag member, formats and descriptions are kept, and records and cases are closed.
- **The document's choices are your roots,** each in its own view.
- **A view has its own definition only if it differs from the input,** in its own fields or in a
  type that they lead to. For an output, that takes a read-only, write-only or defaulted field. For
  a patch, it takes a field that the patch hides or writes differently, and not one inside a list or
  a read-only field. Any other patch has its input's name. Apart from that, a name's suffix is
  always its own view's.

Your declarations:
- **Colliding tags are refused,** and so is a declaration or a field that's declared twice.
- **Order doesn't matter.** Reordering declarations, fields, cases, tags or roots gives an identical
  document. If one order is accepted, so is every other.

Examples:
- **An example of the wrong shape is refused,** however deep its mistake lies, in each type or
  instance of a generic that your roots lead to, even through a hidden field. So is one with a
  `date`, a `date-time` or a `uuid` that isn't a real one.
- **An example shows no field that its view hides,** at any depth. An `:anything` has no declared
  fields, so it hides nothing.
- **An output's example has no write-only field of another instance.** Read it as any instance of
  its generic that your roots lead to, and it has none at any depth.
- **A definition has an example just when its declaration does,** and no field, case or root has
  one.

The claims are in schemadoc.stet and proved.stet, and on `Definitions` in src/definitions.stet.

## What's only tested
- That sound declarations get a document at all, with no refusal, panic or endless loop.
- That `.json()` spells the tree, which is the `json` library's job, and the value of `$schema`.
- A default's value: that it fits its field, formats included, and that it's published as given,
  with its members sorted.
- That a default is refused exactly when it doesn't fit, or when filling it in would never end.
- That a published example is the one you gave, less its hidden fields and with its members sorted,
  and that its definition accepts it. That giving examples changes no other byte of the document.
- That an example of the right shape is refused only if it would show a write-only field.
- That a generic type is refused exactly when it would expand forever.
- The other refusals, that order doesn't change which of several mistakes is reported, and that a
  patch root is refused just as an input root is.
- That asking for patches, or marking fields create-only, renames and changes no input or output.
- That `record`, `write_only`, `.optional()`, `.create_only()` and the like build what they say.
- That the document has no unused definition, lists things in sorted order, and gives a split type
  its suffix whatever the roots are.

The tests generate declarations with every kind of type, mark, default and description, and read
each view back keyword by keyword. They compare the verdicts on endless expansion and endless
defaults with slow models, and those on wrong defaults and examples with a small validator. They also
go up to 20,000 types and values 10,000 levels deep, check that the work on defaults and examples
keeps in step with their size, and give the demo's document to Python's `jsonschema` where it's
installed.
