# schemadoc
schemadoc is a Stet package for service authors who need to publish what their data looks like. You
describe each type once, and it writes one JSON Schema document (draft 2020-12).

What callers send often differs from what they get back, so each type has three *views*. Its *input*
is what callers send, its *output* is what the service sends back, and its *patch* changes part of a
value. The views share one definition unless they differ.

## A first document
Put this package in a folder named `schemadoc`. Then make a new project beside that folder, and add
the package to it:

```sh
stet new shop tool empty
cd shop
stet add ../schemadoc local/schemadoc
```

Replace src/main.stet with this program. It declares a `User`, and asks for its input and its
output. The views that you ask for are the document's *roots*.

```stet
import local/schemadoc { field, input, named, output, read_only, record, write_only }

fn main() {
  user = record("User", [
    read_only("id", :integer),
    field("login", :text),
    write_only("password", :text),
  ])

  published = schemadoc.document([user], [input(named("User")), output(named("User"))])
  Console.print(published.json())
}
```

Run it:

```sh
stet run
```

It prints this document, in which only the input has the password, and only the output has the id.

```json
{
  "$schema": "https://json-schema.org/draft/2020-12/schema",
  "anyOf": [
    {
      "$ref": "#/$defs/User-Input"
    },
    {
      "$ref": "#/$defs/User-Output"
    }
  ],
  "$defs": {
    "User-Input": {
      "type": "object",
      "properties": {
        "login": {
          "type": "string"
        },
        "password": {
          "type": "string",
          "writeOnly": true
        }
      },
      "required": [
        "login",
        "password"
      ],
      "additionalProperties": false
    },
    "User-Output": {
      "type": "object",
      "properties": {
        "id": {
          "type": "integer",
          "readOnly": true
        },
        "login": {
          "type": "string"
        }
      },
      "required": [
        "id",
        "login"
      ],
      "additionalProperties": false
    }
  }
}
```

demo/main.stet is a larger program, with a variant, a generic and a recursive type. To see its
document, run `stet run demo/main.stet` in this folder.

## Describing types
### Fields
A field's marks decide how each view has it.

| Field | In an input | In an output | In a patch |
|-|-|-|-|
| `field(name, type)` | Required | Required | Optional |
| `read_only(name, type)` | Not allowed | Required | Not allowed |
| `write_only(name, type)` | Required | Not allowed | Optional |
| with `.optional()`, where it's allowed | Optional | Optional | Optional, and null removes it |
| with `.defaulted(value)`, where it's allowed | Optional, with that `json.Tree` as its default | Required | Optional, and null resets it |
| with `.create_only()` | As without it | As without it | Not allowed |

A write-only field's default is published in its input view, so **don't use a secret as a default.**

A field's type is `:boolean`, `:integer`, `:number`, `:text`, `:anything`, `:list(t)`, `:map(t)` or
`:nullable(t)`. It can also be a declared type, which is written `named(name)`.

### Declarations
| Declaration | Its JSON |
|-|-|
| `record(name, fields)` | An object with those fields and no others |
| `variant(name, "kind", [case("cash"), case("card", fields)])` | An object whose member `kind` names its case |
| `enumeration(name, ["free", "plus"])` | One of those strings |
| `formatted_text(name, "date-time")` | A string in that format |

`.generic(["T"])` gives a declaration parameters, which its fields use as `:parameter("T")`. An
*instance* of it has an argument for each, as in `named("Page", [named("User")])`, which this page
writes as `Page<User>`. `.described(text)` adds a description to a declaration, a case or a field.

### Defaults
A default has to be a value that a caller could send for its field. To fill one in, a client gives
each defaulted field that it leaves out, at any depth, that field's default, and fills that in too.
Read-only fields take no part. That has to end, so `{}` can't be the default of a `Node`'s `next`
that is itself a `Node`.

### Examples
`.with_example(value)` gives a declaration one example, as a `json.Tree`, and replaces any that it
had. Write it as a *stored value*, the way your service keeps it:
- A record has each of its fields, read-only and write-only ones too, and no other member. Only an
  optional field may be left out, so a defaulted one has to be given.
- A variant has its tag member, and that case's fields likewise.
- Whatever it holds is a stored value too. The rest is judged as in a default.

Each of the type's definitions gains `"examples"`, a list that holds the example with its members
sorted, and without the fields that its view hides, at any depth. Fields and roots that refer to the
type gain nothing. If the `User` above is given the example
`{"id": 7, "login": "ann", "password": "made-up"}`, its definitions have these:

| Definition | Its `"examples"` |
|-|-|
| `User-Input` | `[{"login": "ann", "password": "made-up"}]` |
| `User-Output` | `[{"id": 7, "login": "ann"}]` |
| `User-Patch` | `[{"login": "ann", "password": "made-up"}]` |

Inputs and patches do show write-only fields, so **replace real secrets** in a value that you copy
from your store.

A generic's example has to fit each instance that the roots lead to. It's also refused if one
instance's output would show a member that another's leaves out as write-only, as with
`Page<anything>` beside `Page<User>`, whatever the roots' views are.

That only protects a member that one of those instances marks. If `Page<anything>` is the only
`Page` that the roots lead to, its output shows the whole example, even a `password`. The same goes
for a map, and for an `:anything` in a type that isn't generic.

### Formats
Three formats are checked in defaults and examples, at any depth. Their digits are ASCII.

| Format | What it takes |
|-|-|
| `date` | `YYYY-MM-DD`, a real day of the Gregorian calendar in the years 0000 to 9999 |
| `date-time` | A date, `T`, `hh:mm:ss`, an optional fraction such as `.5`, and then `Z`, `+hh:mm` or `-hh:mm`. `T` and `Z` may be lower case. Hours go up to 23 and minutes to 59, in the offset too, and seconds to 60 |
| `uuid` | Groups of 8, 4, 4, 4 and 12 hexadecimal digits, in either case, joined by hyphens |

Any other format takes any string, so `"banana"` passes as an `email`.

## Patches
A patch is in the style of JSON Merge Patch, so a field that's left out is unchanged. For example,
`{"address": {"city": "Oslo"}, "role": null}` changes the city alone, and resets a defaulted role.
- What a field, a nullable or a map holds is a patch too, to any depth. Null removes a map's key.
- A required field gains no null, and nor does a type that's already nullable or is `:anything`.
- A list is replaced whole. Its items, and all that's inside them, are inputs, create-only fields
  included.
- A variant's tag member stays required. A new tag replaces the old case, so don't merge their
  fields.

The document can't know what's stored. A patch that supplies an absent object, or switches to
another case, may leave out fields that the result needs, and can't supply create-only ones. The
schema accepts it, so **your service must check the result** of applying a patch.

Patches have two more limits:
- Null stores a null in a required nullable field, but removes an optional one.
- A caller can still discard a create-only value, by removing the object or replacing the list that
  holds it, or by switching a variant to another case.

## Making the document
`document(declared, roots)` defines what its roots lead to. A root is `input(type)`, `output(type)`
or `patch(type)`. `all_roots(declared)` gives the input and the output of each declaration that
isn't generic, and no patches.

| Call | What it returns |
|-|-|
| `.json()` | The document, as indented text |
| `.tree()` | The same as a `json.Tree`, to which you can add an `$id` or a `title` |
| `.schema_of(root, base)` | One root's schema, such as `{"$ref": "types.json#/$defs/User-Input"}`. `base` is the document's URI, and is optional |

`.schema_of` gives none for a type and view that isn't a root, and also if anything follows the
first `#` of `base`, as in `api.json#/components/types`. `types.json#` means `types.json`. A
document that you put inside another needs its own `$id`, which is then the base.

The document as a whole accepts what *any* root accepts. So check a request or a response against
the schema of its own root.

### Names
A definition's name lists its type from left to right, and then the view if the type's input and
output differ, as in `Pair-list-User-text-Output`. A patch that differs from its input has `-Patch`
there, as in `Page-User-Patch`, and any other uses the input's definition and name. A name doesn't
depend on which views you ask for, so adding a root or an unrelated type never renames one.

### Refusals
`document` fails with a `Refusal`, which has a `place` and a `reason`, and prints as
`Payment: two cases have the tag "card"`. It refuses:
- two cases with one tag, or a case's field that's named like the variant's tag member
- a declaration, a field or a parameter that's declared twice
- an unknown type or parameter, or the wrong number of arguments
- a type's name that's empty, has a hyphen, or is a built-in type's, such as `list`
- a generic type that would expand forever, such as a `Nest<T>` that holds a `Nest<list<T>>`
- a default or an example that breaks the rules above, in a type that the roots lead to

NOTES.md says which mistake is reported when there are several, and has the other fine points.

### Size
There are no limits on size or work, so **don't pass it declarations from people you don't trust.**
Generics can describe a document that's exponentially larger than they are. Twenty that each pass a
`Pair<T, T>` to the next make 16 MB, and each further one doubles that. The work doubles even if a
hidden field keeps them out of the document.

## What's proved
These hold for every call that returns, from your list of declarations to the `json.Tree` that
`.tree()` or `.schema_of()` gives. "At any depth" means through references, cases, lists, maps and
nullables.

These are proved of the schemas:
- **Every reference resolves** to a member of `$defs`. A root gets a schema just when nothing
  follows the first `#` of its `base`. It's up to you that the document is at that URI.
- **Different shapes never share a name.** Views with one name are of the same type, and their one
  definition is right for each of them.
- **An output has no write-only field,** at any depth.
- **A patch can't set what it mustn't,** at any depth: a read-only field, a create-only field
  outside a list, or null in a required field whose type doesn't take null. That doesn't cover
  discarding a value, as described under Patches.
- **Each definition is what you declared.** It has just the fields that its view allows, with each
  parameter replaced by its argument. They're required or optional as in the table of fields, and
  only an input has defaults. A patch adds null just where this page says, and its lists hold
  inputs. Tags, the tag member, formats and descriptions are kept, and records and cases are closed.
- **The document's choices are your roots,** each in its own view.
- **A view has its own definition only if it differs from the input,** in its own fields or in a
  type that they lead to. For an output, that takes a read-only, write-only or defaulted field. For
  a patch, it takes a field that the patch hides or writes differently, and not one inside a list or
  a read-only field. Any other patch has its input's name. Apart from that, a name's suffix is
  always its own view's.

These are proved of your declarations:
- **Colliding tags are refused,** and so is a declaration or a field that's declared twice.
- **Order doesn't matter.** Reordering declarations, fields, cases, tags or roots gives an identical
  document. If one order is accepted, so is every other.

These are proved of examples:
- **An example of the wrong shape is refused,** however deep its mistake lies, in each type or
  instance of a generic that your roots lead to, even through a hidden field. So is one with a
  `date`, a `date-time` or a `uuid` that isn't a real one.
- **An example shows no field that its view hides,** at any depth. An `:anything` has no declared
  fields, so it hides nothing.
- **An output's example has no write-only field of another instance.** Read it as any instance of
  its generic that your roots lead to, and it has none at any depth.
- **A definition has an example just when its declaration does,** and no field, case or root has
  one.

The claims are in schemadoc.stet and proved.stet, and on `Definitions` in src/definitions.stet.
`stet prove --thorough` proves them.

## What's only tested
- Sound declarations get a document at all, with no refusal, panic or endless loop.
- `.json()` spells the tree, which is the `json` library's job, and `$schema` has the right value.
- A default is refused exactly when it doesn't fit its field, formats included, or when filling it
  in would never end. Any other is published as given, with its members sorted.
- A published example is the one you gave, less its hidden fields and with its members sorted, and
  its definition accepts it. Giving examples changes no other byte of the document.
- An example of the right shape is refused only if it would show a write-only field.
- A generic type is refused exactly when it would expand forever.
- The other mistakes are refused, and order doesn't change which of several is reported. A patch
  root is refused just as an input root is, with the same refusal.
- Asking for patches, or marking fields create-only, renames and changes no input or output.
- `record`, `write_only`, `.optional()`, `.create_only()` and the like build what they say.
- The document has no unused definition and lists things in sorted order. A type whose input and
  output differ has its suffix whatever the roots are.

`stet test --thorough --scripts` runs the tests. They generate declarations with every kind of type,
mark, default and description, and read each view back keyword by keyword. They compare the verdicts
on endless expansion and endless defaults with slow models, and those on wrong defaults and examples
with a small validator. They go up to 20,000 types and values 10,000 levels deep, and check that the
work on defaults and examples keeps in step with their size. They also run this page's first
program, and give the demo's document to Python's `jsonschema` where it's installed.
