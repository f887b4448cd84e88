# Reviews

## 2027-01-08, at 4db3806
**No bug found.** The review below is of the same code, so I looked where it didn't.

### What I tried
All through callers that aren't committed.
- **Older versions.** 10,000 generated sets of declarations gave the same bytes and refusals as the
  package did before examples (94911de) and before patches (80854f0), once those were taken out.
- **References from another file.** For the same sets, I gave each document an `$id`, and had Python's
  `jsonschema` follow `schema_of` from bases with a query, a fragment or a URN. Names included `..`,
  `a#b`, `\`, `__proto__` and emoji. Each document met the metaschema, and each definition accepted
  its example. My own model agreed on some 430,000 values, and on the place of 1,340 refusals.
- **Other shapes of large input,** at 10,000 and then 40,000: instances of one generic, rings of
  generics, endless ones, typed links, a hub, a dense graph, repeated roots, and wrong roots or
  examples. The time kept in step, and the slowest took 5 s to write 396 MB. A generic with 400
  parameters, and a chain of 400 that each wrap their argument, took under a second.
- **Other places to call it from.** JavaScript and Wasm builds gave the native build's bytes for 3,000
  sets. A document made in a `const` matched one made at run time, and 200 tasks could write one
  document at once. A task took an example nested 9,999 deep.

### For the owner to decide
These add to the seven below. I saw each one, and the worst is first.
1. **A map can carry a secret into an output, as an `:anything` can** (gap 2 below). Give `Page<T>` the
   example `{"items": [{"login": "ann", "password": "hunter2"}]}`, and ask for the outputs of
   `Page<User>` and `Page<map<text>>`. The first drops the write-only password, and the second shows
   it. README.md and NOTES.md warn only of `:anything`.
2. **The whole document accepts a response that leaks a password,** if `User`'s input is a root beside
   its output. With `User`'s patch as a root it accepts `{}` too. README.md says to check against the
   root's own schema, but a caller who hands a validator the whole file gets no warning.
3. **A base's fragment is dropped silently, even when it's a path.** For a document that's embedded at
   `api.json#/components/types`, `schema_of` gives `api.json#/$defs/User-Input`, which isn't there.
   NOTES.md gives the rule, and README.md doesn't.

One more is unlikely to matter. An example nested 1,000 deep aborts a Wasm build, and one 3,000 deep a
JavaScript build, when the stack runs out. Both take 300.

## 2027-01-08, at 50fea86
**No bug found.**

### What I tried
All through a caller that isn't committed.
- 12,000 generated sets of declarations, with generics, recursion, every mark, defaults, examples and
  odd names (`~1`, `%41`, `$ref`, `Input`, quotes, NUL). A model in Python agreed on each refusal, on
  which definitions exist and on each trimmed example. Python's `jsonschema` agreed with it on some
  520,000 good and bad values, each checked against `schema_of` its root.
- Each set again shuffled, without its examples, and without its patches and create-only marks.
  Nothing changed that shouldn't.
- 25,000 and then 100,000 types, fields, cases, tags, roots, and keys in an example or a default. The
  time kept in step, and the slowest took 7 s to write 199 MB. A generic nested 500 deep took 1 s.
- Integers written as `-0`, `1e2`, `1.0` and in 30 digits, and the README's program in a new project.

### For the owner to decide
README.md or NOTES.md names each of these gaps, and I saw each one. The worst is first.
1. **A secret in an example is published.** Give `User`, whose `password` is write-only, the example
   `{"login": "ann", "password": "hunter2"}`. `User-Output` drops the password, but `User-Input` and
   `User-Patch` show it in the same document. The ticket invites authors to copy a value from their
   store, and only a line in the README warns them. A write-only field's default is published too.
2. **An `:anything` can carry that secret into an output.** Give `Page<T>` the example
   `{"items": [that user]}`, and ask for the outputs of `Page<User>` and `Page<anything>`. The first
   drops the password and the second shows it, though no root is an input.
3. **Formats aren't checked.** A `date` with the example `"banana"` is accepted and published, so an
   example can still go stale unnoticed, and a mock server would send it.
4. **A patch can discard a create-only value by switching a variant's case.** If case `a` has a
   create-only `id`, the patch accepts `{"kind": "b"}`. The ticket lets two other ways stand, removing
   the object and replacing the list, and doesn't mention this one.
5. **A patch's example can mean something else when it's sent.** With a nullable `n` that defaults to
   `"x"`, the example `{"n": null}` is published as it is. As a patch, it resets `n` to `"x"`.
6. **A default that never ends is accepted.** If a `Node`'s `next` is a `Node` that defaults to `{}`,
   no value fits `Node-Output`, and there's no warning.
7. **The work has no limit, even where the document is small.** Twenty generics that each pass a
   `Pair<T, T>` to the next, behind a write-only field, take 3 s for an output with one empty
   definition. Each further one doubles that.

One more is harmless. A patch is only compared with its input, as rule 4 says. So a record whose one
field is write-only and create-only gets an `-Output` and a `-Patch` that are identical.
