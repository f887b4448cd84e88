# Reviews

## 2027-01-08, at 50fea86
**No bug found.**

### What I tried
All through a caller that isn't committed.
- 12,000 generated sets of declarations, with generics, recursion, every mark, defaults, examples and
  odd names (`~1`, `%41`, `$ref`, `Input`, quotes, NUL). A model in Python agreed on each refusal, on
  which definitions exist and on each trimmed example. Python's `jsonschema` agreed with it on some
  520,000 good and bad values, each checked against `schema_of` its root.
- Each set again shuffled, without its examples, and without its patches and create-only marks.
  Nothing changed that shouldn't.
- 25,000 and then 100,000 types, fields, cases, tags, roots, and keys in an example or a default. The
  time kept in step, and the slowest took 7 s to write 199 MB. A generic nested 500 deep took 1 s.
- Integers written as `-0`, `1e2`, `1.0` and in 30 digits, and the README's program in a new project.

### For the owner to decide
README.md or NOTES.md names each of these gaps, and I saw each one. The worst is first.
1. **A secret in an example is published.** Give `User`, whose `password` is write-only, the example
   `{"login": "ann", "password": "hunter2"}`. `User-Output` drops the password, but `User-Input` and
   `User-Patch` show it in the same document. The ticket invites authors to copy a value from their
   store, and only a line in the README warns them. A write-only field's default is published too.
2. **An `:anything` can carry that secret into an output.** Give `Page<T>` the example
   `{"items": [that user]}`, and ask for the outputs of `Page<User>` and `Page<anything>`. The first
   drops the password and the second shows it, though no root is an input.
3. **Formats aren't checked.** A `date` with the example `"banana"` is accepted and published, so an
   example can still go stale unnoticed, and a mock server would send it.
4. **A patch can discard a create-only value by switching a variant's case.** If case `a` has a
   create-only `id`, the patch accepts `{"kind": "b"}`. The ticket lets two other ways stand, removing
   the object and replacing the list, and doesn't mention this one.
5. **A patch's example can mean something else when it's sent.** With a nullable `n` that defaults to
   `"x"`, the example `{"n": null}` is published as it is. As a patch, it resets `n` to `"x"`.
6. **A default that never ends is accepted.** If a `Node`'s `next` is a `Node` that defaults to `{}`,
   no value fits `Node-Output`, and there's no warning.
7. **The work has no limit, even where the document is small.** Twenty generics that each pass a
   `Pair<T, T>` to the next, behind a write-only field, take 3 s for an output with one empty
   definition. Each further one doubles that.

One more is harmless. A patch is only compared with its input, as rule 4 says. So a record whose one
field is write-only and create-only gets an `-Output` and a `-Patch` that are identical.
