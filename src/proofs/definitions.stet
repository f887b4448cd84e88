// Each entry is made by itself. These show that together they meet the claims on Definitions.

part of definitions

// What Definitions.new is given, and what splitting claims of the outputs and the patches.
spec fn Definer.is_sound(self) -> Bool {
  (every instance, body in @bodies {
    @catalog.is_concrete(instance) and instance is :named(_, _) and body.is_unambiguous()
  })
    and @examples.are_of(@catalog, @bodies)
    and splitting.covers_differences(@split.outputs, @bodies, :output)
    and splitting.is_justified(@split.outputs.keys(), @bodies, :output)
    and splitting.is_justified(@split.patches.keys(), @bodies, :patch)
}

// Whether the split has this view's differences. It may leave out the patches'.
spec fn Definer.covers(self, view: View) -> Bool {
  view != :patch or splitting.covers_differences(@split.patches, @bodies, :patch)
}

// Whether this is the definition of this view of an instance.
spec fn Definer.gives(self, key: TypeView, definition: Definition) -> Bool {
  shown_in = example_view(@split.named_view(key))
  @bodies.get(key.type) is some(body)
    and views.is_view_of(definition.body, body, key.view)
    and definition.body.is_unambiguous()
    and follows_split(key, definition, @split, @bodies)
    and is_described(@catalog, key, definition)
    and @examples.in_view(key.type, shown_in) returns _
    and identical(definition.example, @examples.in_view(key.type, shown_in))
}

spec fn follows_split(
  key: TypeView,
  definition: Definition,
  split: Split,
  bodies: Map<Type, Body>,
) -> Bool {
  definition.name.bytes == names.name_of(key.type, split.named_view(key))
    and bodies.get(key.type) is some(body)
    and (split.sets_apart(key) or identical(definition.body, views.input_of(body)))
}

spec fn Split.sets_apart(self, key: TypeView) -> Bool {
  match key.view {
    :input => false
    :output => @outputs.has(key.type)
    :patch => @patches.has(key.type)
  }
}

// Whether each reference is to an entry, or to one that's still to be made.
spec fn has_all_references(entries: Map<TypeView, Definition>, waiting: [TypeView]) -> Bool {
  every key, definition in entries {
    every next: TypeView {
      if body_refers(definition.body, key.view, next) { entries.has(next) or waiting.has(next) }
    }
  }
}

proof fn entries_are_sound(definer: Definer, entries: Map<TypeView, Definition>) {
  spec catalog = definer.catalog
  spec bodies = definer.bodies
  spec split = definer.split

  require definer.is_sound(), has_all_references(entries, [])
  require every key, definition in entries {
    definer.covers(key.view) and definer.gives(key, definition)
  }

  claim every key, definition in entries { is_named_for_a_difference(key, definition, bodies) } by {
    suffix_is_justified(key, definition, split, bodies)
  }

  claim every key, definition in entries { is_illustrated(catalog, bodies, key, definition) } by {
    if definition.example is some(example) { example_suits_each_view(key, example, split, bodies) }
  }

  claim every a, _ in entries {
    every b, _ in entries {
      if entries[a].name == entries[b].name { are_alike(entries, a, b) }
    }
  }

  namesakes_are_alike(catalog, bodies, split, entries)
}

proof fn suffix_is_justified(
  key: TypeView,
  definition: Definition,
  split: Split,
  bodies: Map<Type, Body>,
) {
  require definition.name.bytes == names.name_of(key.type, split.named_view(key))
  require splitting.is_justified(split.outputs.keys(), bodies, :output)
  require splitting.is_justified(split.patches.keys(), bodies, :patch)
  claim is_named_for_a_difference(key, definition, bodies)
}

proof fn example_suits_each_view(
  key: TypeView,
  example: Tree,
  split: Split,
  bodies: Map<Type, Body>,
) {
  require splitting.covers_differences(split.outputs, bodies, :output)
  require key.view != :patch or splitting.covers_differences(split.patches, bodies, :patch)
  require key.type is :named(_, _)
  require not has_hidden_field(bodies, example, key.type, example_view(split.named_view(key)))
  claim not has_hidden_field(bodies, example, key.type, key.view)

  if has_hidden_field(bodies, example, key.type, key.view) {
    if key.view == :patch {
      example_terms.shared_view_hides_no_more(
        bodies, split.patches, example, key.type, :patch, :input,
      )
    }

    example_terms.shared_view_hides_no_more(
      bodies, split.outputs, example, key.type, :input, :output,
    )
  }
}

proof fn namesakes_are_alike(
  catalog: Catalog,
  bodies: Map<Type, Body>,
  split: Split,
  entries: Map<TypeView, Definition>,
) {
  require splitting.covers_differences(split.outputs, bodies, :output)
  require splitting.covers_differences(split.patches, bodies, :patch)
    or every key, _ in entries { key.view != :patch }
  require every key, definition in entries {
    catalog.is_concrete(key.type)
      and follows_split(key, definition, split, bodies)
      and is_described(catalog, key, definition)
      and every next: TypeView {
        if body_refers(definition.body, key.view, next) { entries.has(next) }
      }
  }

  require every a, first in entries {
    every b, second in entries {
      if identical(a.type, b.type) and split.named_view(a) == split.named_view(b) {
        identical(first.example, second.example)
      }
    }
  }

  claim every a, _ in entries {
    every b, _ in entries {
      if entries[a].name == entries[b].name { are_alike(entries, a, b) }
    }
  }

  prove every a, _ in entries {
    every b, _ in entries {
      if entries[a].name == entries[b].name {
        identical(a.type, b.type)
          and (a.view == b.view or not (split.sets_apart(a) or split.sets_apart(b)))
      }
    }
  } by {
    names.names_are_unique(
      catalog.declarations,
      a.type,
      split.named_view(a),
      b.type,
      split.named_view(b),
    )
  }
}
