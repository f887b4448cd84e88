fn message(reason: Reason) -> Text { "{Refusal { place: "Box<text>", reason }}" }

// The other reasons' words are tested where those mistakes are, mostly in catalog.tests.
test message {
  :invalid_default => "Box<text>: its default isn't a value that a caller could send for it"
  :endless_default => "Box<text>: its default never ends"
  :invalid_example => "Box<text>: its example isn't a value of its type"
  :leaking_example => "Box<text>: its example would show a write-only field in an output"
}
