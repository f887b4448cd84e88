# schemadoc
A Stet package that writes one JSON Schema document from descriptions of records and variants, with
an input view and an output view of each.
