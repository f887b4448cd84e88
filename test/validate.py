#!/usr/bin/env python3
"""Gives the demo's document to someone else's validator, which doesn't share our assumptions."""

import json
import os
import subprocess
import sys
import tempfile
import unittest

try:
    from jsonschema import Draft202012Validator as Validator
    from referencing import Registry, Resource
except ImportError:
    with open(os.environ["SKIP_FILE"], "w") as skip:
        skip.write("needs Python's jsonschema, 4.18 or later")
    sys.exit(0)

with tempfile.TemporaryDirectory() as folder:
    demo = os.path.join(folder, "demo")
    subprocess.run(["stet", "build", "demo/main.stet", "--dev", "-o", demo], check=True)
    DOCUMENT = json.loads(subprocess.check_output([demo]))

SENT = {"email": "ann@example.com", "password": "hunter2", "address": None}
RETURNED = {"id": 1, "email": "ann@example.com", "plan": "free", "address": {"city": "Oslo"}}


def accepts(name, value):
    registry = Registry().with_resource("shop.json", Resource.from_contents(DOCUMENT))
    return Validator({"$ref": f"shop.json#/$defs/{name}"}, registry=registry).is_valid(value)


def page_with(payment):
    wallet = {"methods": [], "fallback": {"methods": [{"kind": "cash"}, payment]}}
    return {"items": [RETURNED | {"wallet": wallet}], "next": None}


class Shop(unittest.TestCase):
    def test_the_document_follows_the_metaschema(self):
        Validator.check_schema(DOCUMENT)

    def test_the_document_accepts_only_its_roots(self):
        self.assertTrue(Validator(DOCUMENT).is_valid(SENT))
        self.assertFalse(Validator(DOCUMENT).is_valid({"city": "Oslo"}))

    def test_an_input_rejects_a_read_only_field(self):
        self.assertTrue(accepts("Customer-Input", SENT))
        self.assertFalse(accepts("Customer-Input", SENT | {"id": 1}))

    def test_an_output_requires_a_defaulted_field(self):
        without_plan = {name: value for name, value in RETURNED.items() if name != "plan"}
        self.assertTrue(accepts("Customer-Output", RETURNED))
        self.assertFalse(accepts("Customer-Output", without_plan))

    def test_an_output_rejects_a_nested_write_only_field(self):
        card = {"kind": "card", "last4": "4242"}
        self.assertTrue(accepts("Page-Customer-Output", page_with(card)))
        self.assertFalse(accepts("Page-Customer-Output", page_with(card | {"number": "4242" * 4})))

    def test_the_tag_chooses_the_case(self):
        self.assertTrue(accepts("Payment-Input", {"kind": "card", "number": "1"}))
        for wrong in [{"kind": "cash", "number": "1"}, {"kind": "card"}, {"kind": "iou"}, {}]:
            self.assertFalse(accepts("Payment-Input", wrong))

    def test_a_patch_changes_part_of_a_value(self):
        for change in [{}, {"address": {"postcode": None}}, {"plan": None, "wallet": None}]:
            self.assertTrue(accepts("Customer-Patch", change))

    def test_a_patch_protects_fields(self):
        hidden = [{"id": 1}, {"email": "ann@example.com"}]
        for wrong in hidden + [{"password": None}, {"address": {"city": None}}]:
            self.assertFalse(accepts("Customer-Patch", wrong))

    def test_a_patch_replaces_a_list_with_complete_inputs(self):
        def with_method(payment):
            return {"wallet": {"fallback": {"methods": [payment]}}}

        self.assertTrue(accepts("Customer-Patch", with_method({"kind": "card", "number": "1"})))
        self.assertFalse(accepts("Customer-Patch", with_method({"kind": "card"})))

    def test_each_definition_accepts_its_example(self):
        for name in ["Customer-Input", "Customer-Output", "Customer-Patch", "Email"]:
            [example] = DOCUMENT["$defs"][name]["examples"]
            self.assertTrue(accepts(name, example))


unittest.main()
