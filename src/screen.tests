import json
import ./label_size { LabelSize }
import ./samples { row }

fn read_screen(root: Str, editions: Str = `{"en":{"direction":"ltr"}}`) -> Screen {
  Screen(json.decode_strict<Element>(root), json.decode_strict<Map<Text, Edition>>(editions))
}

test "boxes are listed in the order that they were written" {
  nodes = read_screen(`{"id":"a","children":[{"id":"b","children":[{"id":"c"}]},{"id":"d"}]}`).nodes
  expect nodes.map(node => "{node.id}{node.children}") == ["a[1, 3]", "b[2]", "c[]", "d[]"]
  expect nodes.map(node => node.parent) == [none, 0, 1, 0]
}

test "a box that contradicts itself is refused" {
  fields = each(
    `"min_width":5,"width":4`,
    `"width":5,"max_width":4`,
    `"min_width":5,"max_width":4`,
    `"min_height":5,"height":4`,
    `"height":5,"max_height":4`,
    `"label":"ok","children":[{"id":"b"}]`,
    `"children":[{"id":"a"}]`,
  )
  editions = `{"en":{"direction":"ltr","labels":{"ok":{"width":1,"height":1}}}}`
  expect read_screen("\{\"id\":\"a\",{fields}}", editions) fails Refusal { code: :bad_screen, .. }
}

test "every edition has to measure every label" {
  editions =
    `{"en":{"direction":"ltr","labels":{"ok":{"width":1,"height":1}}},"fr":{"direction":"ltr"}}`
  expect read_screen(`{"id":"a","label":"ok"}`, editions) fails Refusal {
    message: "edition fr has no size for label ok",
    ..,
  }
}

test "a screen needs an edition that can be asked for" {
  expect read_screen(`{"id":"a"}`, each(`{}`, `{"":{"direction":"ltr"}}`)) fails Refusal {
    code: :bad_screen,
    ..,
  }
}

test "a screen can have 10,000 boxes and no more" {
  editions = Map<Text, Edition>.of_pairs([("en", Edition { direction: :ltr })])
  var root = row("root", List.filled_by(9999, i => Element { id: "{i}" }))
  expect Screen(root, editions).nodes.size == 10_000
  root.children.push(Element { id: "extra" })
  expect Screen(root, editions) fails Refusal { code: :bad_screen, .. }
}

test "each edition can show 100,000 words, and a label that's measured whole is one" {
  long = LabelSize { form: :in_words(List.filled(1000, 1), 1), height: 1 }
  whole = LabelSize { form: :whole(1), height: 1 }
  labels = Map<Text, LabelSize>.of_pairs([("long", long), ("whole", whole)])
  edition = Edition { direction: :ltr, labels }
  editions = Map<Text, Edition>.of_pairs([("en", edition), ("fr", edition)])
  var root = row("root", List.filled_by(100, i => Element { id: "{i}", label: "long" }))
  expect Screen(root, editions).nodes.size == 101
  root.children.push(Element { id: "extra", label: "whole" })
  expect Screen(root, editions) fails Refusal { code: :bad_screen, .. }
}
