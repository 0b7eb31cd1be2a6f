const sample: List<Passage> = [
  Passage { depth: 0, text: "I am unhappy.  Is size > 5 now?" },
  Passage { depth: 1, text: "Is it café au lait?" },
  Passage { depth: 1, text: "    run(it,   now)", is_preformatted: true },
]

// Describes a span as "passage.offset passage.offset".
fn place(choice: Choice) -> Text {
  Span { start, end } = Index(sample).span(choice)
  "{start.passage}.{start.offset} {end.passage}.{end.offset}"
}

expect place(:whole) == "0.0 3.0"
expect place(:latest) == "0.0 1.0"
expect place(:passage(1)) == "1.0 2.0"
expect place(:passages(1, 2)) == "1.0 3.0"

test "a passage that isn't there is refused" {
  number = each(-1, 3, Int.max_value())
  expect place(:passage(number)) fails :no_such_passages(number, number)
  expect place(:phrase_in(number, "Is")) fails :no_such_passages(number, number)
  expect place(:passages(2, 1)) fails :no_such_passages(2, 1)
}

test "a phrase is found however it's spaced, even across passages" {
  expect place(:phrase(" unhappy.\nIs ")) == "0.5 0.18"
  expect place(:phrase("now? Is it")) == "0.27 1.6"
  expect place(:phrase("lait?")) == "1.15 2.0"
}

test "a phrase is widened to whole words" {
  expect place(:phrase("happy")) == "0.5 0.15"
  expect place(:phrase("é")) == "1.6 1.12"
}

test "an excerpt doesn't begin with a mark, or split a preformatted line" {
  expect place(:phrase("> 5")) == "0.18 0.27"
  expect place(:phrase("it, now")) == "2.0 3.0"
}

test "a phrase has to occur exactly once" {
  expect place(:phrase("Is")) fails :ambiguous_phrase("Is")
  expect place(:phrase_in(1, "Is")) == "1.0 1.3"
  expect place(:phrase_in(1, "size")) fails :phrase_not_found("size")
  missing = each("tea", "", " ")
  expect place(:phrase(missing)) fails :phrase_not_found(missing)
}

test "occurrences that overlap are ambiguous too" {
  index = Index([Passage { depth: 0, text: "no no no" }])
  expect index.span(:phrase("no no")) fails :ambiguous_phrase("no no")
}
