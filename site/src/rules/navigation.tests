import ./fixtures { ca, en, es, fr, pl, place, two_phrases }

fn area() -> Area { Area { phrases: ["hello", "maps"], languages: [en, fr, pl] } }

test "up and down go through the plural forms, and stop at the edges" {
  table = two_phrases()
  expect area().beside(table, place("hello", pl), :up) is none
  expect area().beside(table, place("hello", pl), :down) == place("maps", pl, form: :one)
  expect area().beside(table, place("maps", pl), :up) == place("maps", pl, form: :many)
  expect area().beside(table, place("maps", pl), :down) is none
}

test "left and right keep the form where they can, and pass over hidden languages" {
  table = two_phrases()
  expect area().beside(table, place("maps", fr, form: :one), :right)
    == place("maps", pl, form: :one)
  expect area().beside(table, place("maps", pl, form: :few), :left) == place("maps", fr)
  expect area().beside(table, place("maps", en), :left) is none
}

test "the next work passes over cells that wait on another language, and wraps round" {
  table = two_phrases()
  places = Area { phrases: ["hello"], languages: [en, fr, es, ca, pl] }.places(table)
  expect [0, 2, 3, 5].filter_map(start => next_work(table, places, start)) == [1, 2, 1, 1]
}
