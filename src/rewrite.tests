import ./legend as legends
import ./letters { letters_in }

// The letter b passes from "lead" to "quote".
fn handover() -> Rewrite {
  Rewrite.new(legends.parse("0 urgent\n1 lead\n"), legends.parse("0 urgent\n1 quote\n"))
}

test "both tags are in the side file while a letter passes between them" {
  was = Marks { letters: letters_in("ab"), side: ["quote"] }
  will_be = Marks { letters: letters_in("ab"), side: ["lead"] }
  expect handover().kept(was.letters) == letters_in("a")
  expect handover().bridge(was, will_be) == ["quote", "lead"]
}

test "a tag that's being added by its letter doesn't go through the side file" {
  expect handover().bridge(Marks {}, Marks { letters: letters_in("ab") }).is_empty()
}

test "a renamed tag stays in the side file until its letter is back with the new meaning" {
  marks = Marks { letters: letters_in("b") }
  expect handover().bridge(marks, marks) == ["lead"]
}

test "tags that are removed together all go at one stage" {
  expect handover().bridge(Marks { letters: letters_in("a") }, Marks {}).is_empty()
  expect handover().bridge(Marks { letters: letters_in("ab") }, Marks {}) == ["lead", "urgent"]
  was = Marks { letters: letters_in("a"), side: ["rare"] }
  expect handover().bridge(was, Marks {}) == ["rare", "urgent"]
}
