import ./legend as legends
import ./letters { letters_in }

// The letter b passes from "lead" to "quote".
fn handover() -> Rewrite {
  Rewrite.new(legends.parse("0 urgent\n1 lead\n"), legends.parse("0 urgent\n1 quote\n"))
}

test "both tags are in the side file while a letter passes between them" {
  was = Marks { letters: letters_in("ab"), side: ["quote"] }
  will_be = Marks { letters: letters_in("ab"), side: ["lead"] }
  expect handover().kept(was.letters) == letters_in("a")
  expect handover().bridge(was, will_be) == ["lead", "quote"]
}

test "a tag that's being added by its letter doesn't go through the side file" {
  expect handover().bridge(Marks {}, Marks { letters: letters_in("ab") }).is_empty()
}
