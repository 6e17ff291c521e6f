import ./legend as legends
import ./letters { letters_in }

test "tags come from the letters and the side file, and a letter with no meaning adds none" {
  legend = legends.parse("0 urgent\n1 lead\n2 won\n")
  marks = Marks { letters: letters_in("abz"), side: ["quote", "lead"] }
  expect marks.tags(legend) == ["lead", "quote", "urgent"]
}
