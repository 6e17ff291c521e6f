test "a legend reads back as it was written" (legend: Legend) {
  expect parse(format(legend)) == legend
}

test "a legend may have gaps, and a tag may have spaces" {
  legend = parse("25 call back\n\n0 $Junk\n")
  expect legend[0] == "$Junk" and legend[1] is none and legend[25] == "call back"
}

test "a line that makes no sense is reported" {
  line = each("26 late", "-1 late", "b late", "1", "1 ", "1 a\tb", "0 again")
  expect parse("0 fine\n{line}\n") fails BadLine { number: 2 }
}
