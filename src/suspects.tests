import ./names_file { parse }

test "a line is meant for the first entry that fits, and never for one with more spaces" {
  expect find(parse("A = a #1 #2"), ["a #1", "a"]) == [Suspect { number: 1, meant: "a" }]
  expect find(parse("A =  a "), ["a", "a ", " a"]) == [Suspect { number: 1, meant: " a" }]
  expect find(parse("A = a "), [" a", "a  "]) == []
}

test "a line with a million spaces or comments is soon judged" {
  line = "A = {" ".repeat(1_000_000)}a{" #".repeat(1_000_000)}"
  expect find(parse(line), ["a"]) == [Suspect { number: 1, meant: "a" }]
}
