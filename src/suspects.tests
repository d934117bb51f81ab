import ./names_file { for_both, parse }

test "a line is meant for the first entry that fits, and never for one with more spaces" {
  expect find(parse("A = a #1 #2"), for_both(["a #1", "a"])) == [Suspect { number: 1, meant: "a" }]
  expect find(parse("A =  a "), for_both(["a", "a ", " a"])) == [Suspect { number: 1, meant: " a" }]
  expect find(parse("A = a "), for_both([" a", "a  "])) == []
}

test "a line with a million spaces or comments is soon judged" {
  line = "A = {" ".repeat(1_000_000)}a{" #".repeat(1_000_000)}"
  expect find(parse(line), for_both(["a"])) == [Suspect { number: 1, meant: "a" }]
}
