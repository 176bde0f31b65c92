import messages

with Intl = messages.English {}

test "a long list names three words and counts the rest" {
  expect few(["ASH", "ELM", "FIR", "OAK"]) == "ASH, ELM, FIR, and OAK"
  expect few(["ASH", "ELM", "FIR", "OAK", "YEW"]) == "ASH, ELM, FIR, and 2 more"
}
