// Tidying a number's spaces loses nothing else.
part of input

proof fn trimming_takes_only_spaces(text: [u8]) {
  claim without_spaces(text.trim()) == without_spaces(text)
}

proof fn replacing_takes_only_spaces(text: [u8]) {
  decreases text.size
  claim without_spaces(text.replace(" ", "")) == without_spaces(text)

  if text.find_bytes(" ") is some(at) { replacing_takes_only_spaces(text[at + 1..]) }
}
