part of timing

// Whichever mark stands between two runs of digits, the reader turns it into a colon.
proof fn tidies_to_a_colon(left: [u8], mark: u8, right: [u8]) {
  require left.size > 0 and right.size > 0
  require every c in left + right { '0' <= c <= '9' }
  require mark is ':' | '.' | ',' | ' '

  claim (left + [mark] + right).trim() == left + [mark] + right
  claim (left + [mark] + right).parse_digits(10) is none
  claim (left + [mark] + right).replace(".", ":").replace(",", ":").replace(" ", ":")
    == left + ":" + right

  // Given the point, the prover works out the comma and the space in the same way.
  replaces_the_mark(left, mark, right, '.')
}

proof fn replaces_the_mark(left: [u8], mark: u8, right: [u8], sought: u8) {
  require not left.has(sought) and not right.has(sought)

  claim (left + [mark] + right).replace([sought], ":")
    == left + [if mark == sought { ':' } else { mark }] + right
}
