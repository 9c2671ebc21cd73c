part of request

spec fn is_word(word: [u8]) -> Bool {
  word.size > 0 and every byte in word { not byte.is_space() }
}

proof fn first_word(indent: [u8], word: [u8], rest: [u8]) {
  require indent == "" or indent == " ", is_word(word), rest.size == 0 or rest[0] == ' '
  claim (indent + word + rest).word_list() == [word] + rest.word_list()

  line = indent + word + rest
  end = indent.size + word.size
  prove line[indent.size] == word[0]
  prove line.word_start(0) == indent.size
  prove rest.size == 0 or line[end] == ' '
  prove line.word_end(indent.size + 1) == end
  prove line[indent.size..end] == word
  prove line[end..] == rest
}

proof fn three_words(indent: [u8], a: [u8], b: [u8], c: [u8]) {
  require indent == "" or indent == " ", is_word(a), is_word(b), is_word(c)
  claim (indent + a + " " + b + " " + c).word_list() == [a, b, c]

  first_word(" ", c, "")
  first_word(" ", b, " " + c)
  first_word(indent, a, " " + b + (" " + c))
}
