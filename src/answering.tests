// Edits a list of conflicts, as the administrator would. The question has to be there.

pub fn with_answer(list: [u8], word: Str, name: Str) -> List<u8> {
  expect list.contains("\n? {name}\n")
  list.replace("\n? {name}\n", "\n{word} {name}\n")
}

pub fn with_all_answers(list: [u8], word: Str) -> List<u8> {
  expect list.contains("\n? ")
  list.replace("\n? ", "\n{word} ")
}
