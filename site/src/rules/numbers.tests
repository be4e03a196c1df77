test "a volume is in figures or Roman numerals, with or without its word" {
  for text in ["14", "014", "XIV", "xiv.", "Vol. 14", "Volume XIV", "v14"] {
    expect read_volume(text) == 14
  }

  expect read_volume("V") == 5 and read_volume("VI") == 6
  for text in ["", "Vol.", "-3", "3-4", "IC", "three"] { expect read_volume(text) is none }
}

test "a double issue has two numbers" {
  for text in ["7-8", "7–8", "7/8", "Nos. 7 & 8", "7 and 8", "VII/VIII"] {
    expect read_issue_numbers(text) == (7, 8)
  }

  for text in ["7", "07", "No. 7", "#7", "7a"] { expect read_issue_numbers(text) == (7, 7) }
  expect read_issue_numbers("7-9") == (7, 9)
}

test "numbers that make no sense together are refused" {
  for text in ["", "8-7", "7-7", "7/9", "5/1950", "1-52", "7-", "100000", "Special"] {
    expect read_issue_numbers(text) is none
  }
}

test "a spine leaves off the word, and keeps the figures as entered" {
  expect unlabeled("Volume xXviii", volume_words) == "xXviii"
    and unlabeled("VI", volume_words) == "VI"
  expect unlabeled("Nos. 07 & 08", issue_words) == "07 & 08"
}

test "a label never repeats the word that was entered" {
  expect labeled("vi", "Vol.", volume_words) == "Vol. vi"
  expect labeled("Volume 6", "Vol.", volume_words) == "Volume 6"
  expect labeled("#07", "No.", issue_words) == "#07"
}
