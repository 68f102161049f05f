test "work reads back as it was saved" (work: Work) {
  expect json.try_decode<Work>(json.encode(work)) == work
}
