test "a question that an earlier release saved still asks for its name" {
  wanted = Wanted { back: 3, in_hanja: true }
  expect Question.upgrade(QuestionV1 { wanted, message: "An aunt may know." })
    == Question { topic: :name(wanted), message: "An aunt may know." }
}
