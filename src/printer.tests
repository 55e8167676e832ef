type Case = (Stdout.write_unbuffered, Loss?)

test "a write that a signal canceled is made again" {
  (answer, loss) = each<Case>((:done, none), (:torn(1), :unread))
  Stdout.write_unbuffered.answer_next(:canceled)
  Stdout.write_unbuffered.answer_next(answer)
  expect print("x = 1\n") == loss and Stdout.write_unbuffered.calls.size == 2
}

test "any other write is made just once, so no line is repeated" {
  (answer, loss) = each<Case>(
    (:done, none),
    (:torn(1), :unread),
    (:failed(:closed), :closed),
    (:failed(:full), :full),
    (:failed(:too_large), :failed),
  )

  Stdout.write_unbuffered.answer_next(answer)
  expect print("x = 1\n") == loss and Stdout.write_unbuffered.calls.size == 1
}
