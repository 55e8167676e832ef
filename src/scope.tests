test "a name hides another, and is the latest, only until its block closes" {
  var scope = Scope.new<Int>()
  expect scope.latest() is none
  expect scope.declare("x", 1) and scope.declare("y", 2)
  scope.open_block()
  expect scope.declare("x", 3)
  scope.open_block()
  expect scope.look_up("x") == 3 and scope.look_up("y") == 2 and scope.latest() == 3

  scope.close_block()
  scope.close_block()
  expect scope.look_up("x") == 1 and scope.look_up("z") is none and scope.latest() == 2
  expect not scope.declare("y", 4)
  expect scope.finish().keys() == ["x", "y"]
}
