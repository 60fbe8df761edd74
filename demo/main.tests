test "the demo finds the four riders with credit, and charges the live fare" {
  main()
  lines = Console.print.calls.map(call => call.args.t)
  expect lines.has("Rider 250 is charged 0 cents.")
  expect lines.count(line => line.ends_with("the candidate answered 500 instead of 0")) == 4
  expect lines.last() == "1000 finished: 996 matching, 4 diverging, 0 skipped, 0 pending"
}
