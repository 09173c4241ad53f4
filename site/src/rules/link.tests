expect write_turns([12, 12, 0, 23]) == "180,180,0,345"

test "turns read back as they were written" (turns: List<Heading>) {
  expect read_turns(write_turns(turns)) == turns
}

test "one entry that isn't written just so spoils the whole list" {
  entry = each("", "100", "360", "-15", "-0", "+15", "090", "00", " 90", "90.0", "90°", "north")
  expect read_turns(each("{entry},180", "180,{entry}", "180,{entry},90")) is none
}
