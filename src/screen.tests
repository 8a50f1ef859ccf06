import ./samples { triangle }

test "the forecast gives way to the last move's effect" {
  var round = Round(triangle(), 1)
  expect show(round)
    .contains("MW now  At halftime\nAB    Ash-Bray   closed        1     35   20      40 !\n")
  expect show(round).ends_with("1 minute to go. Throw a switch, or type halftime.")
  round.throw_switch(2)
  expect show(round).contains("BC    Bray-Cole  closed        2     20    -          3 3/4\n")
  expect show(round).ends_with("Type halftime, or undo.")
}

test "a lost round shows the chain of failures, the damage and the switch that mattered" {
  var round = Round(triangle(), 1)
  round.blow_whistle()
  shown = show(round)
  expect shown.contains("The grid fails.\n- AB carries 40 MW, over its limit of 35, and trips.\n")
  expect shown.contains("[Ash] x x x AB* x x x(Bray)")
  expect shown.contains("The switch that mattered most was BC.")
}
