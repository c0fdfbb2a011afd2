// A figure that starts a line stays in its requirement.
import ../tracking/checklist
import ../tracking/helpers as tracking { after }
import ./helpers { placed }

const speeds = "The port shall support these speeds:"

test "each item of a list keeps its figure" {
  expect placed("{speeds}\n10 Mbps\n100 Mbps") == ["{speeds} 10 Mbps.", "{speeds} 100 Mbps."]
  expect placed("The unit shall provide:\n2 CAN ports\n4 UARTs")
    == ["The unit shall provide 2 CAN ports.", "The unit shall provide 4 UARTs."]
  expect placed("The unit shall accept:\n3.3 V\n5 V\n12 V")
    == ["3.3", "5", "12"].map(volts => "The unit shall accept {volts} V.")
}

test "a pass stays with the speed that was tested" {
  var kept = after(["{speeds}\n10 Mbps\n100 Mbps"])
  for row in checklist.rows(kept.in_force(), kept.log) { kept.log.mark(row, :passed) }
  kept.paste("{speeds}\n100 Mbps\n1000 Mbps")
  kept.issue()
  rows = checklist.rows(kept.in_force(), kept.log)
  expect rows.map(row => (row.wording, row.status == :passed))
    == [("{speeds} 100 Mbps.", true), ("{speeds} 1000 Mbps.", false)]
  expect rows[0].label == "REQ-002"
}

test "a sentence that wraps before a figure is whole" {
  source = each(
    "The breaker shall trip if the current exceeds\n2.5 A for more than 10 ms.",
    "The power controller shall carry any continuous load between 1.5 A and\n"
      + "2.5 A unless the override is set.",
  )
  expect placed(source) == [source.replace("\n", " ")]
}

test "a plain clause number is still left out" {
  expect placed("The unit shall log:\n3.1 The time\n3.2 The cause")
    == ["The unit shall log the time.", "The unit shall log the cause."]
  expect placed("The unit shall stop\n3.2 The fan shall run.")
    == ["The unit shall stop.", "[3.2] The fan shall run."]
}
