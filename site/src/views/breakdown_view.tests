import test_tabs { css }
import ../helpers { listed, pasted }
import ../samples/samples

with test_tabs

test "a split can be undone and made again" {
  tab = pasted("It shall log the task and halt if hot.")
  expect tab.is_visible("Each also gets “if hot”.")
  tab.click("Split 2 actions: log the task / halt")
  tab.reload()
  expect listed(tab) == ["REQ-001 It shall log the task and halt if hot."]
  tab.click("Split 2 actions: log the task / halt")
  expect listed(tab) == ["REQ-001 It shall log the task if hot.", "REQ-002 It shall halt if hot."]
}

test "a doubtful split waits for the engineer" {
  tab = pasted("The fan and the pump shall run.")
  expect tab.is_visible("Your call. These may only make sense together.")
  expect not tab.is_checked("Split 2 subjects: The fan / the pump")
  tab.click("Split 2 subjects: The fan / the pump")
  expect listed(tab) == ["REQ-001 The fan shall run.", "REQ-002 The pump shall run."]
}

test "a closing amount waits for the engineer, who is told why" {
  tab = pasted("It shall measure and report the load within 2 kg if hot.")
  expect tab.is_visible("Each also gets “the load if hot”.")
  expect tab.has_text(css(".doubt"), "The closing limit may be meant for every part")
  expect listed(tab).size == 1
  tab.click("Split 2 actions: measure / report")
  expect listed(tab) == [
    "REQ-001 It shall measure the load if hot.",
    "REQ-002 It shall report the load within 2 kg if hot.",
  ]
}

test "a deadline that a split could lose gets a reason, and no switch" {
  tab = pasted("Within 5 ms the fan shall stop and the pump shall start.")
  expect listed(tab).size == 1 and tab.count(css("[role=switch]")) == 0
  expect tab.has_text(css(".held"), "without its deadline")
}

test "alternatives get a reason, and no switch" {
  tab = pasted("It shall log the task and halt or wait.")
  expect listed(tab).size == 1 and tab.count(css("[role=switch]")) == 0
  expect tab.has_text(css(".held"), "It offers alternatives")
}

test "each stage counts its work, and narrows the text to it" {
  set_time_limit(120s)
  tab = pasted(samples.first)
  expect tab.texts(css(".stages strong")) == ["11", "2", "4", "3"]
  expect tab.texts(css(".stages small"))[1..3]
    == ["1 kept whole", "1 switched off · 2 more refused"]
  tab.click(css(".stage-timing"))
  expect tab.texts(css(".passage .clause")) == ["2.1", "3.1", "4.1"]
  tab.click(css(".stage-lists"))
  expect tab.texts(css(".passage .clause")) == ["2.3", "3.1", "4.3"]
  expect tab.texts(css(".column-heads h2"))[1] == "6 of 18 requirements"
}

test "a text or a stage with nothing in it says so" {
  tab = pasted("It is a fine day.")
  expect tab.has_text(css(".alert"), "Nothing here binds anyone")
  tab.click(css(".stage-timing"))
  expect tab.is_visible("This stage found nothing.")
  tab.click("Show all")
  expect tab.texts(css("blockquote")) == ["It is a fine day."]
}

test "phrases after and, and descriptions, are shown with what they belong to" {
  tab = pasted("""
    It shall, on an alarm, log the fault and, by default, restart the task.
    It shall log the fault and, on an alarm, restart the task and notify the host.
    It shall log the time and provide buses, including CAN, SPI and I2C.
    """)
  expect listed(tab) == [
    "REQ-001 It shall, on an alarm, log the fault.",
    "REQ-002 It shall, on an alarm, by default, restart the task.",
    "REQ-003 It shall log the fault and, on an alarm, restart the task and notify the host.",
    "REQ-004 It shall log the time.",
    "REQ-005 It shall provide buses, including CAN, SPI and I2C.",
  ]
  expect tab.count(css("[role=switch]")) == 2
  expect tab.has_text(css(".held"), "A split could leave a duty without all of its condition.")
}

test "a clause that may have no subject waits for the engineer, who is told why" {
  tab = pasted("The monitor shall sample the current and on overcurrent shall trip.")
  expect tab.has_text(css(".doubt"), "whether a later clause has a subject of its own")
  expect listed(tab).size == 1
  tab.click("Split 2 clauses: shall sample the current / on overcurrent shall trip")
  expect listed(tab) == [
    "REQ-001 The monitor shall sample the current.",
    "REQ-002 The monitor on overcurrent shall trip.",
  ]
}

test "what an object contains waits for the engineer, who is told why" {
  tab = pasted("It shall reject a frame containing a bad checksum and a valid header.")
  expect tab.has_text(css(".doubt"), "what one object contains")
  expect listed(tab).size == 1
  tab.click("Split 2 objects: a bad checksum / a valid header")
  expect listed(tab) == [
    "REQ-001 It shall reject a frame containing a bad checksum.",
    "REQ-002 It shall reject a frame containing a valid header.",
  ]
}

test "a closing phrase waits for the engineer, who is told why" {
  tab = pasted("The drive shall stop the motor and apply the brake on an emergency stop signal.")
  expect tab.has_text(css(".doubt"), "The “on” or “at” may be about every part")
  expect listed(tab).size == 1
  tab.click("Split 2 actions: stop the motor / apply the brake on an emergency stop signal")
  expect listed(tab) == [
    "REQ-001 The drive shall stop the motor.",
    "REQ-002 The drive shall apply the brake on an emergency stop signal.",
  ]
}

test "a list that may be of alternatives waits for the engineer, who is told why" {
  tab = pasted("The unit shall support:\n- CAN,\n- SPI or USB.")
  expect tab.has_text(css(".doubt"), "may make alternatives of them all")
  expect listed(tab).size == 1
  tab.click("Expand over 2 items: CAN / SPI or USB")
  expect listed(tab)
    == ["REQ-001 The unit shall support CAN.", "REQ-002 The unit shall support SPI or USB."]
}
