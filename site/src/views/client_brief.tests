import test_tabs { css, open_tab }
import ../helpers { open_sketch }

with test_tabs

test "the brief shows the example's assumptions and stages" {
  tab = open_tab("/")
  tab.click("Agreed: Facade without Energy model")
  tab.click("Brief for the client")
  expect tab.texts(css(".summary"))
    == ["16 tasks in 5 stages, with 3 loops broken by 5 assumptions."]
  expect tab.texts(css(".brief .badge"))
    == ["To confirm", "To confirm", "Agreed", "To confirm", "To confirm"]
  expect tab.texts(css(".brief li"))[3].contains("A heat pump draws on the lake.")
  expect tab.texts(css(".brief dd"))[2..4] == [
    "Facade → Daylight study → Lighting → Energy model → Heating Foundations",
    "Finishes → Cost plan",
  ]
  tab.click("Close")
  expect tab.count(css(".brief")) == 0
}

test "the brief is copied as plain text" {
  tab = open_sketch([".s..", "w...", "m...", "...."])
  tab.click("Brief for the client")
  tab.click("Copy as text")
  expect tab.copied() == """
    Sketch
    4 tasks in 2 stages, with 1 loop broken by 1 assumption.

    ASSUMPTIONS

    1. B starts without A [To confirm]
       The assumption is still to be written.
       If it's wrong, revisit B, A.

    WORK ORDER
    {work_order_note}

    Stage 1
    - B → A
    - D

    Stage 2
    - C

    """
}

test "a brief with no loops says so" {
  tab = open_sketch(["."])
  tab.click("Brief for the client")
  expect tab.texts(css(".summary")) == ["1 task in 1 stage, with no loops and nothing to assume."]
  expect tab.texts(css(".brief h3")) == ["Work order"]
}
