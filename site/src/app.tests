import test_tabs { open_tab }
import ./page_helpers { verdicts }

with test_tabs

test "a first visit shows the example, with some trips to repair" {
  expect verdicts(open_tab("/"))
    == ["Balances", "Out by 3", "Out by 5", "Out by 5", "Out by 7", "Balances"]
}
