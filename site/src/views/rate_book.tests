import test_tabs { css, open_tab, role, wait }

test "a typical offer can be looked up" with test_tabs {
  tab = open_tab("/")
  tab.click(role(:tab, "Rates"))
  tab.type(css("#rates input[type=search]"), "transformers")
  wait(1s)
  expect tab.texts(css("#rates tbody td")).join("|")
    == "Nagpur|Patna|Transformers|16 t|980 km|₹3,600|₹59,000|₹60|Scarce"
}
