// Steps that several page tests share. In a test, the sample trip starts on Monday 1 March 2027.
import test_tabs { BrowserTab, css }

pub fn take_the_oranges(tab: BrowserTab) {
  tab.click(css(".lane", text: "Nagpur → Hyderabad"))
  tab.click("Take this load")
}

pub fn change_setting(tab: BrowserTab, label: Str, text: Str) {
  tab.click("Costs and deadline")
  tab.type(label, text)
  tab.click("Save")
}

pub fn add_offer(tab: BrowserTab, from: Str, to: Str, price: Str) {
  tab.click("Add an offer")
  tab.type("Pick up in", from)
  tab.type("Drop in", to)
  tab.type("Weight, tonnes", "15")
  tab.type("Price to you, ₹", price)
  tab.click("Weigh it up")
}

pub fn go_without_a_load(tab: BrowserTab, move: Str) {
  if tab.is_visible("Pass on them all") { tab.click(css(".no-load")) }
  tab.click(move)
}
