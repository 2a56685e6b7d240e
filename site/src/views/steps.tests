// Steps that several page tests share. In a test, the sample trip starts on Monday 1 March 2027.
import test_tabs { BrowserTab, css, open_tab, wait }

pub fn take_the_oranges(tab: BrowserTab) {
  tab.click(css(".lane", text: "Nagpur → Hyderabad"))
  tab.click("Take this load")
}

pub fn change_setting(tab: BrowserTab, label: Str, text: Str) {
  tab.click("Costs and deadline")
  tab.type(label, text)
  tab.click("Save")
}

pub fn add_offer(tab: BrowserTab, from: Str, to: Str, price: Str, tonnes: Str = "15") {
  tab.click("Add an offer")
  tab.type("Pick up in", from)
  tab.type("Drop in", to)
  tab.type("Weight, tonnes", tonnes)
  tab.type("Price to you, ₹", price)
  tab.click("Weigh it up")
}

pub fn go_without_a_load(tab: BrowserTab, move: Str) {
  if tab.is_visible("Pass on them all") { tab.click(css(".no-load")) }
  tab.click(move)
}

// No typical load fits a 6-tonne truck, so all that it can hope for is the empty run home, and
// every figure can be worked out by hand. From Hyderabad to Nagpur, that run costs ₹15,850.
pub fn start_small_in_hyderabad(tab: BrowserTab) {
  change_setting(tab, "Capacity, tonnes", "6")
  tab.click("New trip")
  tab.type("The truck is empty in", "Hyderabad")
  tab.click("Make up calls for practice")
  tab.click("Start")
}

// The sample's truck on a real trip. It's empty in Hyderabad from Monday at 8 am, and has to be
// home in Nagpur by Friday, which is 60 working hours. It's now 9 am.
pub fn open_real_trip() -> BrowserTab {
  tab = open_tab("/")
  tab.click("New trip")
  tab.type("The truck is empty in", "Hyderabad")
  tab.type("Home by 8 pm on", "2027-03-05")
  tab.click("Make up calls for practice")
  tab.click("Start")
  tab
}

// The page is out of sight meanwhile, so that it isn't woken twice a minute.
pub fn put_away_for(tab: BrowserTab, time: Duration) {
  tab.hide()
  wait(time)
  tab.show()
}
