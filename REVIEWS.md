# Reviews

## 9 January 2027, of c211cc2

One bug was found. Unless it says otherwise, each example has the sample's truck on a real trip, empty in Hyderabad from Monday 1 March 2027 at 8 am, to be home in Nagpur by Friday 5 March. By the real clock it's Monday at 9 am.

### Bug: an open "Add an offer" form changes the broker's dates when another tab starts a trip

- **Input.** In one tab, open "Add an offer" and fill in ₹60,000 for 15 t from Pune to Nagpur, ready from Wed 3 Mar at 8 am and held until Wed 3 Mar at 2 pm. In a second tab, start a real trip that's empty in Pune from Thu 4 Mar at 8 am, to be home by 12 March. Back in the first, press "Weigh it up".
- **The right answer.** The dates stay as he chose them, and the offer is refused, since its hold ended before the trip's clock. Or the form says that the trip has changed, as "Edit offer" does. README.md says that loading is never advised or booked outside the broker's times.
- **What it did.** Both days in the form became Sat 6 Mar, with no message. The offer was saved as held until Sat 6 Mar at 2 pm, and was "Take" at +₹19,070. Taking it booked loading on Saturday, three days after the broker's hold had ended.

### For the owner to decide

Each of these was seen, and none breaks a written rule.

1. **Should the next trip start no earlier than the last one ended?** The form always suggests today at 8 am. Take ₹24,000 for 14 t to Nagpur, then add ₹60,000 for 14 t from Nagpur to Pune, held until Wednesday at 2 pm. It's "Home late". End the trip, whose card says "Home on time: Tue 2 Mar, 6 pm", and press "Plan the next trip" and "Start". With the same deadline, the offer is now "Take" at +₹17,524, counted from Monday at 9 am, when the truck is still in Hyderabad. If he starts it on Tuesday at 6 pm, the suggested 8 am leaves ₹1,500 of crew's pay to be booked for hours that the last trip has paid for.
2. **Should "Pass" be the highlighted button on a held offer that's "Home late"?** That's the very offer that he wants to keep for the next trip, and "Pass" throws it away. The card doesn't say that it could be kept, and to keep it by ending the trip he has to press "Pass on them all".
3. **Should he be asked before a held offer is dropped?** Only Undo brings one back, and a reload clears that.
   - A mistyped start, such as 1 April for 1 March, leaves it behind, and the notice comes afterward.
   - One that he adds to the sample trip goes with no notice when he turns the made-up calls off, as the queue tells him to.
   - One that's held until Tuesday at 2 pm goes with no notice on Monday, when he takes a load that ends on Tuesday at 6 pm. So it isn't there if he's diverted and starts again.
4. **Should a loading time be allowed past the trip's 21st day?** On day 20 of a 21-day trip, the form lists no day after the next one. So he can't enter the next trip's outward load with its true times.
5. **Should the forms say what's wrong with a number?** A weight of 14.50 or 16.25, and a price of 0 or ₹24000, get only "This isn't valid."

### What was tried

All of it was on the built page in Chromium, in India's time zone.

- 128 random sessions on real trips, of about 7,000 steps in all, against a separate working of README.md's rules that has its own routes and forecast. They added, edited, agreed, passed and took offers, waited, drove home, recorded a few loads late, ended trips, began others on earlier and later days, undid, and reloaded as the real clock moved. Every verdict, edge, break-even price, counteroffer, loading time and total agreed.
- Numbers with Indian commas, Devanagari digits and too many decimals. Goods with markup, emoji and control characters. Trips in the years 1, 27, 2026, 9000 and 9001.
- Saved trips that were cut short, empty or against the rules, which were all refused with a warning. Forms left open while another tab booked a load or started a trip.
- Where the second half of a double click lands, for 13 presses at nine screen sizes. On a laptop's screen it can land on "Wait just an hour", and that booked nothing.
- Printing a trip sheet of 161 legs, which had every row and the total. Bringing 100 held offers into a new trip, which took 0.3 s.

Whole practice trips and their comparison were only read, and no other browser or real phone was tried.
