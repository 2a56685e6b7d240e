# Reviews

## 9 January 2027, of c211cc2

One bug was found. Unless it says otherwise, each example has the sample's truck on a real trip, empty in Hyderabad from Monday 1 March 2027 at 8 am, to be home in Nagpur by Friday 5 March. By the real clock it's Monday at 9 am.

### Bug: an open "Add an offer" form changes the broker's dates when another tab starts a trip

- **Input.** In one tab, open "Add an offer" and fill in ₹60,000 for 15 t from Pune to Nagpur, ready from Wed 3 Mar at 8 am and held until Wed 3 Mar at 2 pm. In a second tab, start a real trip that's empty in Pune from Thu 4 Mar at 8 am, to be home by 12 March. Back in the first, press "Weigh it up".
- **The right answer.** The dates stay as he chose them, and the offer is refused, since its hold ended before the trip's clock. Or the form says that the trip has changed, as "Edit offer" does. README.md says that loading is never advised or booked outside the broker's times.
- **What it did.** Both days in the form became Sat 6 Mar, with no message. The offer was saved as held until Sat 6 Mar at 2 pm, and was "Take" at +₹19,070. Taking it booked loading on Saturday, three days after the broker's hold had ended.

### For the owner to decide

Each of these was seen, and none breaks a written rule.

1. **Should the next trip start no earlier than the last one ended?** The form always suggests today at 8 am. Take ₹24,000 for 14 t to Nagpur, then add ₹60,000 for 14 t from Nagpur to Pune, held until Wednesday at 2 pm. It's "Home late". End the trip, whose card says "Home on time: Tue 2 Mar, 6 pm", and press "Plan the next trip" and "Start". With the same deadline, the offer is now "Take" at +₹17,524, counted from Monday at 9 am, when the truck is still in Hyderabad. If he starts it on Tuesday at 6 pm, the suggested 8 am leaves ₹1,500 of crew's pay to be booked for hours that the last trip has paid for.
2. **Should "Pass" be the highlighted button on a held offer that's "Home late"?** That's the very offer that he wants to keep for the next trip, and "Pass" throws it away. The card doesn't say that it could be kept, and to keep it by ending the trip he has to press "Pass on them all".
3. **Should he be asked before a held offer is dropped?** Only Undo brings one back, and a reload clears that.
   - A mistyped start, such as 1 April for 1 March, leaves it behind, and the notice comes afterward.
   - One that he adds to the sample trip goes with no notice when he turns the made-up calls off, as the queue tells him to.
   - One that's held until Tuesday at 2 pm goes with no notice on Monday, when he takes a load that ends on Tuesday at 6 pm. So it isn't there if he's diverted and starts again.
4. **Should a loading time be allowed past the trip's 21st day?** On day 20 of a 21-day trip, the form lists no day after the next one. So he can't enter the next trip's outward load with its true times.
5. **Should the forms say what's wrong with a number?** A weight of 14.50 or 16.25, and a price of 0 or ₹24000, get only "This isn't valid."

### What was tried

All of it was on the built page in Chromium, in India's time zone.

- 128 random sessions on real trips, of about 7,000 steps in all, against a separate working of README.md's rules that has its own routes and forecast. They added, edited, agreed, passed and took offers, waited, drove home, recorded a few loads late, ended trips, began others on earlier and later days, undid, and reloaded as the real clock moved. Every verdict, edge, break-even price, counteroffer, loading time and total agreed.
- Numbers with Indian commas, Devanagari digits and too many decimals. Goods with markup, emoji and control characters. Trips in the years 1, 27, 2026, 9000 and 9001.
- Saved trips that were cut short, empty or against the rules, which were all refused with a warning. Forms left open while another tab booked a load or started a trip.
- Where the second half of a double click lands, for 13 presses at nine screen sizes. On a laptop's screen it can land on "Wait just an hour", and that booked nothing.
- Printing a trip sheet of 161 legs, which had every row and the total. Bringing 100 held offers into a new trip, which took 0.3 s.

Whole practice trips and their comparison were only read, and no other browser or real phone was tried.

## 9 January 2027, a second review, of a601c5b

No new bug was found. The code hasn't changed since the review above, so its bug and its questions are still open. The examples here start as its do.

### For the owner to decide

Each of these was seen, and none breaks a written rule. README.md names the gaps behind 1, 2, 4, 5 and 6.

1. **Should a late record ask when the load really began?** He sets out on Monday at 6 pm with ₹24,000 for 14 t to Pune, and enters it on Tuesday at 3 pm. The only late record is "as begun on Mon 1 Mar, 8 am", which frees the truck ten working hours too soon. ₹33,000 for 15 t from Pune to Nagpur is then "Take" at +₹15,189, though it can't get him home on time. If he gives the first load a "Ready from" of Monday at 6 pm, the second is rightly "Home late", but nothing tells him to.
2. **Should a plan look past two loads, or the card say that it doesn't?** With the deadline on 10 March, add the three offers below. The page says "Counter", "Pass" and "Pass", and hopes for ₹18,549. Taking the three in turn clears ₹32,120 from now, and gets him home on 9 March.
   - ₹29,000 for 15 t from Hyderabad to Bengaluru, held until Monday at 6 pm.
   - ₹30,000 for 10 t from Bengaluru to Kochi, held until Thursday at 2 pm.
   - ₹75,000 for 15 t from Kochi to Nagpur, held until Saturday at 2 pm.
3. **On a real trip, should a wait end when a broker rings?** At 9 am he presses the advised "Wait for the 2 pm calls". At 10 am he's offered ₹30,000 for 14 t to Nagpur, held until 1 pm. The form refuses it, since the trip's clock says 2 pm, and after a reload he can't undo the wait. Without that press, it's "Take" at +₹8,655.
4. **Should a held offer be "Let this one go", when keeping it costs nothing?** ₹17,000 for 14 t to Nagpur, held until Wednesday at 2 pm, is "Pass" on Monday, and that's the highlighted button. If he leaves it and nothing else comes, on Wednesday at 9 am it's "Take" at +₹1,906. So question 2 of the first review goes beyond "Home late".
5. **How should a 21-day trip that runs late be recorded?** The truck is in Kochi on 19 March, to be home by the 21st. The page says to move the deadline, and the form refuses any later day. The run home can only be recorded as begun at the trip's clock, and the card then says "Home on time".
6. **Should he be told more when work isn't saved?**
   - When the browser was killed ten seconds after he took a load, it reopened with ₹0 booked and the offer back in the queue, with no message.
   - With site data blocked, a notice says that changes couldn't be saved. On a laptop's screen it covers "Pass". Once it's dismissed, he can add and take a load with no more warning, and a reload shows the sample.
7. **Should a double press of Enter be ignored, as a double click is?** With a pair in the queue, two presses on "Take this load", 0.15 s apart, booked both loads.
8. **Should a practice trip be compared if he took an offer of his own?** On the sample, add and take ₹2,00,000 for 10 t to Raipur, and drive home. Under "The same days and the same brokers", his ₹1,79,474 stands beside the advice's ₹23,250, though the advice never heard that offer.
9. **Should a form scroll to its complaint?** On a screen of 360 by 640, with the truck at home, fill in just the weight and the price and press Enter. Nothing seems to happen, since "Choose two different towns" is below the screen.

### What was tried

All of it was on the released page in Chromium. The random runs were checked against a separate working of README.md's rules, with its own routes and forecast.

- 402 whole practice trips, of about 3,600 steps and 4,900 offers, with trucks out to the form's limits and dates across a new year and a leap day. A third followed the advice, a third chased the best rate, and the rest haggled, passed, undid and reloaded at random. Every verdict, price, ranked move and town value agreed, as did the sheet's times, tolls and sums, and both rivals in the comparison.
- 92 real trips, of about 2,100 steps, that mixed late records of loads and empty runs with new costs, new deadlines, Undo and a tab waking to a later hour. The books, the unrecorded pay and what the trip would end at all agreed.
- Real, practice and finished trips that were saved by four earlier versions. All opened with the same figures, but a practice trip that was finished in the oldest, 9447af5, is no longer compared.
- Double taps and a held Enter, which each acted once. Undo over 200 steps, and after another tab opened. Four other time zones, one on the day that its clocks change, and three other browser languages.
- Sorting and searching the rates, screens down to 320 pixels wide, and copying and printing the sheet from a phone's screen in dark mode. With the processor slowed six times, starting or ending a 21-day trip took under a second.

Phones were only emulated, and no other browser was tried.
