# Reviews

## 8 January 2027, of commit 2299b3a

Three bugs were found, each seen on the page in Chromium. None breaks a proved rule.

In the cases below, today is Monday 1 March 2027, the calendar is the whole of 2027, and the desk manages 4 a day. Dates are in 2027, and each contract ended on 31 December 2026.

### Bugs, worst first

**1. A CSV file's spares in hand are dropped without a word if their heading is spelled another way.** Sales has a batch of 20 with 5 spares in hand. Open this file, whose last heading is the form's own label:

    model,department,phones,contract_end,last_update,monthly_fee,new_price,usable_percent,Spares in hand
    Elm,Sales,20,2026-12-31,2028-06-30,10.00,300.00,70,5

- **Right answer:** 5 in hand, or else a refusal or a warning that names the column. The ticket gives 0 to a file without the column and to a blank cell, but this one has a ninth column with 5 in it. Anyone who has an older sheet types this heading by hand, and a slip in another heading, such as `Model`, is refused by name.
- **What it did:** it said only "Opened fleet.csv. Undo brings back what you had.", and saved 0 in place of the 5. The pool is "Empty on 365 days", and All phones is 20, not 25. `Spares_in_hand`, `spares in hand` and `spare_in_hand` do the same. The table of batches has no column that would show the loss.

**2. Stretch to fit says that there's no room when there is.** Sales has 60 phones with a last update on 31 December, and two waves of 30, from 7 to 11 June and from 21 June to 2 July. Depot has 20 with a last update on 30 June, and a wave of 20 from 14 to 18 June. Select Sales wave 1, which is 10 short, and press Stretch to fit.

- **Right answer:** a wave that fits, such as 2 to 11 June. The desk is idle from today to 4 June, and the button does move a wave's start in other plans. Typing 2 June as the first day gives 80 of 80 replaced, and no wave loses a phone.
- **What it did:** it said "There's no room to stretch it. Move it, or ask for fewer phones.", and left 70 of 80.

**3. Undo forgets all but the last 200 changes.** Open a plan's file over your own plan, select a wave, and press the right and left arrow keys 100 times each. Then press Undo until it's disabled.

- **Right answer:** your own plan. The page said "Undo brings back what you had", and README.md says that changes can be undone until the page is reloaded or another tab changes the plan. If a limit is wanted, README.md should give it.
- **What it did:** it stopped after 200 steps, on the opened plan, and the earlier one was gone.

### For the owner to decide

These look deliberate, or README.md names them, but each could hurt.

1. **Should the + button and Add wave allow for other departments' waves?** Depot has 40 phones with a last update on 30 June, and a wave of 40 from 22 February to 5 March, which has begun. Sales has 20 phones and no wave. Its + button picks 1 to 5 March, though the desk is idle from 8 March on. If Sales' last update is on 30 April, Depot's wave drops to 20 of 40, without the message that Stretch to fit gives. If it's on 30 September, the new wave gets 0 of 20.
2. **Should Stretch to fit make phones late when an earlier start wouldn't?** Sales has 30 phones with a last update on 11 June, a wave of 30 from 7 to 11 June, and a freeze from 14 June to 30 September. It's stretched to 5 October, for 1,256 phone-days unsupported. From 2 to 11 June there would be none.
3. **Should a slow wave that has begun hold up its whole department?** Sales has 100 phones with a last update on 30 April, and a wave of 10 from 22 February to 30 June. Suggest waves starts the other 90 on 1 July, for 7,085 phone-days unsupported, beside a desk that's nearly idle. Nothing says that shortening the first wave would help.
4. **Should Suggest waves say when it deletes a wave and draws none in its place?** Sales has 20 phones with updates until June 2028, and a wave from 8 to 12 March. The plan goes from 20 of 20 replaced to 0 of 20.
5. **Should spares in hand outlast their batch's updates?** This is README.md's open question. With a last update on 31 December 2026, 5 in hand show as recycled, and the pool is "Empty on 365 days".

One message is in a programmer's words. A CSV file with semicolons and a price of 1.200 is rightly refused, but the page says "so set RecordOptions.decimal_mark".

### What else was tried, with no fault found

- **The proved figures, in Chromium.** On 60 random plans with special days and spares in hand, the five totals, the most in the pool, its days empty or short, and All phones matched a separate model written in Python.
- **Suggest waves,** on 54,000 random plans of up to 14 batches in 7 departments, with and without begun waves and special days. It never panicked, cost a kept wave a phone, changed on a second press or was less safe than with ended contracts. With no begun wave, no phone was late while the desk had room for it. With no special days, no wave fell short before the calendar's end.
- **Files.** Sheets with short, long and blank rows, a repeated header, stray quotes, and names that look like formulas or numbers. Plans that were cut short, or had overlapping waves, backward dates, repeated ids or a freeze of no department. Each was read rightly, or refused.
- **The page.** Numbers such as 1,200 and 12,50 in English, German and French, four time zones, Ctrl+Z in an open form, the batch's form on a phone, and the marks beneath the months' names. Dragging and several tabs were only read in the code and its tests.
- **Size.** With 500 batches, 52,555 phones and 100 special days over four years, opening the plan, suggesting waves and pricing one's moves took about 10 seconds in all.

## 8 January 2027, a second review, of commit f4bf8cd

This one looked where the first didn't: dragging, several tabs, the fees of suggested waves, and a plan as time passes. Two more bugs were found, each seen in Chromium. Neither breaks a proved rule. The code hasn't changed since the first review, so its three bugs are still open.

The cases have the same today, calendar, desk and contracts as above, unless they say otherwise. The window is 1,440 wide.

### Bugs, worst first

**1. Clicking or dragging a short wave takes hold of the next one instead.** The calendar is the one that a new plan gets, 1 March 2027 to 30 September 2028. Sales has two batches of 20, with last updates on 30 September and 29 October. Press its + button twice, which gives waves from 1 to 5 March and from 8 to 12 March. Then click the middle of the first with the mouse, or drag it 60 pixels to the right.

- **Right answer:** the click selects Sales wave 1, and the drag moves it. README.md says "Drag a wave to move it".
- **What it did:** the click selected Sales wave 2, and the Delete key then deleted wave 2. The drag left wave 1 where it was, and shrank wave 2 to the one day of 12 March. The plan went from 40 of 40 replaced to 24 of 40, with 5,392 phone-days unsupported.
- With the same two waves in June, five of the first one's seven pixels belong to the second, and the other two stretch its start. So none moves it. Zooming in gets round it, and Undo mends the plan.

**2. Suggest waves pays a small exit fee where waiting would make no phone late.** Depot has 90 phones, with a contract to 15 July and a last update on 16 July. Sales has 110, with a contract to 23 September, a last update on 10 August, and a freeze from 25 May to 29 June. Both fees are $20 a month. Press Suggest waves.

- **Right answer:** no more than $8,040 in fees. README.md doesn't promise the cheapest plan, but it does say "A batch waits for its contract to end unless that would make a phone later", and that a batch may pause for another.
- **What it did:** $8,080, with Depot's last 2 phones in a wave of their own on 2 July. Select that wave, and the page itself says "Go 2 weeks later and save $40". After that move, all 200 are still in time.

### For the owner to decide

These look deliberate, or README.md names them, but each could hurt.

1. **Should Suggest waves keep the plan that's there, or warn, when its new one is less safe?** It can spoil its own earlier suggestion. Enter these batches, and press it on 1 March, for 0 phone-days unsupported and $2,760 in fees. Change nothing, and press it again on 25 March. That gives 403 phone-days and $3,000, and says "The waves are redrawn for security first". A later press was less safe on 5 of 3,216 random plans.

   | Department | Phones | Contract ends | Last update | Fee a month |
   |-|-|-|-|-|
   | Sales | 10 | 4 June | 25 April | $30 |
   | Sales | 90 | 18 March | 5 May | $10 |
   | Sales | 80 | 7 August | 25 June | $10 |
   | Depot | 100 | 30 March | 1 June | $30 |

2. **Should deleting a batch that has been replaced come with a warning?** Sales has 20 phones with a last update on 30 June, and 20 with one on 30 September. A wave from 1 to 5 February replaced the first 20. Delete that batch to tidy up, and the February wave takes the other 20, which nobody has replaced. The page shows 20 of 20, and "Nothing. No phone goes without updates". Its message says only that the batch was deleted.
3. **Should Suggest waves send the batch with the lower fee early?** Sales has 120 phones at $30 a month, with a contract to 31 July and a last update on 31 May. Depot has 120 at $30, with both on 31 July. Care has 160 at $10, with a contract to 30 June and a last update on 31 July. The suggestion costs $23,160 in fees. These waves are as safe, for $20,440: 104 of Care from 15 March to 19 April, Sales from 20 April to 31 May, the rest of Care from 1 to 18 June, and Depot from 21 June to 30 July. Pressing Suggest waves replaces them with the dearer plan.
4. **Should Stretch to fit say when it empties a wave of its own department?** Sales has 40 phones with a last update on 30 July and 20 with one on 30 December. Its waves are 40 from 7 to 11 June, and 20 from 5 to 9 July. Depot has 40 with a last update on 30 September, and a wave of 40 from 5 to 16 July. Stretch Sales wave 1, and Sales wave 2 goes from 20 of 20 to 0 of 20, with no message. The plan as a whole does gain 20.
5. **Should a department's capitals be correctable?** "hr" has two batches. Change each to "HR" and save, and both stay "hr", with no message.
6. **Should a touch screen say "Drag here to draw a wave"?** A finger never draws one, even at 1,280 wide, where the calendar doesn't scroll sideways. It does move one.

Two smaller things:

- A wave of 100 from 7 to 11 June, in a department of 30, says "The help desk has no room for 80 phones", though only 10 are left.
- If selecting a wave gives the window a scroll bar, the calendar narrows during the drag. A drag of four weeks moved a wave by four weeks and two days.

### What else was tried, with no fault found

- **Fees.** On 10,696 random plans in which a separate model showed that every phone could go in time and free of fees, Suggest waves replaced them all in time and paid none. Two thirds had desk limits or freezes. On 2,650 others with no special days, where all could be in time, it left none late.
- **Dragging.** Drawing both ways, jumping a wave, stretching into a neighbor, letting go outside the calendar, Escape, the right button in mid-drag, and dragging while zoomed and scrolled. Ctrl+Z worked after drawing or deleting a wave.
- **Two real tabs,** with a save in one during a drag or a half-typed wave in the other. Neither took back what the other had saved. Full storage and a saved plan that was cut short each gave a notice.
- **Forms and lists.** Bad budgets and limits, dates that were half typed or don't exist, a new department whose name is inside another's, searching the lists, and a filter on a department that's then renamed. The page in Persian, Thai and Arabic browsers.
- **Files.** A plan with a byte order mark, and sheets with a repeated column, no-break spaces, line breaks in names or another encoding. The list of handovers is refused as a sheet of batches.
- **Size.** Over four years: 500 batches with a begun wave and 100 special days, 445,281 phones in 44 batches, and 2,000 batches of one phone. Suggest waves took under 3 seconds, and nothing took over 7.
