# Reviews

## 8 January 2027, of commit 2299b3a

Three bugs were found, each seen on the page in Chromium. None breaks a proved rule.

In the cases below, today is Monday 1 March 2027, the calendar is the whole of 2027, and the desk manages 4 a day. Dates are in 2027, and each contract ended on 31 December 2026.

### Bugs, worst first

**1. A CSV file's spares in hand are dropped without a word if their heading is spelled another way.** Sales has a batch of 20 with 5 spares in hand. Open this file, whose last heading is the form's own label:

    model,department,phones,contract_end,last_update,monthly_fee,new_price,usable_percent,Spares in hand
    Elm,Sales,20,2026-12-31,2028-06-30,10.00,300.00,70,5

- **Right answer:** 5 in hand, or else a refusal or a warning that names the column. The ticket gives 0 to a file without the column and to a blank cell, but this one has a ninth column with 5 in it. Anyone who has an older sheet types this heading by hand, and a slip in another heading, such as `Model`, is refused by name.
- **What it did:** it said only "Opened fleet.csv. Undo brings back what you had.", and saved 0 in place of the 5. The pool is "Empty on 365 days", and All phones is 20, not 25. `Spares_in_hand`, `spares in hand` and `spare_in_hand` do the same. The table of batches has no column that would show the loss.

**2. Stretch to fit says that there's no room when there is.** Sales has 60 phones with a last update on 31 December, and two waves of 30, from 7 to 11 June and from 21 June to 2 July. Depot has 20 with a last update on 30 June, and a wave of 20 from 14 to 18 June. Select Sales wave 1, which is 10 short, and press Stretch to fit.

- **Right answer:** a wave that fits, such as 2 to 11 June. The desk is idle from today to 4 June, and the button does move a wave's start in other plans. Typing 2 June as the first day gives 80 of 80 replaced, and no wave loses a phone.
- **What it did:** it said "There's no room to stretch it. Move it, or ask for fewer phones.", and left 70 of 80.

**3. Undo forgets all but the last 200 changes.** Open a plan's file over your own plan, select a wave, and press the right and left arrow keys 100 times each. Then press Undo until it's disabled.

- **Right answer:** your own plan. The page said "Undo brings back what you had", and README.md says that changes can be undone until the page is reloaded or another tab changes the plan. If a limit is wanted, README.md should give it.
- **What it did:** it stopped after 200 steps, on the opened plan, and the earlier one was gone.

### For the owner to decide

These look deliberate, or README.md names them, but each could hurt.

1. **Should the + button and Add wave allow for other departments' waves?** Depot has 40 phones with a last update on 30 June, and a wave of 40 from 22 February to 5 March, which has begun. Sales has 20 phones and no wave. Its + button picks 1 to 5 March, though the desk is idle from 8 March on. If Sales' last update is on 30 April, Depot's wave drops to 20 of 40, without the message that Stretch to fit gives. If it's on 30 September, the new wave gets 0 of 20.
2. **Should Stretch to fit make phones late when an earlier start wouldn't?** Sales has 30 phones with a last update on 11 June, a wave of 30 from 7 to 11 June, and a freeze from 14 June to 30 September. It's stretched to 5 October, for 1,256 phone-days unsupported. From 2 to 11 June there would be none.
3. **Should a slow wave that has begun hold up its whole department?** Sales has 100 phones with a last update on 30 April, and a wave of 10 from 22 February to 30 June. Suggest waves starts the other 90 on 1 July, for 7,085 phone-days unsupported, beside a desk that's nearly idle. Nothing says that shortening the first wave would help.
4. **Should Suggest waves say when it deletes a wave and draws none in its place?** Sales has 20 phones with updates until June 2028, and a wave from 8 to 12 March. The plan goes from 20 of 20 replaced to 0 of 20.
5. **Should spares in hand outlast their batch's updates?** This is README.md's open question. With a last update on 31 December 2026, 5 in hand show as recycled, and the pool is "Empty on 365 days".

One message is in a programmer's words. A CSV file with semicolons and a price of 1.200 is rightly refused, but the page says "so set RecordOptions.decimal_mark".

### What else was tried, with no fault found

- **The proved figures, in Chromium.** On 60 random plans with special days and spares in hand, the five totals, the most in the pool, its days empty or short, and All phones matched a separate model written in Python.
- **Suggest waves,** on 54,000 random plans of up to 14 batches in 7 departments, with and without begun waves and special days. It never panicked, cost a kept wave a phone, changed on a second press or was less safe than with ended contracts. With no begun wave, no phone was late while the desk had room for it. With no special days, no wave fell short before the calendar's end.
- **Files.** Sheets with short, long and blank rows, a repeated header, stray quotes, and names that look like formulas or numbers. Plans that were cut short, or had overlapping waves, backward dates, repeated ids or a freeze of no department. Each was read rightly, or refused.
- **The page.** Numbers such as 1,200 and 12,50 in English, German and French, four time zones, Ctrl+Z in an open form, the batch's form on a phone, and the marks beneath the months' names. Dragging and several tabs were only read in the code and its tests.
- **Size.** With 500 batches, 52,555 phones and 100 special days over four years, opening the plan, suggesting waves and pricing one's moves took about 10 seconds in all.
