# Phone Replacement Waves

This page helps a fleet manager decide when to replace a company's phones. Replacing them before their contract ends costs exit fees, and replacing them after their last security update leaves them unprotected. You put waves of replacements on a calendar, within what the help desk can manage. The page picks the phones for each wave, and shows the fees, the spending, the days without updates and the spares that you get back.

It runs in the browser with no server, and keeps your plan in the browser's storage.

## Starting it

You need Stet, and Node 22.15 or later. Run this in the project's folder, and open the address that it prints.

    stet run --watch

`stet release` writes the site to site/dist, for you to host.

## Planning a rollout

1. The page opens on a made-up fleet. For your own, choose **File**, then **Start an empty plan**.
2. Open **Assumptions**, and set the calendar's dates and how many handovers the help desk can manage in a day. The wiping time, the budget and the price of a day without updates are there too.
3. Add your batches, or open a CSV file of them. A batch is some phones of one model that were bought together for one department.
4. Enter any holidays, short-staffed days and freezes in **Special days**, under the calendar.
5. Press **Suggest waves** for a first draft. A wave asks for some of a department's phones to be replaced between two dates. To add one yourself, press a department's + button, or drag beside its name.
6. Work through **Needs attention**. Drag a wave to move it, or an end to stretch it. Select one to set its size, and to see the phones that it picks and the price of moving it. A striped wave has fallen short, and if the help desk is why, try **Stretch to fit**.
7. Use **File** to download the plan, the batches or the list of handovers.

## An example

This example is set in 2040, so that it gives the same answers on any day before that year. Save these lines as fleet.csv.

```csv
model,department,phones,contract_end,last_update,monthly_fee,new_price,usable_percent
Alder,Sales,20,2040-06-15,2040-05-31,10.00,400.00,50
Birch,Depot,12,2040-03-05,2040-09-30,15.00,300.00,75
```

1. Choose **File**, then **Start an empty plan**.
2. Open **Assumptions**. Have the calendar start on 1 January 2040 and end on 31 December 2040, and press **Save**. Leave the desk at 4 handovers a day, and the wiping at 7 days.
3. Choose **File**, then **Open a plan or batches…**, and open fleet.csv.
4. Press **Suggest waves**.

The Depot gets a wave of 12 from 5 to 7 March, as soon as its contract ends. Sales loses its updates before its contract ends, so it gets a wave of 20 from 25 to 31 May, which is as late as is safe. The top of the page shows these figures.

| Figure | It shows | Why |
|-|-|-|
| Phones replaced | 32 of 32 | Both batches go in full. |
| Spending | $11,800 | The new phones cost $8,000 and $3,600, and the rest is exit fees. |
| Early exit fees | $200 | Each Alder leaves part of a month early, for $10. |
| Phone-days unsupported | 0 | Every phone goes by its last update. |
| Spares gained | 9 | Three quarters of the Birches are usable. The Alders lose their updates before they're wiped. |

## What's proved and what's tested

The sums are proved for every plan: which phones go on which day, what that costs, and which become spares. It's also proved that the buttons which choose dates leave the past alone. Which dates Suggest waves, the + button and Stretch to fit choose is only tested, and so is everything that the page draws.

### Proved

`stet prove` proves these rules, whose files are in site/src/rules.

| Rule | File |
|-|-|
| No phone is in two handovers, and a batch never gives more phones than it has. | rollout.stet |
| Within a wave, and across a department's waves, phones that lose support sooner go first. None is left waiting while a less urgent one in its department is replaced. | rollout.stet |
| Each handover is within its wave's dates and department. None is at a weekend, on a closed day or in its department's freeze. No day has more than the lowest special limit that covers it, or than the usual one if none does. | rollout.stet, special_days.stet |
| On each of its department's working days, a wave takes just enough phones to reach its even share so far, unless the desk or its department runs out. On a full day, the most urgent go first. Working this out always ends. | schedule.stet |
| A wave never replaces more phones than it asks for. It replaces fewer only if its department ends up with none left, the desk is full on its last working day, or it has no working day. | schedule.stet |
| The total has each phone just once, whether or not it's replaced. | costs.stet |
| The phones replaced, purchases, exit fees and days unsupported are those of each phone added up, for the total and for each batch, wave and quarter. Spending, risk and the excess over the budget follow from them. | costs.stet |
| For phones replaced, purchases, exit fees and days unsupported, the batches add up to the total, and so do the quarters. The waves do too, apart from the days unsupported of phones that no wave replaces. | costs.stet |
| Apart from those in hand, every spare is a phone that was handed in. It joins the pool once, after its wiping time, and stays until its last update. | spares.stet |
| On any day, the pool holds exactly the spares in hand and the usable share of the wiped phones, of each batch that still gets updates. It's empty once no batch does. | spares.stet |
| The spares gained are just those from handovers that are wiped by the calendar's last day. With those that come after it, they add up to all the spares that handovers give. | spares.stet |
| On any day, the phones in use, being wiped, spare and recycled add up to the fleet and its spares in hand, and each of those counts follows the handovers. | spares.stet |
| Two plans that differ only in their spares in hand have the same handovers, and the same total purchases, exit fees and days unsupported. | past.stet, costs.stet |
| The list of handovers has a row for each, with the right date, phones, fees and spares, and the days that those spares are in the pool. | diary.stet |
| Without special days, a department's working days are the weekdays. Quarters are the calendar's, with no gap or overlap. The months left on a contract are the fewest that reach its end. | days.stet, special_days.stet |
| A department's waves never overlap, or leave the calendar, and any wave that fits is accepted. Adding, editing or deleting a batch changes no other batch. | plan.stet |
| Editing a batch, another wave or the assumptions never changes or loses a wave whose department still has phones. | plan.stet |
| Adding, editing or deleting special days changes no wave's dates or size, and loses no other entry. | plan.stet |
| Editing or deleting a batch loses no desk limit, and no freeze whose department still has phones. If a department's last batch moves to another, its freezes follow, unless that one has waves of its own. | plan.stet |
| Suggest waves keeps every wave that has begun, with its dates and size, and adds none that starts before today. It adds, drops and changes no handover before today. | suggestion.stet, past.stet |
| No move is priced or recommended for a wave that has begun, or that would start a wave before today. Making one adds, drops and changes no handover before today, even if the date has turned since it was priced. | timing.stet, past.stet |
| The + button, Add wave and Stretch to fit never add, drop or change a handover before today. | adding.stet, stretching.stet, past.stet |
| The message "That drops … phones" counts every wave that loses phones, and adds up what they lose. After the + button, Add wave or Stretch to fit, it leaves out that wave's own department. Picking the two plans to compare is only tested. | losses.stet |
| The count in "That counts … more phones" is at least any one batch's gain in phones replaced before today, and is 0 if no batch gains. Adding up several gains, telling which batches are the same, and giving the warning after each change are only tested. | recount.stet |
| A move's price is the difference that making it makes to the plan's fees and risk. Of the priced moves that leave no batch with fewer phones replaced, the recommended one saves the most. It may add days unsupported, if it saves more in fees. | timing.stet |

The proofs are about the answers that the rules give, and don't rule out a panic in place of an answer. They don't cover what the page passes to the rules, such as today's date or the last day of a quarter, or how it shows their answers.

### Checked as it runs

A saved plan or a plan's file is refused if its waves overlap or leave the calendar, or if a number or a date of a batch or an entry is out of range. So is one with an entry that has no name, ends before it starts or freezes no known department. Suggest waves checks that each new wave fits, and stops with no change if one doesn't.

### Only tested

`stet test` runs the tests, some of which need Chromium. Nothing but those tests checks the following.

- Which waves are suggested is only tested. That includes all the rules for sharing the desk and making way for a freeze, that ended contracts would be no safer, that a kept wave loses no phones, that spares in hand make no difference, and that suggesting twice changes nothing more.
- So are the dates that the + button, Add wave and Stretch to fit choose. Nothing proves that their wave gets all its phones, or that there's really no room when they say so. Tests compare an added wave with every other in the next three weeks, and a stretch with trying one day after another.
- Tests check that every move is priced if it fits and leaves the past alone.
- They check how the pool's days empty or short, the most in it at once and each quarter's spares are read from its proved daily counts.
- They check a selected wave's picks and the reason given for its shortfall, the ribbons, the marks for special days, the desk's chart, and how many of the phones in use on a day still get updates.
- They check which wave a press takes, dragging, the keys, the list of what needs attention, Undo, several tabs and files. That includes how a CSV file's headings are matched, and what its batches and spares in hand are read as.
- Page tests compare the page's figures and drawings with answers worked out by hand, and one follows the example above.

Tests also compare the schedule, the bills and the pool with a plain version that follows each phone, and the suggestion's late days and fees with placing the phones one by one. They use generated plans of up to eight batches, with and without special days and spares in hand, some in the middle of their rollout. Their calendars last two months or four years, start in any year from 2010 to 2090, and often cross a year's end or a February, with or without a leap day. Five page tests have 120 or 500 batches, one of them with 100 entries.

## The rules in detail

### Batches and departments

- A batch belongs to one department, so phones that several share are entered as a batch for each. Names that differ only in their capitals are one department, in a CSV file too.
- A department's waves and freezes are deleted with its last batch. If that batch moves to another department, as in a rename, they follow it, unless that one has waves of its own. Then they're deleted, and the page says so.
- The batch that loses support sooner is the more urgent. Of two that lose it on the same day, the more urgent is the one whose contract ends first.

### The help desk and special days

- All waves share one help desk. It works on weekdays, which are Monday to Friday, and has no holidays but those in Special days.
- Each entry in Special days has a name, a first and a last day in 2000 to 2099, and either a desk limit or a freeze. It may reach outside the calendar.
- A desk limit, from 0 to 1,000, takes the place of the usual one, and 0 closes the desk. Where limits overlap, the lowest wins. Weekends stay closed.
- A freeze gives one department no handovers, and the others can use the room.
- A department's working days are the weekdays on which the desk isn't closed and the department isn't frozen. Every button that chooses a wave's dates or prices a move allows for special days.
- Changing an entry never moves or resizes a wave. If waves then replace fewer phones, the page says how many.

### Waves

- A department has one wave at a time, and every wave lies within the calendar.
- A wave spreads its phones evenly over its department's working days. One that has no working day stays, and falls short.
- When the desk is full, the most urgent phones go first. A wave that's behind, for that reason or after a short-staffed day, catches up if it can.

### Costs

- The exit fee is charged per phone, for each month or part of one until the contract ends. There's none on the end date. The fee and the new phone are paid for on the day of the handover.
- A phone is unsupported from the day after its last update, up to and including the day of its handover. Only days within the calendar count, and their price is never added to the spending.
- Fees, days unsupported and wiping count every day, and not just working days.

### Spares

- A batch's usable share of its returns, rounded down, can become spares, and the rest are recycled. A return joins the pool once it has been wiped, and stays until its last update.
- **Spares gained** counts the returns that join the pool by the calendar's last day. The note beneath says how many more join it later, and the list of handovers has them all.
- A batch's **Spares in hand** are wiped, usable phones of its model, in addition to its number of phones. It can have any whole number of them from 0 to 100,000.
- They're all in the pool from the calendar's first day to their batch's last update, whatever its usable share and the wiping time. After that they count as recycled, so they never join the pool if that was before the calendar's first day.
- They count in the pool's chart and its days empty or short, the most in the pool at once, each quarter's spares, and the panel of old phones with its "All phones". They aren't in Spares gained or the list of handovers.
- No wave replaces them, and they never change a wave, a handover, the spending or the days unsupported.

### Changing a wave by hand

- A press takes the bar that shows on top. A short wave is stretched from beside it, where no other bar is.
- The arrow keys move a wave by a week, and stretch it with Shift. They and dragging count weekdays, whatever the special days are.
- Delete or Backspace deletes the wave that has the focus. Escape drops a drag, or else closes the selected wave's panel.
- That panel prices moving the wave by up to half a year. Point at a week for its price, or Tab to the chart and use the arrow keys.

### The + button, Add wave and Stretch to fit

- The + button and Add wave give a department's next batch a wave in the room that other waves leave at the desk, once its contract has ended or as it has to go. That may mean a slower wave, or exit fees. Only if the wave would then be late or short does it take room from less urgent phones.
- A wave that fits nowhere gets the free dates with the most room, and may fall short. It displaces equally urgent phones only if they're on every day that has room.
- Stretch to fit tries moving only the last day, and only the first, each as far as is needed. If both fit, it takes the one that leaves the plan with fewer phone-days unsupported, and moves the last day on a tie. If neither does, it moves the last day as far as it can, and then the first.
- All three use only today and later days. If they find no room, they say so and change nothing.
- Urgent phones go first, so a wave that's added or stretched may crowd out another department's. The page then says how many phones that drops, and from which wave or how many. One wave's gain doesn't offset another's loss.

### Suggest waves

- It redraws the waves that haven't begun, for security first and exit fees second. It plans around special days, and uses raised limits. Pressing it again changes nothing more.
- It gives no wave to a batch that has updates to the calendar's end, even if you had drawn one.
- Batches share days, within a department and across departments. Where no wave has begun, a phone is left without updates only if the desk is full of phones at least as urgent, on each of its department's working days from today on that it waits.
- If only one of two batches that lose support on the same day can be in time, the more urgent goes first, even if a freeze then makes the other much later.
- A batch goes before a closure or freeze, paying fees if need be, rather than be late after it. Other departments' batches make way for that, even more urgent ones, if they'd still be in time.
- A batch waits for its contract to end unless that would make a phone later. If every phone can go in time and free of fees, in its department's order, none pays. So a less urgent batch may go first, or pause for another.
- The suggestion is never less safe than it would be if every contract had already ended, in the same order, even beside waves that have begun. There, once in a while, some batches pay fees to gain a few phone-days.
- One wave may cover several of a department's batches. A batch gets several waves where one pace would make a phone later, looks like costing more in fees, or can't follow the room at the desk. One that's in time and has the desk to itself gets one, unless special days would make that one late, or dearer for it or for another batch. A late one may get a second.
- In a plan with no special days, a suggested wave falls short only where the calendar ends. With special days, it may also fall short if other phones have all the room after it.

### Once the rollout has begun

- A wave has begun if its first day is before today, so one that starts today hasn't. Today follows the device's clock, even if the page stays open.
- Suggest waves, the + button, Add wave, Stretch to fit and the priced moves never add, drop or change a handover before today. So a wave that has begun has no Stretch to fit and no priced moves.
- A move that would start a wave before today has no button or bar, and one that starts it today is priced. If the date turns while the page is open, a move that has become too early is refused.
- Suggest waves keeps every wave that has begun, with its dates and size, and plans only the phones that those won't replace. New waves start today or later, after their own department's kept wave, and never cost a kept wave any of its phones. The most urgent phones still go first on a full day, so a kept wave may have to catch up before it ends.
- Other departments' suggested waves run beside a kept wave, and share the room that it leaves at the desk. A batch waits for room to go in one wave while there's time, unless that adds fees. Otherwise it gets a wave for each stretch of room, since a wave has one pace.
- Edits by hand may change past handovers, since those are worked out afresh. So to correct the plan, you can still drag, stretch, edit or delete a wave that has begun, and change a batch, the special days or the desk's limit. Stretching such a wave spreads all its phones afresh, over its past days too.
- Adding, editing or deleting a batch, or opening a CSV file, warns if it leaves any batch with more phones replaced before today than it had. The page adds up the batches' gains, and no loss offsets them. For a CSV file, batches with the same model, department and last update count as one. Undo, Redo and opening a whole plan don't warn.

### Files, Undo and several tabs

- The saved plan and its file include the special days and the spares in hand. An older plan opens with none of either.
- A CSV file replaces the batches. It keeps the desk limits, and the waves and freezes of the departments that remain. One that has no batches or isn't UTF-8 text is refused.
- Its columns are those in the example and `spares_in_hand`, which comes last in the batches' download. A file without that column, or a blank cell in it, gives 0.
- Its headings match whatever their capitals, and a space stands for an underscore. Two headings for one column are refused. Any other column is left out, and a warning names it, by its number if it has cells but no heading.
- Ctrl+Z undoes a change, and Ctrl+Shift+Z redoes it.
- If another tab changes a batch, an entry or the assumptions while their form is open here, the form says so and changes nothing. So does Stretch to fit, if another tab has just changed its wave.

### What the page shows

- Each batch is a ribbon, which is amber under contract, green when it's free to replace, and red without updates. It thins as its phones go, so any solid red is time spent unsupported.
- A wave's size is left off the calendar if there's no room for it.
- Closed and changed days are marked across all rows beneath the names of the months, and a freeze across its department's. Each entry on the calendar has a row with its name. The help desk's line follows each weekday's limit, and a closed day doesn't count as full.
- On a phone, the rows of Batches, Special days, Quarters and Handovers are cards, with each column's name beside its value.

## Limits

- It's a plan and not an inventory. It doesn't lend the spares out, follow the new phones, or record what really happened.
- The calendar is at most four years long.
- Undo keeps the last 200 changes, until the page is reloaded or another tab changes the plan.
- Suggest waves ignores the budget and the spares, and isn't always the cheapest plan. Beside a freeze it isn't always the safest, and a few phones may pay a fee that they needn't.
- Once a wave has begun, Suggest waves can be less safe than the plan that it replaces, even one of its own. A slow wave that has begun holds up its whole department.
- To stay quick, Stretch to fit searches in growing steps once 25 likely days have failed. It may then miss a fit that lasts only a few days.
- Stretch to fit doesn't warn if a later wave of its own department loses phones.
- When the desk is why a wave falls short, the page counts all the phones that it asked for and didn't get, even if its department has fewer left.
- A finger moves a wave, but doesn't draw one.
- If selecting a wave gives the window a scroll bar, the calendar narrows, and a drag may end a few days off.
- A department with several batches can't have just its capitals changed by editing them, except by way of another name.
- A CSV file's prices need a decimal point, and not a comma.
- Stet's pages are experimental, and this one has been tried only in Chromium.

## The code

site/src/rules has plain functions with no vars or views, site/src/state has what the page remembers, and site/src/views draws it. These are the places to start.

| To follow | Read |
|-|-|
| What's saved | rules/plan.stet, fleet.stet and special_days.stet |
| Weekdays, desk days and working days | The top of rules/days.stet |
| How a plan becomes handovers and figures | rules/schedule.stet and rollout.stet, and then costs.stet and spares.stet |
| Suggest waves | The top of rules/suggestion.stet, which names its other files |
| Dragging, the + button, Stretch to fit and the priced moves | rules/dragging.stet, adding.stet, stretching.stet and timing.stet |
| How a change is saved, and what it warns of | state/saved.stet, changes.stet and warnings.stet |

The longer proofs are in site/src/rules/proofs, and tests lie beside the code that they check. In site/src/rules, fixtures.tests has the plans that were written by hand, sketches.tests generates others, and model.tests and one_by_one.tests are the plain versions. Keep those two, and each spec function, apart from the code that they check, or one slip would change both. The steps that page tests share are in site/src/pages.tests.

It uses Stet's look, data tables, tabs, dialogs, menus, toasts, tooltips, shortcuts, list keys, combobox, uploads, icons and undo. Three parts were left. extra/zoomable scales a whole picture and takes its drags, while the calendar zooms only in time and needs the drags for waves. extra/sortable puts rows in order, and waves have dates instead. extra/panes fills a parent with resizable panes, and this page scrolls and restacks on a phone.
