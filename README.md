# Phone Replacement Waves

A rollout calendar for a company's phones. It places waves of replacements between the end of each batch's contract and the end of its security updates, and prices going early or late. It runs in the browser with no server, and keeps the plan in the browser's storage.

It's written in Stet, whose pages are experimental. It has been tried only in Chromium.

    stet run --watch    # serves the page, and needs Node 22.15 or later
    stet test           # runs the tests, some of which need Chromium
    stet prove          # proves the claims
    stet release        # writes the site to site/dist

## Using it

The page opens on a made-up fleet. For your own, choose **File**, then **Start an empty plan**, and add batches or open a CSV file, whose prices need a decimal point and not a comma. Its headings match whatever their capitals, and a space stands for an underscore. Two headings for one column are refused. Any other column is left out, and a warning names it, by its number if it has cells but no heading.

- **Each batch is a ribbon:** amber under contract, green when it's free to replace, and red without updates. It thins as its phones go, so any solid red is time spent unsupported.
- **Drag beside a department's name** to draw a wave, or press its + button. Drag a wave to move it, or an end to stretch it. A press takes the bar that shows on top, and a short wave is stretched from beside it, where no other bar is. The arrow keys move it by a week, and stretch it with Shift. Escape drops a drag. A wave's size is left off the calendar if there's no room for it.
- **The + button and Add wave** give a department's next batch a wave in the room that other waves leave at the desk, once its contract has ended or as it has to go. That may mean a slower wave, or exit fees. Only if the wave would then be late or short does it take room from less urgent phones. The page says what other departments' waves lose, as it does after Stretch to fit. A wave that fits nowhere gets the free stretch with the most room, and may fall short. It displaces equally urgent phones only if they're on every day that has room.
- **Select a wave** to set its size, and to see the phones that it picks and the price of moving it by up to half a year. Point at a week for its price, or Tab to the chart and use the arrow keys. A striped wave has fallen short. If the help desk is why, try **Stretch to fit**.
- **Stretch to fit** tries moving only the last day, and only the first, each as far as is needed. If both fit, it takes the one that leaves the plan with fewer phone-days unsupported, and moves the last day on a tie. If neither does, it moves the last day as far as it can, and then the first. To stay quick, it searches in growing steps once 25 likely days have failed, and may then miss a fit that lasts only a few days.
- **A stretched wave** lets urgent phones go first, so it may crowd out another department's wave. The page then says how many phones that drops, and from which wave or how many. One wave's gain doesn't offset another's loss.
- **Suggest waves** redraws the waves that haven't begun, for security first and exit fees second. It plans around special days, and uses raised limits. It gives no wave to a batch that has updates to the calendar's end, even if you had drawn one. It ignores the budget and the spares, and isn't always the cheapest plan, or the safest once a wave has begun or there's a freeze.
- **Spares gained** counts the phones that join the pool by the calendar's last day. The note beneath says how many more join it later, and the list of handovers has them all.
- **Assumptions** has the desk's daily limit, the wiping time, the budget and the price of a day unsupported. **File** downloads the plan, the batches or the list of handovers.
- **On a phone,** the rows of Batches, Special days, Quarters and Handovers are cards, with each column's name beside its value.

The last 200 changes can be undone, until the page is reloaded or another tab changes the plan. If another tab changes a batch, an entry or the assumptions while their form is open here, the form says so and changes nothing. So does Stretch to fit, if another tab has just changed its wave.

## Spares in hand

Each batch has **Spares in hand**, a whole number from 0 to 100,000. They're wiped, usable phones of its model, in addition to its number of phones.

- They're all in the pool from the calendar's first day to their batch's last update, whatever its usable share and the wiping time. After that they count as recycled, so they never join the pool if that was before the calendar's first day.
- They count in the pool's chart and its days empty or short, the most in the pool at once, each quarter's spares, and the panel of old phones with its "All phones". They aren't in Spares gained or the list of handovers.
- No wave replaces them. They never change a wave, a handover, the spending or the days unsupported.
- They're saved with the plan and in its file, and are the last column of the batches' CSV, `spares_in_hand`. Older plans, a CSV file without that column, and a blank cell all give 0.

## Special days

The **Special days** list is under the calendar. Each entry has a name, a first and a last day in 2000 to 2099, and either a desk limit or a freeze. Entries may reach outside the calendar. They're saved with the plan and in its file, and older plans open with none.

- **A desk limit,** from 0 to 1,000, takes the place of the usual one, and 0 closes the desk. Where limits overlap, the lowest wins. Weekends stay closed.
- **A freeze** gives one department no handovers, and the others can use the room. It follows its department's last batch to a new name, unless that joins a department with waves of its own. Then it's deleted, and the page says so. It also goes when its department does. Opening a CSV file keeps the desk limits, and the freezes of the departments that remain.
- **A department's working days** are Monday to Friday, without closures and its own freezes. A wave spreads its phones evenly over them, and catches up after a short-staffed day. One that has none stays, and falls short. Wiping, fees and days unsupported count calendar days.
- **Changing an entry** never moves or resizes a wave, but may change past handovers. If waves then replace fewer phones, the page says how many.
- **The + button, Add wave, Stretch to fit and the priced moves** allow for special days. Dragging and the arrow keys count Monday to Friday.
- **On the calendar,** closed and changed days are marked across all rows beneath the names of the months, and a freeze across its department's. Each entry there has a row with its name. The help desk's line follows each weekday's limit, and a closed day doesn't count as full.

## How suggested waves share the desk

- Batches share days, within a department and across departments. Where no wave has begun, a phone is left without updates only if the desk is full of phones at least as urgent, on each of its department's working days from today on that it waits.
- Of two batches that lose support on the same day, the one whose contract ends first is the more urgent. It goes first if only one can be in time, even if a freeze then makes the other much later.
- A batch goes before a closure or freeze, paying fees if need be, rather than be late after it. Other departments' batches make way for that, even more urgent ones, if they'd still be in time.
- The suggestion is never less safe than it would be if every contract had already ended, in the same order, even beside waves that have begun. There, once in a while, some batches pay fees to gain a few phone-days.
- A batch waits for its contract to end unless that would make a phone later, though beside a freeze a few phones may pay a fee that they needn't. If every phone can go in time and free of fees, in its department's order, none pays. So a less urgent batch may go first, or pause for another.
- One wave may cover several of a department's batches. A batch gets several waves where one pace would make a phone later, looks like costing more in fees, or can't follow the room at the desk. One that's in time and has the desk to itself gets one, unless special days would make that one late, or dearer for it or for another batch. A late one may get a second.
- In a plan with no special days, a suggested wave falls short only where the calendar ends. With special days, it may also fall short if other phones have all the room after it.

## Once the rollout has begun

A wave has begun if its first day is before today. Today follows the device's clock, even if the page stays open.

- **Suggest waves** keeps every wave that has begun, with its dates and size, and redraws the others, including one that starts today. It never adds, drops or changes a handover dated before today, and pressing it again changes nothing more.
- It plans only the phones that the kept waves won't replace. New waves start today or later, after their own department's kept wave, and never cost a kept wave any of its phones. The most urgent phones still go first on a full day, so a kept wave may have to catch up before it ends.
- Other departments' waves run beside a kept wave, and share the room that it leaves at the desk. A batch waits for room to go in one wave while there's time, unless that adds fees. Otherwise it gets a wave for each stretch of room, since a wave has one pace.
- **No priced move changes a handover before today.** A wave that has begun has none, and a move that would start a wave before today has no button or bar. One that starts it today is priced. If the date turns while the page is open, a move that has become too early is refused.
- **Edits by hand may change past handovers,** since those are worked out afresh. So to correct the plan, you can still drag, stretch, edit or delete a wave that has begun, and change a batch, the special days or the desk's limit.
- **A change to the batches warns** if it leaves any batch with more phones replaced before today than it had. That's adding, editing or deleting one, or opening a CSV file. The page adds up the batches' gains, and no loss offsets them. For a CSV file, batches with the same model, department and last update count as one. Undo, Redo and opening a whole plan don't warn.
- **The + button, Add wave and Stretch to fit** use only today and later days. So a wave that's added may fall short, and one that has begun has no Stretch to fit. Stretching it by hand spreads all its phones afresh, over its past days too.

## The rules that it keeps

These are proved for every plan, in site/src/rules.

| Rule | File |
|-|-|
| No phone is in two handovers, and a batch never gives more phones than it has. | rollout.stet |
| Within a wave, and across a department's waves, phones that lose support sooner go first. None is left waiting while a less urgent one in its department is replaced. | rollout.stet |
| Each handover is within its wave's dates and department. None is at a weekend, on a closed day or in its department's freeze. No day has more than the lowest special limit that covers it, or than the usual one if none does. | rollout.stet, special_days.stet |
| On each of its department's working days, a wave takes just enough phones to reach its even share so far, unless the desk or its department runs out. On a full day, the most urgent go first. Working this out always ends. | schedule.stet |
| A wave never replaces more phones than it asks for. It replaces fewer only if its department ends up with none left, the desk is full on its last working day, or it has no working day. | schedule.stet |
| The total has each phone just once, whether or not it's replaced. | costs.stet |
| The phones replaced, purchases, exit fees and days unsupported are those of each phone added up, for the total and for each batch, wave and quarter. Spending, risk and the excess over the budget follow from them. | costs.stet |
| For phones replaced, purchases, exit fees and days unsupported, the batches add up to the total, and so do the quarters. The waves do too, apart from the days unsupported of phones that no wave replaces. | costs.stet |
| Apart from those in hand, every spare is a phone that was handed in. It joins the pool once, after its wiping time, and stays until its last update. | spares.stet |
| On any day, the pool holds exactly the spares in hand and the usable share of the wiped phones, of each batch that still gets updates. It's empty once no batch does. | spares.stet |
| The spares gained are just those from handovers that are wiped by the calendar's last day. With those that come after it, they add up to all the spares that handovers give. | spares.stet |
| On any day, the phones in use, being wiped, spare and recycled add up to the fleet and its spares in hand, and each of those counts follows the handovers. | spares.stet |
| Two plans that differ only in their spares in hand have the same handovers, and the same total purchases, exit fees and days unsupported. | past.stet, costs.stet |
| The list of handovers has a row for each, with the right date, phones, fees and spares, and the days that those spares are in the pool. | diary.stet |
| Without special days, working days are Monday to Friday. Quarters are the calendar's, with no gap or overlap. The months left on a contract are the fewest that reach its end. | days.stet, special_days.stet |
| A department's waves never overlap, or leave the calendar, and any wave that fits is accepted. Adding, editing or deleting a batch changes no other batch. | plan.stet |
| Editing a batch, another wave or the assumptions never changes or loses a wave whose department still has phones. | plan.stet |
| Adding, editing or deleting special days changes no wave's dates or size, and loses no other entry. | plan.stet |
| Editing or deleting a batch loses no desk limit, and no freeze whose department still has phones. If a department's last batch moves to another, its freezes follow, unless that one has waves of its own. | plan.stet |
| Suggest waves keeps every wave that has begun, with its dates and size, and adds none that starts before today. It adds, drops and changes no handover before today. | suggestion.stet, past.stet |
| No move is priced or recommended for a wave that has begun, or that would start a wave before today. Making one adds, drops and changes no handover before today, even if the date has turned since it was priced. | timing.stet, past.stet |
| The + button, Add wave and Stretch to fit never add, drop or change a handover before today. | placing.stet, outcome.stet |
| The message "That drops … phones" counts every wave that loses phones, and adds up what they lose. After the + button, Add wave or Stretch to fit, it leaves out that wave's own department. Picking the two plans to compare is only tested. | outcome.stet |
| The count in "That counts … more phones" is at least any one batch's gain in phones replaced before today, and is 0 if no batch gains. Adding up several gains, telling which batches are the same, and giving the warning after each change are only tested. | recount.stet |
| A move's price is the difference that making it makes to the plan's fees and risk. Of the priced moves that leave no batch with fewer phones replaced, the recommended one saves the most. It may add days unsupported, if it saves more in fees. | timing.stet |

**Where the proofs stop.** They're about the answers that the rules give, and don't rule out a panic in place of an answer. They don't cover what the page passes to the rules, such as today's date or the last day of a quarter, or how it shows their answers.

**Checked as it runs.** A saved plan or a plan's file is refused if its waves overlap or leave the calendar, or if a number or a date of a batch or an entry is out of range. So is one with an entry that has no name, ends before it starts or freezes no known department. Suggest waves checks that each new wave fits, and stops with no change if one doesn't.

**Only tested.**

- Which waves are suggested, including all the rules for sharing the desk and making way for a freeze, that ended contracts would be no safer, that a kept wave loses no phones, that spares in hand make no difference, and that suggesting twice changes nothing more.
- That every move is priced if it fits and leaves the past alone.
- Which dates the + button, Add wave and Stretch to fit choose. Nothing proves that their wave gets all its phones, or that there's really no room when they say so. Tests compare an added wave with every other in the next three weeks, and a stretch with trying one day after another.
- Reading the pool's days empty or short, the most in it at once, and each quarter's spares from its proved daily counts.
- A selected wave's picks and the reason given for its shortfall, the ribbons, the marks for special days, the desk's chart, and how many of the phones in use on a day still get updates.
- Which wave a press takes, dragging, the list of what needs attention, undo, several tabs, and files, including how a CSV file's headings are matched, and what its batches and spares in hand are read as.
- What the page shows. Page tests compare its figures and drawings with answers worked out by hand.

Tests also compare the schedule, the bills and the pool with a plain version that follows each phone. They use generated plans, with and without special days and spares in hand, some in the middle of their rollout. Their calendars last two months or four years, start in any year from 2010 to 2090, and often cross a year's end or a February, with or without a leap day. They have up to eight batches, and five page tests have 120 or 500, one of them with 100 entries. The suggestion's late days and fees are compared with placing the phones one by one.

## What the brief left open

- A batch belongs to one department, so phones that several share are entered as a batch for each. A department's waves are deleted with its last batch. If that batch moves to another department, as in a rename, they follow it, unless that one has waves of its own. Names that differ only in case are one department, in a CSV file too.
- All waves share one help desk, which works from Monday to Friday, and has no holidays but those in Special days. A wave spreads its phones evenly over its working days. When the desk is full, the most urgent phones go first, and the other waves catch up if they can. A tie goes to the contract that ends first.
- The exit fee is charged per phone, for each month or part of one until the contract ends. There's none on the end date. The fee and the new phone are paid for on the day of the handover.
- A phone is unsupported from the day after its last update, up to and including the day of its handover. Only the calendar's days count, and it's at most four years long. The price of those days is never added to the spending.
- Wiping takes calendar days. A batch's usable share of its returns, rounded down, can become spares, and the rest are recycled.
- It's a plan and not an inventory. It doesn't lend the spares out, follow the new phones, or record what really happened.

## The code

site/src/rules has plain functions with no vars or views, site/src/state has what the page remembers, and site/src/views draws it. The longer proofs are in site/src/rules/proofs.

It uses Stet's look, data tables, tabs, dialogs, menus, toasts, tooltips, shortcuts, list keys, combobox, uploads, icons and undo. Three parts were left. extra/zoomable scales a whole picture and takes its drags, while the calendar zooms only in time and needs the drags for waves. extra/sortable puts rows in order, and waves have dates instead. extra/panes fills a parent with resizable panes, and this page scrolls and restacks on a phone.
