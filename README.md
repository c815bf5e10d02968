# Phone Replacement Waves

A rollout calendar for a company's phones. It places waves of replacements between the end of each batch's contract and the end of its security updates, and prices going early or late. It runs in the browser with no server, and keeps the plan in the browser's storage.

It's written in Stet, whose pages are experimental. It has been tried only in Chromium.

    stet run --watch    # serves the page, and needs Node 22.15 or later
    stet test           # runs the tests, some of which need Chromium
    stet prove          # proves the claims
    stet release        # writes the site to site/dist

## Using it

The page opens on a made-up fleet. For your own, choose **File**, then **Start an empty plan**, and add batches or open a CSV file.

- **Each batch is a ribbon:** amber under contract, green when it's free to replace, and red without updates. It thins as its phones go, so any solid red is time spent unsupported.
- **Drag beside a department's name** to draw a wave, or press its + button. Drag a wave to move it, or an end to stretch it. The arrow keys move it by a week, and stretch it with Shift. Escape drops a drag.
- **Select a wave** to set its size, and to see the phones that it picks and the price of moving it by up to half a year. A striped wave has fallen short. If the help desk is why, try **Stretch to fit**.
- **Suggest waves** redraws the waves that haven't begun, for security first and exit fees second. It ignores the budget and the spares, and isn't always the cheapest plan.
- **Assumptions** has the desk's daily limit, the wiping time, the budget and the price of a day unsupported. **File** downloads the plan, the batches or the list of handovers.
- **On a phone,** the rows of Batches, Quarters and Handovers are cards, with each column's name beside its value.

Changes can be undone until the page is reloaded or another tab changes the plan.

## Once the rollout has begun

A wave has begun if its first day is before today. Today follows the device's clock, even if the page stays open.

- **Suggest waves** keeps every wave that has begun, with its dates and size, and redraws the others, including one that starts today. It never adds, drops or changes a handover dated before today, and pressing it again changes nothing more.
- It plans only the phones that the kept waves won't replace. New waves start today or later, after their own department's kept wave, and never cost a kept wave any of its phones. The most urgent phones still go first on a full day, so a kept wave may have to catch up before it ends.
- Other departments' waves run beside a kept wave, in the room that it leaves at the desk. A batch waits for room to go in one wave while there's time. Otherwise it gets a wave for each stretch of room, since a wave has one pace.
- **A wave that has begun has no priced moves,** so the move that the page recommends never changes a handover before today either. You can still drag, stretch, edit or delete it, to correct the plan.

## The rules that it keeps

These are proved for every plan, in site/src/rules.

| Rule | File |
|-|-|
| No phone is in two handovers, and a batch never gives more phones than it has. | rollout.stet |
| The lines that are priced have each phone just once, whether or not it's replaced. The total's counts of phones and of replacements match the fleet and the handovers. | costs.stet |
| On any day, the phones in use, being wiped, spare and recycled add up to the fleet. | spares.stet |
| Within a wave, and across a department's waves, phones that lose support sooner go first. None is left waiting while a less urgent one in its department is replaced. | rollout.stet |
| A spare comes from a real handover, and its stay in the pool is just the days when its wiping time has passed and it still gets updates. | spares.stet |
| Each handover is within its wave's dates and department, and no day has more than the desk's limit. | rollout.stet |
| A wave never replaces more phones than it asks for. | schedule.stet |
| A department's waves never overlap, or leave the calendar. A saved plan is checked for this as it's read. | plan.stet |
| Suggest waves keeps every wave that has begun, with its dates and size, and adds none that starts before today. | suggestion.stet |
| No move is recommended for a wave that has begun, or that would start a wave before today. | timing.stet |

The rest is only tested.

- **That a wave replaces the phones that it should.** The proofs would allow a schedule that did nothing, or an empty pool. So the schedule, the amounts of money, the days unsupported and the size of the pool are compared, on generated plans, with a plain version that follows each phone.
- The arithmetic of dates, including which days are working days, and that the quarters add up to the total.
- **That the handovers before today stay as they were,** that a kept wave loses no phones, that suggesting twice changes nothing more, and which waves are suggested. These are tried on generated plans in the middle of their rollout.
- Dragging, stretching to fit, the prices of moves, files and undo.
- What the page shows. Page tests compare its figures and drawings with answers worked out by hand.

## What the brief left open

- A batch belongs to one department, so phones that several share are entered as a batch for each. A department's waves go with its last batch.
- All waves share one help desk, which works from Monday to Friday and has no holidays. A wave spreads its phones evenly over its working days. When the desk is full, the most urgent phones go first, and the other waves catch up if they can. A tie goes to the contract that ends first.
- The exit fee is charged per phone, for each month or part of one until the contract ends. There's none on the end date. The fee and the new phone are paid for on the day of the handover.
- A phone is unsupported from the day after its last update, up to and including the day of its handover. Only the calendar's days count, and it's at most four years long. The price of those days is never added to the spending.
- Wiping takes calendar days. A batch's usable share of its returns, rounded down, can become spares, and the rest are recycled.
- It's a plan and not an inventory. It doesn't lend the spares out, follow the new phones, or record what really happened.

## The code

site/src/rules has plain functions with no vars or views, site/src/state has what the page remembers, and site/src/views draws it.

It uses Stet's look, data tables, tabs, dialogs, menus, toasts, tooltips, shortcuts, combobox, uploads, icons and undo. Three parts were left. extra/zoomable scales a whole picture and takes its drags, while the calendar zooms only in time and needs the drags for waves. extra/sortable puts rows in order, and waves have dates instead. extra/panes fills a parent with resizable panes, and this page scrolls and restacks on a phone.
