# Paycheck Budget Sliders

This is a monthly household budget for someone whose money runs short before payday. You decide which categories give way first, and the page shows whether your bills clear between paydays. It has no server, and keeps your budget in your browser's storage.

## Running it

You need Stet, and Node 22.15 or later. Stet's pages are experimental, and this one has been tried only in Chromium.

    stet run --watch    # serves the page at the address that it prints
    stet test           # runs the tests
    stet prove          # proves the claims
    stet release        # writes the site to site/dist

## An example

Your first visit shows an example household, and these steps give the same figures in any month.

1. Type 750 as the amount for Groceries, and press Enter. Fun drops to $35.49, which is its floor, and Eating out drops to $118.22. Savings is padlocked, so it gives nothing.
2. The page says, "Groceries takes $68.22 of unassigned money, $100 from Fun, and $61.78 from Eating out."
3. Press **Put back**, and every amount is restored.
4. Look at the strip of days. The month adds up, and yet the money runs short on the 15th, the day before payday. Further down, the version "Cheaper car" ranks first, since it never runs short.

**Keep it** makes the example your own budget, and **Start my own** gives you an empty one.

## Planning your month

1. Add your pay, and then your categories. Each category can have dated bills, and flexible spending with a floor.
2. Enter the balance that your bank shows today, and tick what has already gone through.
3. Drag the categories by their handles into the order that they should give way. Padlock any that mustn't.
4. Move a slider, or type an amount. The strip shows the balance at the end of each day, and you can click a day to see what's in it. The verdict above it and the cards under it say whether the bills clear.
5. Save a version, change something, and compare. Versions are ranked by their tightest day, and one can be drawn over the strip.

The ⋯ menu downloads or restores a backup.

## What's proved and what's only tested

What's proved holds for every budget, whenever the calculation finishes. The proofs cover the calculations in site/src/rules. **How a click, a key or a form reaches those, and all that the page then draws, is only tested.** The proofs also take your ticks and pay dates as given, and the calendar from Stet's library.

| Subject | Proved | Only tested |
|-|-|-|
| The month's sum | The categories and the unassigned money add up to the pay that's due in the month. A version's pay is counted in the same way. | Reading and writing amounts, and that they fit on screen. |
| Giving way | For a slider, a saved category or Drain, the categories give in order, stop at their floors, and give nothing if they're padlocked. Only the slider's own, or a saved one that the rules spare, misses its turn. A save takes just what the change costs beyond the unassigned money, or all that can be given, and nothing toward an earlier overrun. A padlock changes only itself. | Reordering. |
| Sliders | Measured from where its run began, a slider goes as far as its floor and the others allow. They give just what the unassigned money doesn't cover, so the plan goes no further over its pay. Moving a slider never changes the scale, which has room for every slider when it's set. | That the scale still has room after other sliders have moved. Fingers, which were only emulated. |
| Away and back | Coming back to any amount of a run restores every amount. So does coming back to the notch where the run began, or where you last took hold. Steps in between do no harm if they leave the categories and the month's pay alone. An arrow key's move is undone by the opposite key, unless you take hold afresh. | Coming back after steps that cancel out, such as a change and its Undo. The slider on screen, since the proofs use a copy of its steps. |
| Pay | Saving or deleting a paycheck changes no other. Each payment arrives exactly once, in its own month or the one before, except in January of the year 0. With the Friday checkbox on, it arrives on a weekday, up to two days early. With it off, it arrives when it's due, so every month has a payday. The forecast, the cards, spending over the paydays and the amount on the pay's tick go by arrival. | The pay's button, a card's "Paid Jul 30", and the due date in a day's list. |
| The balance | Entering one keeps that amount and date, shows its month and leaves the plan alone. Sliders, padlocks, Drain, advice, saving or deleting pay or a category, and opening a version all keep its amount and date. | That reordering and changing the month keep them too. Its age. |
| Ticks | A new balance changes the plan's ticks as the rules say, and the steps in the row above keep the pay's tick. Other than opening a version, they also keep the ticks of the bills that were there. When a category is saved or deleted, each bill keeps its names or has its tick set aside under the old ones. | A new bill's first tick. Which tick a version's bill takes, and that opening a version loses none. Which bills are named as overdue or paid early. |
| Each day | From the balance's date on, each paycheck, bill and share of flexible money counts once, on the right day, unless it's already in the balance. Each day follows from the one before, and each month from the last. An added day has the same balance in the next month. What's left to spend leaves out just the shares before the balance's date. A month ends with what it starts with, plus the pay still to arrive in it, less the bills and spending still to come. | The names in a day's list, the added days' dates, today's mark, and that the strip's labels stay apart. |
| The verdict | The forecast runs to the day before the first pay after the month, which always comes within two months. It stops with the month if there's no pay, or at the end of 9999. The tightest day is the first with the lowest balance, which is below zero just if a day ends overdrawn. A day's bills clear just if the day before's balance and that day's pay cover them, so they all clear if no day is overdrawn. | The verdict's words, and the count of days overdrawn. |
| Cards | They cover each day that has a balance once, and are cut just at paydays. Each has the right pay, bills and lowest balance, and names bills just when some don't clear. | Which names a card gives. |
| Advice | It moves just the bill that it names, to a later one of the pay's usual dates, and saves the month's last day as "the last day". | That it's offered whenever a move would work, and is the best move. |
| Versions | Saving one keeps the plan on screen, changes no other and repeats no name. Deleting one removes no other. In the balance's month and the next twelve, and no others, the plan and every version are ranked by their lowest balances. Each is forecast from the very budget that opening it gives. There's a warning for each padlocked amount that a version lacks, unless it may be there under a new name. | The order of a tie, and whether pay differs. Telling a renamed category from a new one. That the page asks before opening one, and warns of nothing else. |
| Saving and forms | Nothing is proved. | Saving, backups, old budgets, unreadable text, Undo, two tabs at once, the forms and double clicks. A test can't time its taps, so real double taps were tried by hand, with touch emulated. |

Three things are checked each time, as the page runs:

- Advice is offered only once a forecast with it has left no day overdrawn.
- Only the balance's month and the next twelve get daily balances.
- A saved budget or a backup is refused if an id repeats, an amount is out of range, a category is below its floor, or pay that goes by weeks has the Friday checkbox on.

The tests also compare the code with plain models of a raise, the paydays, the unpaid bills, thirteen months of balances, the forecast's last day, the versions' ticks, whether pay differs and the best advice.

## The rules

### Rules that must always hold

- The categories and the unassigned money add up to the month's pay, to the cent.
- Unassigned money goes first. Then, whether a slider or a bill rose, a category gives nothing while an earlier one that's free to give is above its floor.
- Dragging a slider away and back restores every amount.
- Each paycheck counts in the pay of just one month, the one that it's due in.
- Pay that's set to come the Friday before never arrives on a weekend, late, or more than two days early. Other pay arrives when it's due.
- From the balance's date on, every paycheck and bill counts exactly once, unless it's already in the balance, and then never.
- A day has the same balance, to the cent, in every month that shows it.
- "Every bill clears" appears only if no day ends overdrawn from the balance's date, or a later month's 1st, until the first pay that arrives after the month on screen. Nothing later is checked.
- No slider, category, pay, version or change of month alters the balance that you entered, or its date.
- Renaming or deleting a bill, or its category, never changes that bill's tick in a version that has it under its old names.

### Categories

- Amounts are in dollars, up to $9,999,999.99 each. They're shown whole, with their signs on the same line.
- A category's floor is its bills plus the least of its flexible spending. A padlock stops sliders and draining, but not the category's own form.
- A bill is owed even if it can't be afforded. A dearer one drains the categories in order, and whatever is still missing shows as negative unassigned money. The saved category takes its own turn, unless it's new or padlocked, or that save changed its flexible amount.
- Less pay, or a month with fewer paydays, drains nothing by itself. The page says how far over the plan is, and the Drain button takes that in order.
- A new category starts with the first colored picture that's unused, or the bag if none is left.

### Sliders

- What a lowered slider frees becomes unassigned, once those that it had just drained are repaid.
- A *run* is a series of moves on one slider, and letting go doesn't end it. You can bring the slider back whenever the categories and the month's pay are as it left them. The page remembers the last 200 runs until it's reloaded, and if two left the same amounts, the later one counts.
- Sliders move in round dollars, but snap to the exact amount that they left. That amount always has a notch to itself, so a thumb may be drawn a notch or two off.
- A finger moves a slider only by dragging sideways along it, which enters any amount that was being typed, as a mouse does. If a second finger joins or the browser interrupts, the slider goes back to where that drag began. A tap, scroll or pinch changes no amount, keeps what's being typed and leaves nothing to undo.

### Pay

- Pay is *due* on its usual date, and a *payday* is any day that it *arrives*, even if it's $0. For pay and bills alike, a date that the month lacks becomes its last day first.
- Pay that comes once or twice a month has a checkbox, "Comes the Friday before, if it's a weekend". Holidays are ignored, and bills don't move. It starts off, as it is in the example and in anything saved without it. It keeps its tick while you try a weekly or two-weekly schedule in the form, and saving one clears it.
- That Friday is then the payday everywhere but the form, which keeps the usual dates. The day's list says when the pay was due.
- Pay that's due on the 1st or 2nd can arrive in the month before, and reaches the balance then. The pay's button lists the month's own paychecks by their arrival, as in "Jul 30, 13th", and a card that would say "No pay yet" says "Paid Jul 30".

### The balance

- One balance is kept, and its date never moves by itself. Entering one offers today's date, allows any other, and then shows that month. Its amount and date are always on screen, with its age once that date has passed.
- The example, and anything saved before balances had dates, start on the 1st with nothing ticked. "Start my own" gives $0 today.
- Each of the next twelve months starts from what the month before ends with, with the same categories, undrained. So a change that's made there also changes the months leading up to it.
- Earlier and later months have no balances, verdict, advice or ranking. They still show their days, with pay and bills, and their sliders and versions work.

### Ticks

- Only the balance's month has ticks, so next month's rent can't be marked as paid, nor last month's as owed. They open when a balance is entered.
- Each bill has a tick, "already paid", and a new one starts ticked if it's dated before the balance. The tick stays with its bill through a new name, amount or due date. An unticked bill is taken on its due date or the balance's date, whichever is later.
- Bills that are overdue or paid early are named beside the balance. A ticked one that's due on the balance's own date counts as paid early.
- Pay from before the balance's date is in the balance. Pay on that very day has one tick, "already in", which starts unticked. It's shown only while the plan has pay on that day, and versions share it.
- A new amount for the same date changes no tick. A later date in the same month ticks the bills that have fallen due since, starts the pay's tick afresh, and leaves the rest. Any other date starts them all afresh.
- A version's bill takes the tick of the plan's bill with the same name, in a category of the same name, and otherwise goes by its date. Where bills share those names, each tick goes to just one: the same bill, or else one that's due on the same day, or else the first.
- A tick is set aside, under its bill's names, if you open a version that lacks the bill, or rename or delete the bill or its category. Versions that have the bill take that tick, and later balances treat it like any other.
- The tick of a renamed or deleted bill stays aside even if another bill is given its names. A version shares the plan's tick again once it's opened, or the bill gets its old names back.

### The strip and the verdict

- Within a day, pay arrives first, then bills are taken, and then flexible money is spent. A day's bills clear only if there's enough for all of them. A bill that bounces in more than one month is named once.
- Flexible money keeps its shares through the whole month. Those before the balance's date count as spent, and in that month each category says how much is left. In a month with no payday, spending over the paydays is taken on the 1st.
- Days before the balance's date stay on the strip, with no balances.
- Days are added after the month until the day before pay next arrives, even in the month after next, with the same categories, undrained. The twelfth month has them too. There are none if pay arrives on the 1st, if there's no pay, or in December 9999. They're shaded, and labeled with their own months.
- The verdict, the cards, the tightest day, the days overdrawn, the advice and the ranking count the added days, and none before the balance's date. The month's pay, categories and unassigned money cover the whole month. They and "Month ends with" leave the added days out.
- With no pay and no categories, there's no tightest day and no green card.
- On a phone, a long strip has a row for each month. Where the days are too narrow, about one in three is numbered, and today always is. Today's mark moves within a minute of midnight, or of coming back to the tab.

### Advice

- A new due date is suggested only if, with the bill moved in every month, no day of this month's check ends overdrawn. It may not suit a later month.
- Any bill may move to one of the pay's usual dates that falls after it in the month on screen, even one that's before the balance's date. The Friday that a weekend moves pay to is never offered. The smallest bill is tried first, and then the shortest delay.
- Pay on the month's last day is suggested, and saved, as "the last day". So a bill on the 30th is offered that in May, but not in April.

### Versions

- Versions share the one balance. Each keeps its own pay, categories and padlocks, and is carried forward by them to its own next payday. Opening one gives the figures that its row showed, and loses no tick.
- A version that's drawn over the strip stops where either ends. In a month with no balances, versions are listed as they were saved.
- A version whose pay differs from the plan's says so, with its total for the month. Pay is the same if it brings the same amounts on the same days in every month, with the same Friday checkbox, whatever its names, its order or the payday that was entered.
- Opening a version asks first, and only once, if it would change the pay, replace a plan that isn't saved, or change or remove an amount that's padlocked on screen. The padlocked category is looked for by name, or else as the same row with the same picture.

### Saving, Undo and forms

- Undo takes back the last 200 changes, until the page is reloaded or is changed in another tab. A tab that finds it has missed another's change shows that change in place of making its own, and says so.
- The browser asks before you leave a half-filled form, or changes that it couldn't save. Escape drops a form without asking, as does deleting its row in another tab. A killed browser may lose its last saves.
- Saved text that can't be read is kept aside, and the page offers to download it unchanged, or to discard it after asking. If a second turns up, both are offered until the next save, which keeps the newer.
- A double click or double tap on a form's or a question's button does just what one does. Other buttons, such as Next month, count every press. A double tap is two taps within half a second and 30 pixels.

## Known limits

The owner has chosen to leave these as they are.

- **Any paycheck ends the check, however small it is.** Add pay of $20, or even $0, on the 1st, and this month can say "Every bill clears" though next month's rent will bounce. Only next month shows the shortfall.
- **Pay that comes early for a holiday counts twice.** If January 1's pay comes on December 31 and is in the balance that you enter that day, January adds it again. No tick can stop that.
- **A balance in another month, or on an earlier day, starts the ticks afresh.** So a bill that's overdue on August 31 is dropped without a word when you enter a balance for September 1.
- **A version doesn't follow later ticks on a renamed bill.** If you rename Loan and then tick it, a version that still calls it Loan has it unticked.
- **A version with other paydays can count pay that's already in your balance.** If Sunday's pay came on Friday and you ticked it, a version with the Friday checkbox off gets it again on Sunday.
- **Opening one version can mark another's bill as paid.** Say that it's the 20th, and two versions add Gym, due on the 5th and on the 25th. Opening the first ticks Gym by its date, and the second then has it as paid early.
- **Opening a version can remove a padlocked category without asking.** Say that you delete Gym, and add a padlocked Savings with the same picture and amount. A version that has Gym can be taken to have Savings under another name.
- **Any change in another tab clears Undo,** even a change of month, so a deletion becomes final.
- **A pinch that starts on a slider doesn't zoom the page.**

## The code

site/src/rules has the rules, with no vars or views. site/src/state.stet holds and saves the household, and site/src/views draws it. Tests and styles sit beside their files. The page tests share the helpers in driving.tests, and the sample budgets are in rules/fixtures.tests.

| To learn about | Read, in site/src/rules |
|-|-|
| Giving way | giving.stet and budget.stet |
| Sliders and Undo | editor.stet and track.stet |
| When pay is due, and when it arrives | calendar.stet and paydays.stet |
| The balance and its ticks | bank.stet and set_aside.stet |
| Each day's balance | forecast.stet, which uses entries.stet, carry.stet and shown_month.stet |
| Cards and advice | stretch.stet and advice.stet |
| Versions | household.stet and differences.stet |

ledger.stet says what each day should come to, and horizon.stet carries that on to the next payday. They, the other spec functions and the tests' plain models look like copies of the code that they check. Keep them apart from it, or one slip would change both. rules/proofs has the longer proofs.

The page uses Stet's look, icons, dialog, menus, toasts, tooltips, shortcuts, extra/sortable, extra/data_table and extra/undo. It leaves out tabs and extra/panes, since the sliders and the strip have to be seen together, and have to stack on a phone. The strip is drawn by hand, since there's no part for charts.
