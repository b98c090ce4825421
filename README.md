# Paycheck Budget Sliders

A monthly household budget in which you decide which categories give way first, and then see whether the bills clear between paydays. It runs in the browser, has no server, and keeps your budget in that browser's storage. It's written in Stet, whose pages are experimental, and it has been tried only in Chromium.

    stet run --watch    # serves the page, and needs Node 22.15 or later
    stet test           # runs the tests
    stet prove          # proves the claims
    stet release        # writes the site to site/dist

## Using it

The first visit shows an example household. Play with that, or press **Start my own**.

1. Add your pay, and say if it comes on the Friday before a weekend. Then add categories. Each can have dated bills, and flexible spending with a floor.
2. Enter the balance that your bank shows today, and tick what has already gone through.
3. Drag the categories by their handles into the order that they should give way. Padlock any that mustn't.
4. Move a slider, or type an amount. The strip shows the balance at the end of each day until the first pay after the month, and the cards under it say whether the bills clear between paydays. The added days are shaded, and on a phone a long strip has a row for each month. Click a day to see what's in it.
5. Save a version, change something, and compare. Versions are ranked by their tightest day, and one can be drawn over the strip.

Undo takes back the last 200 changes, until the page is reloaded or is changed in another tab. A tab that finds it has missed another's change shows that change in place of making its own, and says so. The browser asks before you leave a half-filled form, or changes that it couldn't save. The ⋯ menu downloads or restores a backup.

## The rules that it keeps

- **The categories and the unassigned money add up to the month's pay, to the cent.**
- **Each paycheck counts in exactly one month's pay, the one that it's due in,** whatever its Friday checkbox says.
- **Whether a slider or a bill rose, a category gives nothing while an earlier one that's free to give is above its floor.** Unassigned money goes before any of them.
- **"Every bill clears" appears only if no day ends overdrawn from the balance's date, or a later month's 1st, until the first pay that arrives after the month on screen.** Nothing later is checked. With no pay at all, the check ends with the month.
- **From the balance's date on, every paycheck and bill counts exactly once, unless it's already in the balance, and then never.**
- **Renaming or deleting a bill, or its category, never changes that bill's tick in a version that has it under its old names.**
- **A day has the same balance in every month that shows it,** to the cent.
- **No slider, category, pay, version or change of month alters the balance that you entered, or its date.**
- **Pay that's set to come the Friday before never arrives on a weekend, never late, and never more than two days early.** With that checkbox off, pay arrives on its usual dates.
- **Dragging a slider away and back restores every amount.** That still works after letting go and doing other things, whenever the categories and the month's total pay are as that slider left them. The page remembers the last 200 such runs until it's reloaded, and if two left the same amounts, the later one counts. Sliders move in round dollars, but snap to the exact amount that they left. That amount has a notch to itself, however near it is to its floor or to the most that it can reach, so a thumb may be drawn a notch or two off.

The owner has also settled these:

- **The balance has a date,** which never moves by itself. One balance is kept. Entering it offers today's date, allows any other, and then shows that month. Its amount and date are always on screen, with its age once that date has passed. The example, and a budget or backup from before balances had dates, start on the 1st with nothing ticked. "Start my own" gives $0 today.
- **Ticks.** Each bill of the balance's month has a tick, "already paid", which starts ticked if it's dated before the balance. A ticked bill isn't taken again. An unticked one is taken on its due date or the balance's date, whichever is later. Those that are paid early or overdue are named beside the balance. Earlier pay is in the balance, and pay on that very day has one tick, "already in", which starts unticked.
- **Only the balance's month has ticks.** So next month's rent can't be marked as paid early, nor last month's as still owed.
- **A tick stays with its bill** when its name, amount or due date changes, and a new bill starts by its date. A later balance in the same month ticks the bills that have fallen due since, starts the pay's tick afresh, and leaves the rest. A new amount for the same date changes no tick. Any other date starts them all afresh.
- **Flexible money** keeps its shares through the whole month. Those before the balance's date count as spent, and that day's own is still to come. In that month, each category says how much is left to spend. The month's pay, categories and unassigned money cover the whole month.
- **Only what's ahead counts** in the verdict, the cards, the tightest day, the days overdrawn, the advice and the ranking. Earlier days stay on the strip, with no balances.
- **The balance carries.** Each of the next twelve months starts from what the month before ends with, with the same categories, undrained. So a change that's made there also changes the months leading up to it. Earlier and later months have no balances, verdict, advice or ranking, but their sliders and versions still work.
- **Weekend pay.** Each paycheck that comes once or twice a month has a checkbox, "Comes the Friday before, if it's a weekend". It starts off, as it is in the example and in old budgets, versions and backups, and saving the pay as weekly or every two weeks clears it. With it on, pay that's due on a Saturday or Sunday arrives on the Friday just before. A date that the month lacks becomes its last day first. **Holidays are ignored,** and bills don't move.
- **That Friday is then the payday:** on the pay's button, the strip and the cards, for the added days, for spending over the paydays, and for "already in". The day's list says which date the pay was due. The form keeps the usual dates.
- **Pay that's due on the 1st or 2nd can arrive in the month before.** It reaches the balance then, but counts in its own month's pay, unassigned money and versions' totals. The pay's button lists the month's own paychecks by the days that they arrive, as in "Jul 30, 13th", and a card that would say "No pay yet" says "Paid Jul 30".
- **Added days.** The last stretch runs to the day before pay next arrives, even in the month after next, with the same categories, undrained. Each is labeled with its own month. No days are added if pay comes on the 1st, or there's no pay. They count in the verdict, the last card, the tightest day, the days overdrawn, the advice and the ranking, where each version runs to its own next payday. The month's pay, its unassigned money and "Month ends with" leave them out. A version that's drawn over the strip stops where either ends.
- **Advice.** A due date is suggested only if, with the bill moved in every month, no day ends overdrawn, added days included. Nothing later is checked, so the date may not suit a later month. Any bill may move to any later payday of the month on screen: the smallest bill first, and then the shortest delay. Only the pay's usual dates are offered, and never the Friday that a weekend moves one to. A payday on the month's last day is suggested, and saved, as "the last day".
- **A dearer bill.** A saved category's own flexible money takes its turn in the order. It's spared only if the category is new or padlocked, or that save changed its flexible amount.
- **Versions** share the one balance, and each is carried forward by its own pay and categories. A version's bill takes the tick of the plan's bill with the same name, in a category of the same name, and otherwise goes by its date. Opening one gives the figures that its row showed, and loses no tick.
- **When a bill or its category is renamed or deleted,** versions that have the bill under its old names keep the tick that it had then. Later balances treat that tick like any other. **It doesn't follow later ticks on the renamed bill.** A newly added bill still starts by its date.
- **A version keeps its own pay and padlocks.** One whose pay differs from the plan's, in amounts, schedules or the Friday checkbox, says so in its row, with its total for the month. Opening one asks first, and only once, if it would change the pay, change or remove a padlocked amount, or replace a plan that isn't saved.
- **Saved text that can't be read** is set aside. While any is, the page offers to download it unchanged, or to discard it, after asking.
- **A new category** starts with the first colored picture that's unused, or the bag if none is left. With no pay and no categories, there's no tightest day and no green card.
- **A finger moves a slider only by dragging sideways along it,** with no second finger down. A tap, scroll or pinch changes no amount, keeps what's being typed, and leaves nothing to undo.
- **A double click or double tap on any form's or question's button does just what one does.**
- **Amounts are shown whole,** with their signs on the same line. Today's mark moves within a minute of midnight, or of coming back to the tab.
- **What isn't kept.** A reload, or a lasting change to a category or the pay, ends a slider's way back. Escape drops a form without asking, as does deleting its row in another tab. A killed browser may lose its last saves.

Where the brief is silent, these were chosen:

- A category's floor is its bills plus the least of its flexible spending. What a lowered slider frees becomes unassigned, once those that it had just drained are repaid.
- A bill is owed even if it can't be afforded. A dearer one drains the categories in order, and whatever is still missing shows as negative unassigned money.
- Less pay, or a month with fewer paydays, drains nothing by itself. The page says how far over the plan is, and one button drains that in order.
- A finger's drag enters any amount that was being typed, as a mouse's does. If a second finger joins it, or the browser interrupts it, the slider goes back to where that drag began.
- A double tap is two taps within half a second and 30 pixels. Other buttons, such as Next month, still count every press.
- A padlock stops sliders and draining. The category's own form can still change it.
- Within a day, pay arrives first, then bills are taken, and then flexible money is spent. A day's bills clear only if there's enough for all of them. A date that a month lacks falls on its last day.
- A version that lacks a bill keeps that bill's tick aside while it's open, for the next version that has the bill. Later balances treat that tick like any other.
- A renamed or deleted bill's tick is still kept if another bill is then given those names, and the next rule picks between the two. A version shares the plan's tick again once it's opened, or the renamed bill gets its old names back.
- Where bills share a name, each tick goes to one of a version's bills: the same bill if it's there, or else one that's due on the same day, or else the first. Any that are left over go by their dates.
- The ticks are shown in the balance's month alone, and open when a balance is entered. The pay's tick is shown only while the plan has pay on that day, and versions share it.
- A month with no balances still shows its days, with their pay and bills. Its versions are listed as they were saved. The twelfth month keeps its added days.
- A ticked bill that's due on the balance's own date is named as paid early.
- Advice may name a payday that's before the balance's date, since the new due date also holds next month.
- A payday is any day that a paycheck arrives on, even one of $0. December 9999 has no next month, and so no added days.
- In a month with no payday, spending over the paydays is taken on the 1st.
- The Friday checkbox keeps its tick while another schedule is tried in the form, until that's saved.
- Where the strip's days are too narrow for a number and a space, about one in three is numbered. Today always is.
- A bill that bounces in more than one month is named once.
- A later payday is one that falls after the bill in the month on screen. So a bill on the 30th is offered "the last day" in May, but not in April.
- Pay is the same if it brings the same amounts on the same days in every month, whatever the paychecks' names and order, and whichever payday was entered.
- A padlocked amount is one that's padlocked in the plan on screen. Its category is looked for in a version by name, or else as the same row with the same picture, which is how a renamed one is found.
- Only one unreadable text is kept aside. If a second turns up, both are offered until the next save, which keeps the newer.
- Amounts are in dollars, up to $9,999,999.99 each.

## Known limits

The owner has chosen to leave these as they are.

- **Any paycheck ends the check, however small it is.** Add pay of $20, or even $0, on the 1st, and this month can say "Every bill clears" though next month's rent will bounce. Only next month shows the shortfall.
- **Pay that comes early for a holiday counts twice.** If January 1's pay comes on December 31 and is in the balance that you enter that day, January adds it again. No tick can stop that.
- **A balance in another month, or on an earlier day, starts the ticks afresh.** So a bill that's overdue on August 31 is dropped without a word when you enter a balance for September 1.
- **A version doesn't follow later ticks on a renamed bill.** If you rename Loan and then tick it, a version that still calls it Loan has it unticked.
- **A version with other paydays can count pay that's already in your balance.** If Sunday's pay came on Friday and you ticked it, a version with the Friday checkbox off gets it again on Sunday.
- **Opening one version can mark another's bill as paid.** Say that it's the 20th, and two versions add Gym, due on the 5th and on the 25th. Opening the first ticks Gym by its date, and the second then has it as paid early.
- **Opening a version can remove a padlocked category without asking.** Say that you delete Gym, and add a padlocked Savings with the same picture and amount. A version that has Gym can be taken to have Savings under another name.
- **Any change in another tab clears Undo,** even a change of month, so a deletion becomes final.
- **A pinch that starts on a slider doesn't zoom the page.**

## What's proved

These hold for every budget, whenever the calculation finishes. They're about the calculations, in site/src/rules. How a click, a key or a form reaches those, and what the page draws from their answers, is only tested.

The proofs take the ticks and the pay's dates as given, so they don't show that those match what your bank has done. A version with other paydays can count pay that's already in your balance, and a version's bill can be ticked though you never paid it, as the limits above say.

**The money**

A *run* is a series of moves on one slider, and letting go doesn't end it. What's said of a slider here is measured from where its run began, and not from its last stop.

- The categories and the unassigned money add up to the pay, which counts each payment that's due in the month, whenever it arrives. A version's total is counted in the same way. Unassigned money is whatever is left, and may be negative. The calendar itself comes from Stet's library.
- When you move a slider, save a category or press Drain, the categories give in order, never go below their floors, and give nothing if they're padlocked. The only others to miss their turn are the slider's own, and a saved one that's new or had its flexible amount changed. The pay, the month, and the balance's amount and date stay as they were.
- A slider goes as far toward what was asked as its floor and the others allow. They give exactly what the unassigned money doesn't cover. A slider never leaves the plan further over its pay than it was when the run began.
- When you save a category, the categories give exactly what the change costs beyond the unassigned money, or else all that they can. They give nothing toward what the plan was already over by.
- Saving pay changes or adds that one paycheck, and a padlock changes nothing but itself.

**Weekend pay**

- With the checkbox on, each payment arrives on a weekday, from zero to two days before it's due. A Friday brings its own pay and its weekend's, and any other weekday brings just its own.
- Each payment that's due arrives exactly once, in that month or the one before. That leaves out January of the year 0, which has no month before it.
- With the checkbox off, pay arrives just on its usual dates, and every month has a payday. That the page's figures are then as they were before there was a checkbox is only tested.
- The forecast, the cards and spending over the paydays all go by the day that pay arrives. The pay's button, a card's "Paid Jul 30", whether the pay's tick is shown, and the due date in a day's list are only tested.

**Away and back**

- Wherever a slider stops on its way, bringing it back to an amount that it had during that run restores every amount as it was then.
- So does bringing it back, by pointer or by keys, to the notch where its run began or where you last took hold of it.
- You can do other things before you bring it back, if they leave the categories and the month's total pay alone. That it also comes back after steps that cancel out, such as a change and its Undo, is only tested.
- An arrow key that moves a slider is undone by the opposite one, even if it stopped short at a floor or a limit, so long as the slider isn't taken hold of afresh in between.
- Moving a slider never changes the sliders' scale. When that scale is set, it has room for all that each slider could take. That it still has after other sliders have moved is only tested.

These proofs start from the notch that the browser reports, and use a copy of the few steps that the page takes with it. The slider on screen is only tested.

**The balance**

- Entering a balance keeps just that amount and date, shows that month, and leaves the plan alone. The plan's ticks then follow the rules above for the same date, a later one in the month, and any other.
- A slider, a padlock, saving pay, draining an overrun and a suggested due date change nothing of the balance or its ticks. Saving or deleting a category keeps the ticks of the bills that were there. Opening a version keeps the amount, the date and the pay's tick. That changing the month, deleting pay and reordering leave the balance alone is only tested, as is a new bill's first tick.
- When a category is saved or deleted, each bill either still has its names, or has its tick set aside under the old ones. That a version then takes that tick, and keeps it through later changes, is only tested.
- Versions are ranked in the balance's month and the next twelve, and in no others. That only those months get daily balances is checked each time they're worked out.
- What's left to spend is a category's flexible money, less its shares before the balance's date.

**The month**

- From the balance's date on, each paycheck and share of flexible money falls on its own day, unless it's pay that's already in. A ticked bill isn't taken in the balance's month. Any other is taken once a month, on its due date or the balance's date, whichever is later. Each day's balance is the day before's plus those sums, and earlier days have none.
- A month ends with what it starts with, plus the pay that arrives in it, less the categories, leaving out the pay, ticked bills and spending that are already in the balance. In the months after the balance's, nothing is left out.
- The forecast runs to the day before the first pay that arrives after the month, however small that pay is, and says nothing of later days. That pay always comes within two months. With no pay, or at the end of the year 9999, the forecast stops at the month's end.
- Next month starts with what this one ends with, and shows each added day with the same balance. "Month ends with" leaves those days out. The dates that they're labeled with are only tested.
- The tightest day is the first of those with the lowest balance. It's at or above zero exactly when no day of the forecast ends overdrawn. That the verdict's words follow from it is only tested.
- A day's bills are said to clear exactly when the balance from the day before and that day's pay cover them all. If no day ends overdrawn, every bill clears.
- The cards cover each day that has a balance once, added days included, and are cut at every payday and nowhere else. Each has the right pay, bills and lowest balance, and names unpaid bills exactly when one of its days doesn't clear. Which names it gives is only tested.
- The ranking has every version and the plan on screen, in order of their lowest balances. Each is forecast from its own pay and categories, in the month and from the balance on screen, up to its own next payday, and is the very budget that opening it gives. Which ticks a version's bills take, that none is lost, and the order of a tie are only tested.
- Saving a version keeps the pay and categories on screen, changes no version that has another name, and never leaves two with the same name.
- A suggested due date moves the one bill that it names to a later one of the pay's usual dates, and changes nothing else. A payday on the month's last day is saved as the last day of every month. That a date is suggested whenever one would work is only tested.
- Opening a version has a warning for each padlocked amount, unless the version has that amount in a category of the same name, or in one that may be the same category renamed. Telling a renamed category from a new one is only tested. So are that the page asks, and that it warns of no others.

## What's checked as it runs

- That a suggested due date leaves no day overdrawn until the first pay after the month is checked each time, by running the forecast with it, before it's offered.
- What's read from storage or a backup is refused if an id repeats, an amount is out of range, a category is below its floor, or pay that goes by weeks has the Friday checkbox on.

## What's only tested

Besides the above: reading and writing amounts, the names in a day's list, the count of overdrawn days, deleting pay, reordering, whether a version's pay differs, opening a version, which bills are named as overdue or paid early, the balance's age, Undo, saving, backups, old budgets, unreadable text, today's mark, that amounts fit, that day numbers and months' names stay apart, two tabs at once, fingers on sliders (with touch emulated, and never on a real phone), double clicks, the forms, and the figures, verdicts and drawings on the page.

A test can't time its taps, so only the rule for what counts as a double tap is tested. Real ones were tried by hand, with touch emulated.

Seven things are also compared with plain models. A raise is compared with moving one cent at a time, the paydays with stepping back from each due date, the unpaid bills with a walk through the days, thirteen months' balances with one unbroken walk, the versions' ticks with a list by name, and whether pay differs with a list of a year's deposits. The forecast's last day is compared with a walk to the next pay. The suggested due date is compared with trying every bill on every later usual payday, which is the only check that the best one is found.

## The code

site/src/rules has the rules, with no vars or views. Start with giving.stet, budget.stet, bank.stet and editor.stet. calendar.stet says when pay is due, and paydays.stet when it arrives. ledger.stet says what each day of a month should come to, and horizon.stet carries that on to the next payday. Both are for the claims alone, and proofs/ beside them has the longer proofs. site/src/state.stet holds and saves the household, and site/src/views draws it. Tests and styles sit beside their files.

The page uses Stet's look, icons, dialog, menus, toasts, tooltips, shortcuts, extra/sortable, extra/data_table and extra/undo. It leaves out tabs and extra/panes, since the sliders and the strip have to be seen together, and have to stack on a phone. The strip is drawn by hand, since there's no part for charts.
