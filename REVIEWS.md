# Reviews

## 2027-01-08, of 617b46c

One bug was found, and six cases are left for the owner to decide.

**What was tried,** all in Chromium:

- 360 random budgets and some 7,900 steps on the built page, such as drags, keys, forms, ticks, versions, Undo and reloads. After each, the month's sum, every day's balance, the verdict and whether there's advice were compared with a separately written model. Many had weekend pay at a month's edge. All agreed, and each slider that came back restored every amount.
- Backups that were old, too new, empty, cut short or doubled; full storage; two tabs editing one category; odd names, amounts, years, languages and time zones; and double clicks.
- Strips of 30 to 62 days at 280 to 2,000 pixels, where the day numbers stayed about 5 pixels apart or more. With 30 categories, 120 bills and 20 versions, carried twelve months, a slider step took about 0.1 s.

### Bug: a double click on a form's Save, Cancel or Delete also moves the slider behind it

- **Input.** On a first visit, in a window of 768 by 1,024, press "Edit Eating out", and double-click Cancel. In a page test, that's `tab.resize(768, 1024)`, `tab.click("Edit Eating out")` and `tab.double_click("Cancel")`.
- **Right answer.** The form closes and no amount changes, as with one click. The person canceled, and chose no slider.
- **What it did.** Groceries rose from $520 to $878.22. That took all $68.22 of the unassigned money, and drained Fun ($135.49 to $35.49), Eating out ($180 to $40) and Car ($647.40 to $597.40) to their floors. It's saved at once. The page does say "Groceries takes…", as it would after a drag, and "Put back" or Undo restores the amounts, but not after a reload.
- **Also seen.** Save does the same at that size. At 1,280 by 800, a double click on that form's Delete also raises Groceries to $918.22. At 390 by 800, a double click on the pay form's Save or Cancel raises Fun by about $400, and a finger's double tap on its Delete lowers Fun to $90. It happens only where a slider lies behind the button. The page test notes that the press on Groceries "was ignored as a double press", but the slider moved.

### For the owner to decide

Each follows from a rule or a gap that README.md gives, and each could hurt someone. Unless a case says otherwise, pay is $1,400 on the 15th and the last day, with the Friday checkbox on. Food is $620 day by day, Home has Rent, $1,200 on the 1st, and Car has Loan, $400 on the 14th. All dates are in 2027.

1. **A version with the checkbox off counts a paycheck that's already in the balance.** Save "Before" with it off, turn it on, enter $1,660 on Aug 13, and tick "already in". "Before" gets that same pay again on Aug 15. It ranks first, with $1,220 against $390.62, and its month ends with $3,680 against $2,280, though its row says that its pay is also $2,800. Every version from before the checkbox has it off. Should pay that's in the balance be in it for every version?
2. **An overdue bill becomes paid, without a word, after a rename or a deletion.** Enter $900 on Aug 20, untick Loan, and save "Now". You're $229.38 short on Sep 14. Rename Car to Auto. "Now" then ranks $400 better than the same plan. Open it, and Loan is ticked, "Overdue" has gone, and "Every bill clears". The same happens if you delete Car to try life without it, and then open "Now". Should the tick follow the bill, or should the page say that it changed?
3. **Looking at one version can mark another's bill as paid.** Enter $900 on Aug 20. "No gym" is the plan, "Early" adds Health with Gym, $200 on the 5th, and "Late" has Gym on the 25th. Late's row says −$29.38. Open Early, and then No gym again. Late's row now says $170.62, and opening it gives "Paid early: Gym" and "Every bill clears", though nobody ticked anything. Should a tick that only came from a bill's date be kept aside?
4. **"Every bill clears" can stop one day short of the next payday.** Make the pay $2,400 on the 2nd, and enter $100 on Apr 30, the Friday that May's pay comes. April says "Every bill clears", and its card ends on May 31. But the next pay is on Jun 2, and Rent bounces on Jun 1, $961.33 short, which only May's page shows. Should the added days run all the way to the next payday?
5. **Any small pay on the 1st hides next month's rent.** Make the pay $2,400 on the 15th, and enter $500 on Sep 16. You're $1,689.95 short on Oct 14. Add pay of $20 a month on the 1st, and September says "Every bill clears", though Rent still bounces on Oct 1. Should a payday end the check, however little it brings?
6. **Pay that came last month prompts a needless cut.** This is README.md's open question. Make the pay $2,400 on the 1st, and enter $100 on Jul 30. July offers $2,580 as unassigned, of which $2,400 is August's pay. August says both "Every bill clears" and "The plan costs $2,220 more than your pay". Its Drain button sets Food to $0 in every month.

## 2027-01-08, of 37b4fbb

A second review of the same code, which looked where the first didn't. One small bug was found, and five more cases are left for the owner to decide.

**What was tried,** all on the built page in Chromium, with touch emulated:

- 500 random budgets, each saved from another tab. The cards, the versions' rows and order, a day's list and what's left to spend all agreed with a separately written model. In 100 of them, ten random steps were then undone and redone, and both ends matched.
- Swipes at several angles, pinches and flicks on a phone, and leaving a half-typed amount by a click, a drag or a scroll.
- Reordering by mouse, keys and finger, and with Escape, Undo or another tab's deletion in mid-drag. Ctrl+Z in fields and forms, and the browser's Back button, with and without its page cache.
- Invisible and broken characters in names, backups that an editor had saved again, and 250 versions, where every row could be reached and a slider step took about 0.1 s.

### Bug: on a phone, scrolling can throw away an amount that was just typed

- **Input.** On a first visit, at 390 by 800 with a touch screen, tap Groceries' amount and type 600 in its place. Before pressing Enter, scroll the page with a finger that lands on the Groceries slider, just under that field. Then press Enter. In a page test, that's `tab.add_touch_screen()`, `tab.resize(390, 1000)`, `tab.visit("/")` and `tab.type("Groceries amount", "600")`, and then `finger_down` on that slider at (200, 12), `finger_move` to (200, −150) and `finger_up`.
- **Right answer.** Groceries is $600 and Fun is $123.71, as they are when the same scroll starts in the page's margin. A touch that turns into a scroll should change nothing, as slider.tests says.
- **What it did.** The field went back to $520 during the scroll, with no message, and Enter saved nothing. So someone who types an amount and scrolls down to the verdict reads it for the old amount.
- **Also seen** when the finger landed on Fun's or Eating out's slider, 60% of the way along. The same spot on Car's slider, or on padlocked Savings', kept what was typed.

### For the owner to decide

Cases 1 to 3 use the first review's budget, and all but case 5 follow from a rule or a gap that README.md gives.

1. **A new balance can forget an overdue bill, without a word.** Enter $2,000 on Aug 31, tick the pay, and untick Loan. The page says "Overdue: Loan", and you're $309.38 short on Sep 14. Enter $1,980 on Sep 1, which is the same money less a day's food. "Overdue" has gone and "Every bill clears", and no tick can bring that debt back. Correcting a date does it too: $900 on Aug 21 with Loan unticked is $209.38 short, and $900 on Aug 20 then ticks Loan and clears. Should entering a balance name the overdue bills that it drops?
2. **Pay that comes early for a holiday counts twice, and no tick can stop that.** Make the pay due on the 1st and 15th. January 1, 2027 is a Friday, so suppose that it's paid on Dec 31, and enter $1,500 for that day, which includes it. January adds it again, and says "Every bill clears", with $1,000 left on Jan 14. Really you're $400 short then, for Loan. Holidays are ignored, as the ticket asks, but only README.md says so. Should the next paycheck have an "already in" tick too?
3. **Opening a version can remove a padlocked category without asking.** Add Gym, $50, and save "With gym". Delete Gym, add Savings, $50, padlock it, and save "Saving". Keep the pictures that the form offers. Open "With gym": nothing is asked, and Savings has gone, since it's taken for Gym renamed. With Savings at $200, the question says that it "will change to $50", but it's removed. Should the page ask whenever a padlocked name will go?
4. **Looking at another month in a second tab makes a deletion final.** With the example open in two tabs, delete "Staying in", which asks nothing and says "Undo brings it back". Press "Next month" in the other tab. Undo is now disabled in the first, and the version is lost. Should a change of month alone clear another tab's Undo?
5. **A pinch, or a finger that stops a flick, changes the budget if it lands on a slider.** In the example at 390 by 800, pinch to zoom with the first finger 60% of the way along Groceries' slider. The page doesn't zoom. Groceries rises from $520 to $760, Fun and Eating out are drained, and that's saved. Stopping a flick with a finger on that slider raised it to $810. Both act like a tap there, and "Put back" or Undo works until a reload. Should a finger have to take the thumb, or move sideways, before a slider moves?
