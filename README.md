# Paycheck Budget Sliders

A monthly household budget in which you decide which categories give way first, and then see whether the bills clear between paydays. It runs in the browser, has no server, and keeps your budget in that browser's storage. It's written in Stet, whose pages are experimental, and it has been tried only in Chromium.

    stet run --watch    # serves the page, and needs Node 22.15 or later
    stet test           # runs the tests
    stet prove          # proves the claims
    stet release        # writes the site to site/dist

## Using it

The first visit shows an example household. Play with that, or press **Start my own**.

1. Add your pay, and enter the balance that the month starts with.
2. Add categories. Each can have dated bills, and flexible spending with a floor.
3. Drag them by their handles into the order that they should give way. Padlock any that mustn't.
4. Move a slider, or type an amount. The strip shows the balance at the end of each day, and the cards under it say whether the bills clear between paydays. Click a day to see what's in it.
5. Save a version, change something, and compare. Versions are ranked by their tightest day, and one can be drawn over the strip.

Undo takes back changes until the page is reloaded, or is changed in another tab. The ⋯ menu downloads or restores a backup.

## The rules that it keeps

- **The categories and the unassigned money add up to the month's pay, to the cent.**
- **A category gives nothing until those above it are at their floors** or padlocked. Unassigned money goes before any of them.
- **Dragging a slider away and back restores every amount.** That still works after letting go or saving a version, until the budget is changed in another way or the page is reloaded. Sliders move in round dollars, but snap to the exact amount that they left.

Where the brief is silent, these were chosen:

- A category's floor is its bills plus the least of its flexible spending. What a lowered slider frees becomes unassigned, once those that it had just drained are repaid.
- A bill is owed even if it can't be afforded. A dearer one drains the other categories in order, and whatever is still missing shows as negative unassigned money.
- Less pay, or a month with fewer paydays, drains nothing by itself. The page says how far over the plan is, and one button drains that in order.
- A padlock stops sliders and draining. The category's own form can still change it.
- Within a day, pay arrives first, then bills are taken, and then flexible money is spent. A day's bills clear only if there's enough for all of them. A date that a month lacks falls on its last day.
- Every version is run through the month and the starting balance that are on screen. Changing the month doesn't carry the balance over.
- Amounts are in dollars, up to $9,999,999.99 each.

## What's proved

These hold for every budget, whenever the calculation finishes. They're about the code in site/src/rules, and not about what's drawn.

- The categories and the unassigned money add up to the pay. Which dates are paydays is only tested.
- When a slider moves, a category is saved or an overrun is drained, the other categories give in order, never go below their floors, and don't change if they're padlocked.
- A slider goes as far toward what was asked as its floor and the others allow. They give exactly what the unassigned money doesn't cover, and a slider's run never leaves the plan further over its pay than it began.
- Wherever a slider stops on its way, bringing it back to the amount at which its run began restores the whole budget.
- The month ends with its starting balance plus the unassigned money, so the strip loses no cent. Which day each sum falls on is only tested.
- The tightest day is the first of those with the lowest balance.
- The ranking has every version and the plan on screen, in order of their forecasts' lowest balances. That each gets the right forecast is only tested.

A suggested due date is checked each time, by running the month with it, before it's offered.

## What's only tested

Besides the above: reading and writing amounts, turning a pointer's position into an amount, coming back to a place partway through a run, whether each bill clears, the stretches between paydays, Undo, saving, backups, two tabs at once, the forms, and the figures and drawings on the page. The sliders are also compared with a model that moves one cent at a time.

## The code

site/src/rules has the rules, with no vars or views. Start with giving.stet, budget.stet and editor.stet. site/src/state.stet holds and saves the household, and site/src/views draws it. Tests and styles sit beside their files.

The page uses Stet's look, icons, dialog, menus, toasts, tooltips, shortcuts, extra/sortable, extra/data_table and extra/undo. It leaves out tabs and extra/panes, since the sliders and the strip have to be seen together, and have to stack on a phone. The strip is drawn by hand, since there's no part for charts.
