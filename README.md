# Every Bell at Once

Modernize a grand guesthouse from 1890 to 1929. Servants carry coal, water and breakfast through a cutaway mansion while a board of bells jangles below. Each invention shortens their errands, and teaches the guests to want something more. A chart shows where all the saved hours went.

It's a page of HTML and SVG, written in Stet. Stet's pages are experimental, and this one has been tried only in Chromium.

    stet run --watch    # serves it at http://127.0.0.1:8080
    stet test
    stet prove

## How to play

One week stands for each year. At the desk, buy inventions, offer courtesies, hire staff and set the fee. The same week is played again at once under the new plan, and the outlook shows how the year will end. Nothing is final until you **close the year**.

Aim to retire with £30,000, five stars, and fifteen years of five-day weeks for the staff. The bank forecloses if you owe more than £1,000. The game is saved in the browser, and `?` lists the keys.

## The rules, and how they're checked

The rules are in site/src/rules, which has no vars or views. Every proof is about calls that return.

**The oldest unanswered bell goes to the nearest free servant able to handle it.** Able means that it's their kind of work, and that they can finish by ten at night. A bell that nobody free can handle doesn't hold up those behind it. Nearest is in minutes to the bell, and a tie goes to whoever has waited more that week. A guest gives up after an hour, and laundry and repairs wait for two days.

- Proved: each match that the dispatcher makes follows this rule, and it stops only when no able servant is left for any ringing bell. The errands and the missed bells together number exactly the bells that were rung.
- Only tested: that each bell joins the queue at its own minute, leaves it on time, and is settled just once. Generated weeks are audited for this without using the dispatcher. The lengths of walks and errands are only tested too.

**Every working minute belongs to one errand or to waiting, and days off are honored.**

- Proved: no two of a servant's errands overlap, and none touches a day off or runs through the night. Their errands and their waiting add up to exactly their minutes on duty, and the tally behind the chart has the same total.
- Only tested: which of the chart's bands an errand goes in, and how long it would have taken by hand.

**Guests expect only comforts they have already experienced.** Everyone has had the comforts of 1890 at home. Anything else is at first a treat, which the guest doesn't miss if it never comes. Once it has been brought they expect it, even if it's withdrawn, and the habit grows for three years.

- Proved: every bell that a guest expects to have answered is for a comfort that they've experienced. A newcomer has experienced only the old comforts, and a stay adds just those that an errand brought to that guest's room.
- Only tested: that closing a year feeds that year's own errands into this, that a missed treat costs no goodwill, and that weekly baths become daily while the laundry doubles.

It's also proved that the cash is the inheritance plus the sum of the years' books, and that no order is placed on credit. The amounts in the books, and all that the page draws, are only tested. Nothing checks how the bells sound.

## Choices that the brief left open

- "Saved" hours are what the errands of 1890 would have taken by hand, less what they took. A bath that nobody used to take is new work, however quickly it's drawn.
- A bell that the player pulls is answered in the week on show, and never goes in the books.
- Prices are in constant pounds, but wages and rates rise. A house that never changes is lost in the end.
- There's no luck. The same plan always gives the same year.

## The code

- site/src/rules has the game. Start with dispatch.stet, timesheet.stet and guests.stet. week.stet works out a whole week in advance, and estate.stet goes from year to year.
- game.stet holds the saved game, and playback.stet the moment on show.
- site/src/picture draws the house, and site/src/panels the rest.

The page uses Stet's look, tabs, dialogs, tooltips, shortcuts, icons, data tables and zoomable frame. The staff list isn't a data table, since it's a form in a narrow column, and the timesheets are a drawing. Toasts were left out because the year's news should stay on the desk until it's been read. Stet has no part for charts here.
