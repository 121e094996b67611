# Every Bell at Once

Modernize a grand guesthouse from 1890 to 1929. Servants carry coal, water and breakfast through a cutaway mansion while a board of bells jangles below. Each invention shortens their errands, and teaches the guests to want something more. A chart shows where all the saved hours went.

It's a page of HTML and SVG, written in Stet. Stet's pages are experimental, and this one has been tried only in Chromium.

    stet run --watch    # serves it at http://127.0.0.1:8080
    stet test
    stet prove

## How to play

One week stands for each year. At the desk, buy inventions, offer courtesies, boast of one comfort in the brochure, hire staff, choose their shifts and set the fee. The same week is played again at once under the new plan, and the outlook shows how the year will end. Nothing is final until you **close the year**.

Aim to retire with £30,000, five stars, and fifteen years of five-day weeks that were hard for nobody. The bank forecloses if you owe more than £1,000. The game is saved in the browser, and `?` lists the keys. If another tab changes the game while the page is asking whether to lose the house or start again, a yes does nothing.

## The controls

These rules are only tested, and only in Chromium or a simulated browser.

**One gesture closes one year at most.** A click or a tap on Close the year, or on the Start again that takes its place, does nothing if it comes less than 0.9 seconds after the one before, whether or not that one did anything. So a double or triple press closes one year, and presses a second apart close one each. Each press of `n`, or of Enter or Space on the button, closes a year, and a key that's held down counts once.

**Scrolling never changes the plan.** A finger moves a slider, the fee's or the week's, by dragging it sideways, or by a tap, which counts when the finger is lifted. A touch that scrolls the page leaves the slider as it was. So does one that stops a gliding page, though that has only been tried by hand.

**The control that the keyboard is on can be seen.** One that's tabbed to is wholly in sight, clear of the top bar, and a panel at least partly. It's kept there if a change of plan moves it, unless the player has scrolled it out of the window. In a window that's 250 pixels high or less, the bar scrolls away with the page.

**"See the chart" shows the chart.** That link, in the outlook or the ending, opens "Where the hours went" and scrolls to it, with its tabs clear of the bar. Closing a year leaves the same record open.

## The rules, and how they're checked

The rules are in site/src/rules, which has no vars or views. Every proof is about calls that return. Three jobs that several rules rely on are only tested:

- Handing the page's plan to the rules, and drawing their answers.
- Working out which comforts are on offer. It isn't proved that every courtesy offered, and every invention fitted or on order, is counted.
- Working out the most that a guest will pay, which decides who stays. It isn't proved that a brochure raises it at all.

**The oldest unanswered bell goes to the nearest free servant able to handle it.** Able means that it's their kind of work, and that they can finish within their present stretch of duty. A bell that nobody free can handle doesn't hold up those behind it. Nearest is in minutes to the bell, and a tie goes to whoever has waited more that week. After that it goes by role, by day off, by shift in the order of the table below, and last to whoever was hired first. Whoever is on duty, a guest gives up after an hour, and laundry and repairs wait for two days, or until the week ends. The night isn't counted, so a bell that the player pulls just before ten is answered in the morning.

Of bells rung in the same minute, the guests' go first, by room in the order of the board, then repairs, then the player's own. Laundry goes with the room that sent it.

- One room's bells go in this order, whether they're habits or treats: a morning fire, washing water, breakfast, a swept room, trunks, lamps, an evening fire, a weekly bath, clean linen, flowers, boots, the newspaper, lapdogs, a wash before dinner, afternoon tea, a daily bath and then its towels, late suppers, shopping, every little thing, warmth just so, a spotless room, fresh sheets, cocktails.
- The machines' bells go in the order in which the machines were bought, with this year's orders last.
- The player's own go in the order in which they were pulled. Ringing every bell at once pulls them in the order of the board.

How the rule is checked:

- Proved of a finished week, for any staff, bells and inventions:
  - Each bell is answered or missed just once, and no errand begins before its bell rings or after it's given up on.
  - While a bell waits, nobody able to handle it stands idle or sets out for a later bell, even if it's missed in the end. A later bell is a younger one, or one of the same minute that's further down the week's list.
  - The servant who goes is the nearest of those who are free and able, and aren't sent to an earlier bell. If several are as near, none of them has waited more.
  - An errand begins where that servant's last one ended, and lasts as long as its route.
- Proved of a year's list of bells: the guests' and the machines' are in the order above.
- Only tested: the ties that are left after waiting, and the facts that those proofs start from. Those are the order of the rooms and comforts, who does which work, where each servant starts the week, the length of each walk, and each errand's route and where it ends.
  - Every walk in the house is compared with a step-by-step search.
  - Whole weeks are audited without the dispatcher, with up to twenty servants, 1,500 bells, any shifts and either length of week. So are three years of a real game, and a house whose bells all ring on the hour. The audit has its own copy of the shifts, and of the order of equally old bells.
- Also only tested:
  - The week on show is the planned one, with the player's bells added last, in the order pulled. None of the player's bells rings in the next game.
  - A plan gives the same year in whatever order it was made, apart from who has which name.

**Nobody works or waits outside their shift or on a day off, and every minute on duty belongs to one errand or to waiting.** Each servant has one shift, which is kept from year to year, and a new hand starts on All day. Pay is the shift's share of the All day wage, rounded down. After time off, a servant resumes where they stopped.

| Shift | On duty | Pay |
|-|-|-|
| All day | 6am–10pm | 100% |
| Early | 6am–2pm | 60% |
| Late | 2pm–10pm | 60% |
| Split | 6–11am, 3–8pm | 80% |

Each minute on duty is in exactly one of the chart's bands. Every errand for flowers, boots, the newspaper or lapdogs is in Courtesies, whether it's a treat or a habit, on offer or withdrawn. No invention brought those, so they never count as new work.

- Proved:
  - No two of a servant's errands overlap. None touches a day off or a minute outside their shift, or runs through the night.
  - A servant's errands and waiting add up to exactly their minutes on duty, by the hours in the table. The minutes behind the chart have the same total for the whole staff.
  - Courtesies has just the minutes of the errands for those four. New work has just those of repairs, of the comforts that inventions teach, and of the player's own bells, though those bells never reach the chart.
  - Choosing a day off or a shift gives it to that servant, and changes nobody else's. Hiring, dismissing and closing a year leave everyone else's as they were. The five-day week is everyone's or nobody's.
- Only tested: which band of new work an errand goes in, how long it would have taken by hand, the rounding to hours, the ending's totals, the pay, the late and missed bells by the hour, and which day off a new hand is given.

**A servant leaves unasked exactly when two years running were hard for them, and the outlook said so beforehand.** A load is the planned week's minutes on duty plus its minutes on errands, in hours rounded down. The limit is 160 in 1890 and falls by 2 each year, and a load above it makes the year hard. When a year is closed, whoever had a hard one gives notice, or leaves if they're under notice already. Everyone else's notice is withdrawn.

- Proved:
  - When a year is closed, a servant leaves exactly if they're under notice and the planned week is hard for them. The outlook has the same servants as leaving.
  - Of those who stay, just the ones who had a hard year are under notice.
  - Hiring, dismissing, and changing a day off, a shift or the length of the week never give anyone notice or take it away.
  - The books call a year hard for nobody exactly when it was.
- Only tested: the words of the warning and the news, the count in the ending, and that the aim leaves out hard years. Three whole games of random hiring, dismissing and shifts are also compared with a model that remembers each servant's hard years.

**Hiring first takes back last year's staff.** Whoever was dismissed from that role most recently this year returns, for no fee, with their name, shift, day off, notice and place in the order of hiring. Anyone else is a new hand, who never has the name of someone who worked last year. From 1891, each new hand who's still there when the year is closed adds an agency fee to its wages, which is that year's All day, six-day wage for their role. There are twenty beds.

- Proved:
  - If there's a bed, whoever is next to return does, just as they were but for the length of the week.
  - Last year's staff always stand in the order in which they were hired, ahead of any new hand.
  - A new hand is on All day, isn't under notice, and has no name that was on the staff when last year was closed.
  - There are never more than twenty servants.
- Only tested: that the next to return is the latest dismissed from that role, that a new hand can always be hired if there's a bed, and the fees.

**Guests expect only comforts they have already experienced.** Everyone has had the comforts of 1890 at home. Anything else is at first a treat, which the guest doesn't miss if it never comes. Once it has been brought they expect it, even if it's withdrawn, and the habit grows for three years, unless a brochure settles it sooner. Washing the towels isn't a bath.

- Proved:
  - Each room has one regular, and every bell that they expect to have answered is for a comfort that they've experienced.
  - Only guests who are staying ring. They ring only for a comfort that they've experienced, a daily bath's towels, or a treat that's on offer.
  - A treat alone never makes a guest cross, and nobody writes about a year in which they stayed away.
- Proved when a year is closed:
  - A guest who stayed gains a year's habit of just the comforts that were brought to their room in the planned week. The brochure's habit is settled if they've ever had its comfort. Their goodwill goes halfway to the marks for the stay, in which a missed treat doesn't count.
  - A guest who stayed away keeps their habits, and their goodwill goes a third of the way back to 70.
  - A newcomer has experienced only the old comforts, and their goodwill is the reputation that the year left.
- Only tested: that guests do ring for their habits and how often, so that weekly baths become daily while the laundry doubles. So are how answers earn marks, how the reputation is worked out, and when a room changes hands.

**At most one comfort is in the brochure, and it's always one that's on offer.** That's a courtesy, or the comfort of an invention that's fitted or on order. Choosing another replaces it. Withdrawing the courtesy or sending back the invention takes it out, and bringing that back doesn't restore it. Each year opens with no brochure.

A brochure adds £50 to the year's upkeep. That year its comfort adds twice its pence for a guest whose habit isn't settled, and the usual half for the rest, or nothing if the staff's shifts can't provide it, in which case its terms say so and name no pence. A guest who stays rings no differently. When the year is closed, the habit is settled at once in each guest who stayed and has had the comfort, that year or before. Those who stayed away keep the habits they had.

Guests pay for a boast even if it isn't kept, as they pay for whatever is on offer and staffed. A guest who has never been brought the comfort gains no habit, and it's still a treat next year. So a comfort that's always missed can be boasted of, at twice its pence, year after year.

- Proved:
  - The brochure's comfort is always on offer, and closing a year leaves no brochure.
  - Choosing a comfort that's on offer, or none, changes the brochure to that and changes nothing else.
  - Offering, withdrawing, ordering and sending back never put a comfort in. They take it out exactly when it's no longer on offer.
  - A brochure makes no difference to what a guest will pay if their habit is settled, or if the staff can't provide its comfort. Which comforts the staff's shifts can provide is proved too.
  - In the sum that prices a guest's comforts, a comfort's pence are doubled exactly if it's the one boasted of and the habit isn't settled. A boast never lowers that price.
- Only tested: that this year's brochure and comforts are the ones put into that sum, the £50, the words of the terms, that a guest who stays rings no differently, and that the choice survives a reload. Three whole games of random brochures are compared with a model of prices and habits. Two games without any have the cash, guests, bells and reputation that they had before there were brochures.

It's also proved that the cash is the inheritance plus the sum of the years' books, that the cash always covers what's on order, and that closing a year enters the outlook for its planned week. The amounts in the books, what goes back with an order, and all that the page draws, are only tested. Nothing checks how the bells sound.

A saved game is checked at run time, as it's read. One whose cash, orders, brochure, rooms, servants' names, order of hiring or five-day week break the rules above gives way to a new game, as does any other that can't be read. The page says so until the player first changes the new game or starts again, and that change puts the old text under `estate.unread` in the browser. A page that's already open when the save is spoiled goes on with its own game, and has no notice. If another tab then saves, it takes that as a new game.

A game that was saved before there were shifts opens with everyone on All day, under no notice and owing no fee. Its closed years keep their figures, and count as hard for nobody. One that was saved before there were brochures opens with none.

## Choices that the brief left open

- "Saved" hours are what the errands of 1890 would have taken by hand, less what they took. A bath that nobody used to take is new work, however quickly it's drawn.
- The hours spent on courtesies have a line of their own in a year's account and in the ending, if there was any such errand, even one that rounds to 0 hours. Years that were closed before courtesies had a band keep the figures that they have, so their courtesies stay under New comforts and count as new work, in the ending too.
- A new game has no last year, so nobody is taken back in 1890, and a name that's freed then can be given again. In an older save, whoever is on the staff as it opens counts as last year's.
- Closing the last year, or the one that loses the house, is like closing any other, so those who leave then are in the ending's count.
- The late and missed bells by the hour are the outlook's, so they leave out treats, repairs and the player's own.
- Guests pay for whatever is on offer, if someone who does that work has a shift that overlaps the hours when it's rung for. For laundry, any shift will do. The catalog says when nobody is there for a comfort. A treat that's always missed costs no goodwill, and never loses its novelty.
- Work isn't carried over from Sunday night. It's missed, so a laundress with the weekend off loses Saturday's loads.
- A bell that the player pulls is answered in the week on show, and never goes in the books. It's forgotten when the week comes round, the year is closed or a new game begins, in any tab. A new game opens its week where a first visit does.
- The post card grows when there's much news, so the desk's tabs then sit a little lower.
- Prices are in constant pounds, but wages and rates rise. A house that never changes is lost in the end.
- There's no luck. The same plan always gives the same year.

## The code

- site/src/rules has the game. Start with dispatch.stet, timesheet.stet, notice.stet and guests.stet. week.stet works out a whole week in advance, and estate.stet goes from year to year.
- fairness.stet there says what a fair week is, for the proofs, and audit.tests says it again for the tests. Neither may be merged with the dispatcher, which they check.
- game.stet holds the saved game, and playback.stet the moment on show. sight.stet keeps the focus clear of the bar.
- site/src/picture draws the house, and site/src/panels the rest.

The page uses Stet's look, tabs, dialogs, tooltips, shortcuts, icons, data tables and zoomable frame. The staff list isn't a data table, since it's a form in a narrow column, and the timesheets are a drawing, with the same errands listed under it for the keyboard. Toasts were left out because the year's news should stay on the desk until it's been read, and the notice of a lost save has to go when the game is changed, which a toast can't be told to do. The sliders are the browser's, wrapped in panels/slider.stet for touch, since Stet's has two thumbs. Stet has no part for charts here, so the late and missed bells by the hour are a small one of our own, which a screen reader hears as a list.
