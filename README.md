# Every Bell at Once

This is a game about where saved time goes. You modernize a grand guesthouse from 1890 to 1929, while servants carry coal, water and breakfast through a cutaway mansion and a board of bells jangles below. Each invention shortens their errands, and teaches the guests to want something more. A chart shows what became of the saved hours.

You aim to retire with £30,000, five stars, and fifteen years of five-day weeks that were hard for nobody.

## Run it and play a year

The game is a page of HTML and SVG, written in Stet. This serves it at http://127.0.0.1:8080:

    stet run --watch

One week stands for each year. At the desk you buy inventions, offer courtesies, boast of one comfort in the brochure, hire staff, choose their shifts and set the fee. The week is played again at once under each new plan, and the outlook shows how the year will end. Nothing is final until you close the year.

Try this on a first visit, or after "Start again from 1890" under Aims.

1. Click **Buy for £500** beside the water taps. The outlook now has fees of £1,680, wages of £435, upkeep of £730 and a profit of £515. It says "Each week: 23 h saved, 4 h of new work."
2. Press `s` to turn the sound on.
3. Press `?` for the help, which lists the keys. Then click **Back to the house**.
4. Click **Close the year**. It's 1891 and you have £615. Lady Ashgrove writes "With water so handy, it seems slovenly not to wash before dinner."

## The rules

### The year

There's no luck, so the same plan always gives the same year. Prices are in constant pounds, but wages and rates rise, and a house that never changes is lost in the end. The bank forecloses if you owe more than £1,000. The last year, or the one that loses the house, is closed like any other, so servants who leave then are in the ending's count.

### Bells

**The oldest unanswered bell goes to the nearest free servant able to handle it.** A servant is able if it's their kind of work and they can finish within their present stretch of duty. A bell that nobody free can handle doesn't hold up those behind it. Nearness is in minutes to the bell, and a tie goes to whoever has waited more that week. After that it goes by role, by day off, by shift in the order of the table below, and last to whoever was hired first.

A guest gives up after an hour, whoever is on duty. Laundry and repairs wait for two days or until the week ends, so a laundress with the weekend off loses Saturday's loads. The night isn't counted, so a bell that's pulled just before ten is answered in the morning.

Bells of the same minute go in this order.

1. The guests' bells go first, by room in the order of the board, and laundry goes with the room that sent it. One room's bells, whether habits or treats, go in this order: a morning fire, washing water, breakfast, a swept room, trunks, lamps, an evening fire, a weekly bath, clean linen, flowers, boots, the newspaper, lapdogs, a wash before dinner, afternoon tea, a daily bath and then its towels, late suppers, shopping, every little thing, warmth just so, a spotless room, fresh sheets, cocktails.
2. Repairs go next, in the order in which the machines were bought, with this year's orders last.
3. Your own bells go last, in the order in which you pulled them. Ringing every bell at once pulls them in the order of the board.

A bell that you pull is answered in the week on show, and never goes in the books or the chart. It's forgotten when the week comes round, the year is closed or a new game begins, in any tab. A new game opens its week where a first visit does.

The outlook's late and missed bells, and the same by the hour, leave out treats and repairs. The staff list counts those too when it names the worst served work.

### Staff

**Nobody works or waits outside their shift or on a day off, and every minute on duty belongs to one errand or to waiting.** Each servant has one shift, which is kept from year to year. Pay is the shift's share of the All day wage, rounded down. After time off, a servant resumes where they stopped. The five-day week is everyone's or nobody's.

| Shift | On duty | Pay |
|-|-|-|
| All day | 6am–10pm | 100% |
| Early | 6am–2pm | 60% |
| Late | 2pm–10pm | 60% |
| Split | 6–11am, 3–8pm | 80% |

**A servant leaves unasked exactly when two years running were hard for them, and the outlook says so beforehand.** A load is the planned week's minutes on duty plus its minutes on errands, in hours rounded down. The limit is 160 in 1890 and falls by 2 each year, and a load above it makes the year hard. When a year is closed, whoever had a hard one gives notice, or leaves if they're under notice already. Everyone else's notice is withdrawn.

**Hiring first takes back last year's staff.** Whoever was dismissed from that role most recently this year returns, for no fee, with their name, shift, day off, notice and place in the order of hiring. Anyone else is a new hand, who starts on All day and never has the name of someone who worked last year. A new game has no last year, so in 1890 nobody is taken back and a freed name can be given again. From 1891, each new hand who's still there when the year is closed adds an agency fee to its wages. The fee is that year's All day, six-day wage for their role. There are twenty beds.

### Guests

**Guests expect only comforts they have already experienced.** Everyone has had the comforts of 1890 at home. Anything else is at first a treat, and a treat that never comes costs no goodwill and stays new. Once it has been brought, the guest expects it even if it's withdrawn, and the habit grows for three years until it's settled. Washing the towels doesn't count as a bath.

When a year is closed, the goodwill of a guest who stayed goes halfway to their marks for the service. One who stayed away keeps their habits, and their goodwill goes a third of the way back to 70. A newcomer has only the old comforts, and their goodwill is the house's reputation.

A comfort is on offer if it's a courtesy that you offer, or if its invention is fitted or on order. Guests pay its pence, or half once their habit is settled, so long as the staff can provide it. That takes someone who does the work, with a shift that overlaps the hours when it's rung for, though any shift will do for laundry. The catalog says when there's nobody.

**At most one comfort is in the brochure, and it's always one that's on offer.** Choosing another replaces it. Withdrawing the courtesy or sending back the invention takes it out, and bringing that back doesn't restore it. Each year opens with no brochure.

A brochure adds £50 to the year's upkeep, and doubles its comfort's pence for each guest whose habit isn't settled. If the staff can't provide the comfort, its terms say so and name no pence. Guests who stay ring no differently that year. When it's closed, the habit is settled at once in each guest who stayed and has had the comfort, that year or before. Guests pay for a boast even if it isn't kept, so a comfort that's always missed can be boasted of at twice its pence year after year.

### The chart

Each minute on duty is in exactly one of the chart's bands. Saved hours are what the errands of 1890 would have taken by hand, less what they took. New work is the repairs and the comforts that inventions teach, so a bath that nobody used to take is new work however quickly it's drawn.

Every errand for flowers, boots, the newspaper or lapdogs is in Courtesies, whether it's a treat or a habit, on offer or withdrawn. No invention brought those, so they aren't new work. They have their own line in a year's account and in the ending if there was any such errand, even one that rounds to 0 hours.

### The controls

**One gesture closes one year at most.** A click or a tap on Close the year, or on the Start again that takes its place, does nothing within 0.9 seconds of the one before, whether or not that one did anything. Each press of `n`, or of Enter or Space on the button, closes a year, and a key that's held down counts once.

**Scrolling never changes the plan.** A finger moves the fee's or the week's slider by dragging it sideways, or by a tap, which counts when the finger is lifted. A touch that scrolls the page, or stops it gliding, leaves the slider alone.

**The control that the keyboard is on can be seen.** One that's tabbed to is wholly in sight and clear of the top bar, and a panel is at least partly so. It's kept there if a change of plan moves it, unless you have scrolled it out of the window.

**"See the chart" shows the chart.** That link, in the outlook or the ending, opens "Where the hours went" and scrolls to it, with its tabs clear of the bar.

### Saves

The game is saved in the browser, and every tab shares it. If another tab changes the game while the page is asking whether to lose the house or start again, a yes does nothing.

A save is checked as it's read. It gives way to a new game if it can't be read, or if its cash, orders, brochure, rooms, servants' names, order of hiring or five-day week break the rules. The page says so until you first change the new game or start again, and that change puts the old text under `estate.unread` in the browser. A page that's already open when the save is spoiled goes on with its own game, and has no notice. If another tab then saves, it takes that as a new game.

Older saves still open, and their closed years keep their figures.

- A game from before brochures opens with none.
- A game from before shifts opens with everyone on All day, under no notice and owing no fee. They all count as last year's staff, and its closed years count as hard for nobody.
- Years that were closed before courtesies had a band keep them under New comforts, where they count as new work, in the ending too.

## What is proved, and what is only tested

    stet prove
    stet test

Every proof is about calls that return. Three jobs that several rules rely on are only tested.

- The page hands its plan to the rules, and draws their answers.
- The rules work out which comforts are on offer. It isn't proved that every courtesy offered, and every invention fitted or on order, is counted.
- They work out the most that a guest will pay, which decides who stays. It isn't proved that a brochure raises it at all.

### Bells

Each bell is proved to be answered or missed just once, and no errand begins before its bell rings or after it's given up on. While a bell waits, nobody able to handle it stands idle or sets out for a younger bell, or for one of the same minute that's further down the week's list. That list has the guests' and the machines' bells in order. Of those who are free and able, and aren't sent to an earlier bell, the nearest goes, and then whoever has waited more. An errand begins where that servant's last one ended, and lasts as long as its route.

The remaining ties, the rules for your own bells, and the late and missed bells by the hour are only tested. So are the facts that the proofs start from: the order of the rooms and comforts, who does which work, where each servant starts the week, and each walk and route. Whole weeks are also audited without the dispatcher, with up to twenty servants and 1,500 bells.

### Staff

It's proved that a servant's errands never overlap, touch time off or run through the night, and that with their waiting they add up to their minutes on duty. A day off or a shift goes to the servant it's chosen for, and is kept through hiring, dismissing and closing a year. The five-day week is everyone's or nobody's.

Who gives notice and who leaves is proved, and the outlook names the same leavers. Hiring, dismissing and changing anyone's hours never affect a notice. The books call a year hard for nobody exactly when it was.

It's proved that whoever is next to return does, if there's a bed, just as they were but for the length of the week. Last year's staff keep their order, ahead of any new hand. A new hand is on All day, under no notice, and has none of last year's names. There are never more than twenty servants.

It's only tested that the next to return is the latest dismissed from that role, that a new hand can always be hired if there's a bed, and that the aim leaves out hard years. So are the pay, the agency's fees, a new hand's day off, the words of the warning and the news, and the ending's count of leavers. Three whole games of random changes to the staff are compared with a model.

### Guests

It's proved that each room has one regular, who expects only what they've experienced. Only guests who are staying ring, and only for a comfort that they've experienced, a daily bath's towels or a treat that's on offer. A treat alone never makes a guest cross, and nobody writes about a year in which they stayed away.

What closing a year does to each guest's habits and goodwill is proved. A stay adds a year's habit of just the comforts that were brought to their room, apart from the one that a brochure settles, and a missed treat doesn't count in its marks.

The rules for what goes into the brochure and comes out of it are proved, and so is which comforts the staff can provide. In the sum that prices a guest's comforts, a boast doubles the pence of just its own comfort, and only if the habit isn't settled. It never lowers that price, and earns nothing if the habit is settled or the staff can't provide it.

It's only tested that guests do ring for their habits and how often, so that weekly baths become daily while the laundry doubles. So are how answers earn marks, how the reputation is worked out, and when a room changes hands. The brochure's £50 and its terms are only tested, as is that this year's boast and comforts are the ones put into that sum, and that guests ring no differently. Three whole games of random brochures are compared with a model.

### The chart and the books

It's proved that the minutes behind the chart add up to the staff's minutes on duty, and that Courtesies and new work each have just their own errands. The cash is the inheritance plus the sum of the years' books, and always covers what's on order. Closing a year enters the outlook for its planned week.

It's only tested which band of new work an errand goes in, how long it would have taken by hand, and what goes back with an order. So are the rounding to hours, the amounts in the books, the ending's totals, and that the order in which a plan was made changes nothing but the servants' names.

### The page

The controls, the handling of saves and all that the page draws are only tested, in Chromium or a simulated browser. A touch that stops a gliding page has only been tried by hand, and nothing checks how the bells sound.

## Known limits

- Stet's pages are experimental, and this one has been tried only in Chromium.
- A screen reader hears a Buy button as "Buy Water taps", without the price that's written on it.
- The twelve rooms' bells share eight notes.
- With forced high-contrast colors, the chart's key loses its colors, and the dots of guests who stay and who don't look alike.
- In a window that's 250 pixels high or less, the top bar scrolls away with the page.
- The post card grows when there's much news, so the desk's tabs then sit a little lower.

## The code

It's all in site/src.

- The folder rules/ has the game, with no vars or views. Start with dispatch.stet, timesheet.stet, notice.stet and guests.stet. Then week.stet works out a whole week in advance, and estate.stet goes from year to year.
- game.stet holds the saved game, playback.stet the moment on show, and commands.stet the keys and the commands that ask first. sight.stet keeps the focus clear of the bar.
- The folder picture/ draws the house, and panels/ draws the rest.
- Page tests share the helpers in player.tests. Any test can get a played game from rules/managers.tests, or a made-up one from rules/estate.tests.
- The spec functions, fairness.stet, audit.tests and the tests' models repeat the rules on purpose. Keep each apart from the code that it checks, or one slip would change both.

The page uses Stet's look, tabs, dialogs, tooltips, shortcuts, icons, data tables and zoomable frame, and leaves these parts out.

- The staff list isn't a data table, since it's a form in a narrow column. Nor are the timesheets, which are a drawing with the same errands listed under it for the keyboard.
- There are no toasts. The year's news should stay on the desk until it's been read, and the notice of a lost save has to go when the game is changed, which a toast can't be told to do.
- The sliders are the browser's, wrapped in panels/slider.stet for touch, since Stet's has two thumbs.
- The charts are our own, since Stet has no part for them here. A screen reader hears the late and missed bells by the hour as a list.
