# Reviews

## 2027-01-09, after the brochure (2de7cd2)

**No bug was found.** Four things are for the owner to decide, below.

### What was tried

- Four games of random shifts, days off, dismissals, orders, courtesies and brochures, with a reload each year. The page's outlook and its saved game agreed every year with the rules run outside the page.
- The largest house: 1929, twenty servants on mixed shifts, every comfort and 1,801 bells. Its week passed the audit, and ringing every bell changed nothing in the books.
- Each year of a modernized game with a brochure, at 1366 by 650 and 1440 by 900. The profit was always in sight, and the letter whole. The brochure was also looked at on a phone.
- Saves that were cut short, empty, or had a bad fee or brochure. Each gave the notice, and its text was kept. With storage full, the page says that it couldn't save.
- Double clicks, a held Enter, shortcuts typed in the staff's lists, and two tabs.

Sound, a screen reader and browsers other than Chromium weren't tried.

### For the owner to decide

Each begins from a first visit.

1. **Should a double click on Close the year close two years?** It does, and there's no undo. Dismiss Ada and set the fee to 9, so that the outlook says "Bess, Clara and Albert will give notice." Double-click Close the year. It's now 1892 and all three have left, with no time to read 1891's warning or act on it. Holding `n` or Enter closes just one year.
2. **Should a guest who was never brought the brochure's comfort escape the habit?** The ticket settles it in all the season's guests, the brief forbids that, and README.md sides with the brief. It happens in ordinary play. Offer the newspaper, put it in the brochure and close 1890. All twelve stayed, but Swift's guest has 43 bells to the others' 50, and a second brochure lifts that guest from 11 shillings to 13.

   It can also reward bad service. Dismiss Bert, offer boots, and boast of them every year. The Admiral room's guest never gets them, but will pay 16, 14 and 14 shillings in 1890 to 1892, against 14, 13 and 12 without that year's brochure.
3. **Should an open page put its game back when the save is spoiled?** Close five years, spoil `estate` in the browser's storage, open a second tab and raise its fee. The first tab still had a good game in 1895, and drops to 1890 with no notice. Only the spoiled text is kept. README.md says so, and it takes something outside the page to spoil a save.
4. **Should the player be told that Saturday's laundry can't wait for Monday?** Choose the five-day week and give Dot Saturday and Sunday off. Missed bells go from 37 to 42, while the staff list's advice still names only breakfast. README.md and the outlook's tooltip give the rule.

### What's called proved

Two slips were planted in a copy, and all 167 claims were still proved: leaving the brochure out of what guests will pay, and leaving an ordered invention's comfort off the offer. The program has neither. README.md now says that both of those jobs are only tested.

## 2027-01-09, a second look (a1fe66e)

**Two small bugs were found,** both in getting around the page. No figure was wrong, and no game was lost. The four questions above are still open.

### Bugs

Each begins from a first visit.

1. **"See the chart" doesn't show the chart once another record has been opened.** Click Account book, and then the outlook's link, "Each week: 0 h saved, 0 h of new work. See the chart ↓".
   - It should show the chart of the hours, as it says. The brief is built round that chart.
   - The page scrolls down to the empty account book, and there's no chart on it. The same goes for Timesheets and Visitors' book.
   - The ending has the same fault. Open Account book, set the fee to 60, close three years and lose the house. It says "The chart below shows where the hours went", and what's below is the account book.
2. **The keyboard's focus can be wholly hidden behind the top bar.** At 1366 by 650, open Courtesies, offer fresh flowers, click "See the chart", and press Shift+Tab ten times to get back to the brochure.
   - The focused control should be in sight. The ticket asks that the brochure work by keyboard, and names that size of window.
   - The focus is on "Put fresh flowers in the brochure", which lies 0 to 16 pixels from the top, under a bar that's 54 high. Nothing on the screen shows where the focus is.
   - With Inventions open, the seventh press hides "Buy for £500" in the same way, and Enter then buys the taps unseen. At 390 by 800 it happened to the fee's slider and a Hire button.

### For the owner to decide

1. **Should a screen reader say what an invention costs?** The button that reads "Buy for £500" is named "Buy Water taps", with no description, and the price is nowhere else in its row. Prices that can't be afforded are plain text. This was seen in Chromium's accessibility tree, and not with a real screen reader.
2. **Should scrolling on a phone be able to change the fee?** At 390 by 800, swipe up from the middle of the fee's slider. The page scrolls, and the fee goes from 10 to 33 shillings, which empties the house and is saved. The outlook shows it, and it can be put back. A bare slider does the same in Chromium.
3. **Should each room's bell have its own note?** A comment in chimes.stet says that it has, but the twelve share eight. Damask sounds as Willow does, Admiral as Rose, Amber as Lark, and Lilac as Wren.
4. **Does high-contrast mode matter?** With forced colors, the chart keeps its colors but its key loses them, so the bands can't be named. The dots of guests who stay and who don't look alike too.

### What was tried

All but the search for a winning game was done on the released site, in Chromium.

- The week as it's drawn, with seventeen servants on random shifts in 1903, and in 1929 on a five-day week. All 2,696 errands were read off the timesheets and checked against the shifts and days off. The day's totals, loads, wages and hours of waiting added up. At 224 moments, the house and the board agreed with the timesheets.
- Sixteen saves made by the rules of four earlier versions, back to the first. All opened. The twelve unfinished games each closed a year, and the cash moved by the outlook's profit.
- Whether the game can be won, by a search over plans. It met all three aims, with £30,050, a reputation of 91 and fifteen good years.
- Back, with and without the browser's page cache, and after another tab had closed a year. Storage that's blocked altogether, where the game goes on and says that it couldn't save.
- Every panel in 1929 at twelve sizes, from 320 by 568 to 2560 by 1440, with tablets and phones on their sides. Touch, dark mode, sorting the account book, and shortcuts with Ctrl, Alt or Meta held.
- Which notes the bells play, and that they stop when sound is turned off. Nobody listened to them.
- Speed, with 1,704 bells and from no servants to twenty laundresses. No click took a tenth of a second. Memory levelled off over two minutes at Blur.

No other browser was tried, and what README.md calls proved wasn't checked again.
