# Reviews

## 2027-01-09, after the brochure (2de7cd2)

**No bug was found.** Four things are for the owner to decide, below.

### What was tried

- Four games of random shifts, days off, dismissals, orders, courtesies and brochures, with a reload each year. The page's outlook and its saved game agreed every year with the rules run outside the page.
- The largest house: 1929, twenty servants on mixed shifts, every comfort and 1,801 bells. Its week passed the audit, and ringing every bell changed nothing in the books.
- Each year of a modernized game with a brochure, at 1366 by 650 and 1440 by 900. The profit was always in sight, and the letter whole. The brochure was also looked at on a phone.
- Saves that were cut short, empty, or had a bad fee or brochure. Each gave the notice, and its text was kept. With storage full, the page says that it couldn't save.
- Double clicks, a held Enter, shortcuts typed in the staff's lists, and two tabs.

Sound, a screen reader and browsers other than Chromium weren't tried.

### For the owner to decide

Each begins from a first visit.

1. **Should a double click on Close the year close two years?** It does, and there's no undo. Dismiss Ada and set the fee to 9, so that the outlook says "Bess, Clara and Albert will give notice." Double-click Close the year. It's now 1892 and all three have left, with no time to read 1891's warning or act on it. Holding `n` or Enter closes just one year.
2. **Should a guest who was never brought the brochure's comfort escape the habit?** The ticket settles it in all the season's guests, the brief forbids that, and README.md sides with the brief. It happens in ordinary play. Offer the newspaper, put it in the brochure and close 1890. All twelve stayed, but Swift's guest has 43 bells to the others' 50, and a second brochure lifts that guest from 11 shillings to 13.

   It can also reward bad service. Dismiss Bert, offer boots, and boast of them every year. The Admiral room's guest never gets them, but will pay 16, 14 and 14 shillings in 1890 to 1892, against 14, 13 and 12 without that year's brochure.
3. **Should an open page put its game back when the save is spoiled?** Close five years, spoil `estate` in the browser's storage, open a second tab and raise its fee. The first tab still had a good game in 1895, and drops to 1890 with no notice. Only the spoiled text is kept. README.md says so, and it takes something outside the page to spoil a save.
4. **Should the player be told that Saturday's laundry can't wait for Monday?** Choose the five-day week and give Dot Saturday and Sunday off. Missed bells go from 37 to 42, while the staff list's advice still names only breakfast. README.md and the outlook's tooltip give the rule.

### What's called proved

Two slips were planted in a copy, and all 167 claims were still proved: leaving the brochure out of what guests will pay, and leaving an ordered invention's comfort off the offer. The program has neither. README.md now says that both of those jobs are only tested.
