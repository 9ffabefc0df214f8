# Reviews

## 2027-01-08, of 761b927

**No bug found.**

### What was tried
All of it was against the built server.
- About 7,000 random trials, with 110,000 reports, compared with a separate model of README.md's and NOTES.md's rules. They mixed pulls, corrections, withdrawals, skipped days, refunds, overspending and past delays. Every plan, round, wait, `wait_ends`, drop and rival agreed.
- Bad `pulled` lists, dates and amounts, misspelled and repeated fields, a body cut short, time zones, and names with markup, braces and control characters.
- A stranger and a client's token on each of a trial's routes, wrong join codes, a deleted account's name taken again, repeats with an idempotency key, 32 corrections with pulls at once, and the limit of 200 trials.
- A kill and a restart, a second server on the same data, and data from an early build (071d99b). Damaged data stops the service from starting, and so does a file cut short after a clean stop. One cut short after a kill starts without the lost writes, and the store logs a torn end.
- 32 ads reported daily for 447 days, with purchases at every delay up to 90. The requests that were timed took under 0.1 s, in 140 MB.
- README.md's figures for the simulated trials. They hold, but for two averages that were rounded down.

### For the owner to decide
Each of these follows README.md or NOTES.md, but could hurt a user. A row is (ad, day, cents, purchases), from day 1. Unless it says otherwise, the daily amount is 9000 and the window is 0.

1. **A rejected ad can't be pulled if it's one of the last two,** so never in a trial of two. The ticket has no such limit, and it's the open question in NOTES.md. With budget 27000, report (A, 1, 3000, 1), (B, 1, 3000, 20) and (C, 1, 0, 0), and A is dropped. Pulling C on day 2 gets 400. C keeps half of every plan, and the client is told that B is tied with an ad that never ran. README.md says to pull early, but here C had only been idle for a day. Should the pull end the trial?
2. **A typo that's found too late costs an ad its place, and the client keeps seeing it.** With budget 90000, report (A, 1, 30000, 10) in place of 3000, beside (B, 1, 3000, 10) and (C, 1, 3000, 10). A is dropped. Report day 2, and send A's true row on day 3. The budget is put right, but the page still says that A is clearly worse and "spent 300.00 for 10 purchases", with no doubt shown. Only a drop that drew on past delays can be in doubt. Should any drop be?
3. **An ad can be dropped on clicks from that same day, if its slow buyers haven't shown yet.** With budget 900000 and a window of 7, B has 4500 and 20 purchases every day. A has (A, 1, 1, 0), is held up for six days, and then has (A, 8, 4500, 0). The one cent counts as running on a closed day, so the wait is 0, and B wins on day 8 with no caveat. Should an ad need more than that on closed days?
4. **An ad that's just as good can lose "on clear evidence", since its buyers are slower.** With budget 900000 and a window of 30, A and B each spend 4500 a day. B wins on day 31, with no caveat, in both of these cases. Should a winner wait out the window, or the page warn of it?
   - Each has 50 buyers a day, and 9 of A's take 25 days. The client is given odds of 281.
   - Each has 20 buyers a day, 10 of A's take 20 days, and 8 of each ad's are refunded after 25 days. The odds are "over 1,000". Without the refunds, they tie.
5. **With past delays, a finished trial can't be told that its winner is wrong.** With budget 9000, a window of 30 and 20 past purchases at 1 day, report (A, 1, 4500, 1) and (B, 1, 4500, 12). B wins on day 2. A report that A had 30 by day 11 gets 409, so the drop isn't put in doubt. Should a finished trial take late purchases?
6. **A pull can replace a winner, or turn a tie into a win.** With budget 9000, report (A, 1, 3000, 1), (B, 1, 3000, 60) and (C, 1, 3000, 11), and B wins. Correct that date, pulling B, and the page says that C wins. It lists B as pulled, but not that B had clearly beaten C. If B has 11, three tied ads become a win for C. The ticket allows this. Should the page give a pulled ad's figures?
7. **Eight purchases from one click win a trial.** With budget 9000, (A, 1, 4500, 8) from one click beats (B, 1, 4500, 0). The owner has settled that each purchase is a separate buyer.
