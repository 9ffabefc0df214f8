# Reviews

## 2027-01-08, of 761b927

**No bug found.**

### What was tried
All of it was against the built server.
- About 7,000 random trials, with 110,000 reports, compared with a separate model of README.md's and NOTES.md's rules. They mixed pulls, corrections, withdrawals, skipped days, refunds, overspending and past delays. Every plan, round, wait, `wait_ends`, drop and rival agreed.
- Bad `pulled` lists, dates and amounts, misspelled and repeated fields, a body cut short, time zones, and names with markup, braces and control characters.
- A stranger and a client's token on each of a trial's routes, wrong join codes, a deleted account's name taken again, repeats with an idempotency key, 32 corrections with pulls at once, and the limit of 200 trials.
- A kill and a restart, a second server on the same data, and data from an early build (071d99b). Damaged data stops the service from starting, and so does a file cut short after a clean stop. One cut short after a kill starts without the lost writes, and the store logs a torn end.
- 32 ads reported daily for 447 days, with purchases at every delay up to 90. The requests that were timed took under 0.1 s, in 140 MB.
- README.md's figures for the simulated trials. They hold, but for two averages that were rounded down.

### For the owner to decide
Each of these follows README.md or NOTES.md, but could hurt a user. A row is (ad, day, cents, purchases), from day 1. Unless it says otherwise, the daily amount is 9000 and the window is 0.

1. **A rejected ad can't be pulled if it's one of the last two,** so never in a trial of two. The ticket has no such limit, and it's the open question in NOTES.md. With budget 27000, report (A, 1, 3000, 1), (B, 1, 3000, 20) and (C, 1, 0, 0), and A is dropped. Pulling C on day 2 gets 400. C keeps half of every plan, and the client is told that B is tied with an ad that never ran. README.md says to pull early, but here C had only been idle for a day. Should the pull end the trial?
2. **A typo that's found too late costs an ad its place, and the client keeps seeing it.** With budget 90000, report (A, 1, 30000, 10) in place of 3000, beside (B, 1, 3000, 10) and (C, 1, 3000, 10). A is dropped. Report day 2, and send A's true row on day 3. The budget is put right, but the page still says that A is clearly worse and "spent 300.00 for 10 purchases", with no doubt shown. Only a drop that drew on past delays can be in doubt. Should any drop be?
3. **An ad can be dropped on clicks from that same day, if its slow buyers haven't shown yet.** With budget 900000 and a window of 7, B has 4500 and 20 purchases every day. A has (A, 1, 1, 0), is held up for six days, and then has (A, 8, 4500, 0). The one cent counts as running on a closed day, so the wait is 0, and B wins on day 8 with no caveat. Should an ad need more than that on closed days?
4. **An ad that's just as good can lose "on clear evidence", since its buyers are slower.** With budget 900000 and a window of 30, A and B each spend 4500 a day. B wins on day 31, with no caveat, in both of these cases. Should a winner wait out the window, or the page warn of it?
   - Each has 50 buyers a day, and 9 of A's take 25 days. The client is given odds of 281.
   - Each has 20 buyers a day, 10 of A's take 20 days, and 8 of each ad's are refunded after 25 days. The odds are "over 1,000". Without the refunds, they tie.
5. **With past delays, a finished trial can't be told that its winner is wrong.** With budget 9000, a window of 30 and 20 past purchases at 1 day, report (A, 1, 4500, 1) and (B, 1, 4500, 12). B wins on day 2. A report that A had 30 by day 11 gets 409, so the drop isn't put in doubt. Should a finished trial take late purchases?
6. **A pull can replace a winner, or turn a tie into a win.** With budget 9000, report (A, 1, 3000, 1), (B, 1, 3000, 60) and (C, 1, 3000, 11), and B wins. Correct that date, pulling B, and the page says that C wins. It lists B as pulled, but not that B had clearly beaten C. If B has 11, three tied ads become a win for C. The ticket allows this. Should the page give a pulled ad's figures?
7. **Eight purchases from one click win a trial.** With budget 9000, (A, 1, 4500, 8) from one click beats (B, 1, 4500, 0). The owner has settled that each purchase is a separate buyer.

## 2027-01-08, of 229e0d2

**No bug found.** The code is the same as above, so this looked where that review didn't.

### What was tried
All of it was against the built server.
- What the client is told. In 2,000 random trials, after each of 29,000 reports and withdrawals, every reason was compared word for word with one worked out separately from the rows. So were the compared dates, `in_doubt`, the page's entries, `usual_days` and the trial's delays. The page was read as HTML, since there was no browser to hand.
- Upgrades. 600 trials were begun on three earlier builds (60b6afe, 913eaa0 and f1de69c), killed, and continued on this one. Each read and went on like one that was only ever sent to this build. Going back to f1de69c works until a pull is stored. It then refuses to start, and loses nothing.
- Eight callers reporting, correcting and withdrawing with idempotency keys, and another making and withdrawing links, through 30 kills and 10 stops. None of 7,000 writes was lost or done twice, and no withdrawn link opened.
- Memory that's nearly full, a journal that can't grow, and a data folder that's replaced while in use or reached through a link. Writes that couldn't be saved got 503 or 507, and every accepted one was kept.
- Twenty forms of a withdrawal's date, bodies in other encodings, odd join codes, and a link with a query, a stale token or another site's headers. No token was in the log or the data.
- The routes for a trial on 32 ads with ten million purchases at each delay of each day, and 40 clients reading its page at once. The slowest report took 0.2 s.

### For the owner to decide
These go on from the list above, with the same rows and defaults. None is ruled out by README.md or NOTES.md.

8. **Catching up a day at a time, from one export, can make an equal ad lose.** With budget 900000 and a window of 7, A and B each spend 4500 a day for 20 buyers. B's buy at once, and A's take 5 days. After day 12, send one report for each day, with that day's rows as they now stand. Every purchase is dated on its click's day, so the wait is 0, and B wins on day 10 "on clear evidence". The trial's delays then tell the next trial that everyone buys at once. The same rows in one report drop nobody. README.md asks for totals as they stood at the end of `through`, but not what to do if she no longer has them. Should it say to catch up in one report?
9. **One cent on a pulled ad can put off a tie by a whole window.** With budget 9000 and a window of 30, report (A, 1, 3000, 5), (B, 1, 0, 0) and (C, 1, 3000, 5), pulling B. With no rows through day 31, A and C tie. With (B, 30, 1, 0) in that report, `wait_ends` is day 60, though B's clicks can't be compared with anything. The ticket says both that no tie waits for a pulled ad, and that its later rows count towards the wait. Which should give way?
10. **A correction can let spent money be planned again.** With budget 24000, report (A, 1, 3000, 10) and the same for B and C, and run day 2's plan of 3000 each. Then correct day 1, pulling A. Day 2's report is accepted with only B's and C's rows, and day 3's plan is 9000 when 6000 is really left. Rule 8 goes by the corrected plan, and not the one that was run. Should an ad need a row if any plan for that date gave it money?
11. **A round in which nothing ran still cuts ads.** With twelve ads, A to L, budget 48000 and daily 12000, report (A, 1, 1000, 8), and 2 purchases for 1000 for each other ad. B to G are cut. The account is then paused, so report zeros. H, I and J are cut on day 2, and K on day 4, all on day 1's figures, with three quarters of the budget unspent. L has the same figures as those ten, and stays because it's listed last. Should an idle round be run again?
12. **A typo in an old row, put right in the next day's report, can stop the trial for a month.** With budget 540000 and a window of 3, A, B and C each spend 3000 a day. Each has 12 purchases on day 1 and one a day after that, all bought at once. Send (A, 1, 3000, 1) on day 29, and the true row on day 30. The wait goes from 0 to 29 days, and round 2 is held up until day 59. NOTES.md says that such purchases count as new, but the reply gives no hint of the cause. Should purchases that come back keep their dates?
13. **With past delays, one quick buyer can cost the best ad its place.** With budget 900000, a window of 30 and 20 past purchases at 1 day, report (A, d, 3000, 1), (B, d, 3000, 15) and (C, d, 3000, 15) on days 1 and 2. A is dropped, though with no purchase it would have been spared. On day 3, its first day has 30 purchases, twice its rival's. The drop is put in doubt, but A stays out with 97% of the budget left. README.md gives this as a limit. Should an ad in doubt come back?
14. **A password can't be changed or reset.** No route does either. If it's forgotten, the member's trials are out of reach once her sessions end, and her clients' links can't be withdrawn. If it leaks, she can only delete the account, and every trial with it. Should there be a way?
