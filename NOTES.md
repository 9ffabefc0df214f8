# Notes

## Open questions about the spec
None.

## Rules that must always hold
1. No ad is dropped on the strength of clicks too recent to judge.
2. A day's allocations add up exactly, in cents, and never exceed what's left of the budget.
3. Two ads are compared only over days on which both ran.
4. A dropped ad gets no more money, unless the report that dropped it is corrected or withdrawn, and some ad always survives.
5. A winner is named only when its last rival was clearly worse. Otherwise the client is told it's a tie.
6. A refused report changes nothing, and no report rewrites an earlier day's decision.
7. Only I can see or change my trials. My client's link shows that one trial, until I withdraw it.
8. If any plan gave an ad money for a day, that day doesn't pass without my saying what it spent, unless I withdrew that plan's report.
9. A withdrawn report leaves no mark on any later decision or plan.
10. With a join code set, nobody gets an account without it.
11. No ad without a purchase is dropped before it has run on a closed day.
12. On the same figures, past delays never lengthen `wait_days`, and don't affect it when `from_past` is false.
13. If no figures change, the wait is over once I've reported through `wait_ends`.
14. A pulled ad gets no more money, unless the report that pulled it is corrected or withdrawn.
15. No ad is dropped for losing to one that has been pulled by then.
16. The client sees every ad exactly once: still in, dropped or pulled.
17. Lowering a closed day's purchases and putting them back leaves their dates as they were.
18. No ad is cut for trailing a rival that it hasn't run beside since the round began.

## Other rules
- An ad ran on a day if it spent money on it. Free clicks aren't compared.
- A date can be reported once it has ended at the trial's UTC offset, which doesn't follow daylight saving.
- A report for a new date needs a row for each ad that any plan gave money since the latest date was first reported, on every date from the plan's through `through`, with zeros where it didn't run. That holds even if a correction left the trial waiting. Otherwise it gets 400, naming the earliest missing date and the first ad that lacks it. Dates past the trial's 366 days need no rows. Rows for other ads and dates are accepted, and count against the budget.
- A row may have more purchases than clicks, but none without a click. A report can't have two rows for one ad and date.
- A second report for the latest date corrects it, and that date's decision is made afresh, even if it dropped an ad or finished the trial. The first report's rows stand unless they're sent again. An earlier date gets 409, and so does a later one once the trial has finished.
- The latest date's report can be withdrawn, with all its corrections, even if it dropped an ad or finished the trial. The trial is then as if that date had never been reported, so the date before can be corrected again. The client's link is left as it is.
- Withdrawal goes back one step only. A date gets 409 if it has no report, if a later date's accepted report has ever followed it, or if it was first reported before the service had withdrawals. A withdrawn date that's reported again starts afresh. Anything but a real date, as YYYY-MM-DD, gets 400. A refusal changes nothing.
- A report's `pulled` names ads that were still in before its date, once each, and leaves at least two. Anything else gets 400, even a null. The report needs the same rows as any other.
- Pulled ads leave first, and the coach then decides among the rest. A pulled ad isn't a survivor or a rival. The round keeps its dates and its number of entrants. The ad's figures, including later rows, count towards the budget and the wait as a dropped ad's do, so its later clicks can put off a tie. Earlier eliminations stand, even if it was their rival.
- A correction without `pulled` keeps that date's list. One with it replaces the list, so `[]` puts the ads back, and it may name an ad that the same date's earlier report dropped. Withdrawing the date puts them back too.
- A decision's `pulled` has that date's names, in the trial's order. Pulling isn't an elimination, so it doesn't show in `dropped` or make the action `drop`. The results' `pulled` has each ad and its date, by date and then in the trial's order. Both are empty if nothing was pulled.
- If any ads were pulled, the client's page lists them with their dates under "Pulled", and says "Taken out by the advertiser, and not on the trial's evidence." A winner's summary then says "Every other ad that wasn't pulled" in place of "Every other ad".
- A report may cover several days. A purchase is then dated as late as it could have come, within the window if it could have come within it. A plan covers only the day after the latest report.
- A lower purchase total takes back the latest purchases first. A purchase after the window still counts, and its delay is recorded as 90 days at most.
- If a report lowers the purchases of a click date that's closed as of that report, and a later one raises them, they come back with their old dates, earliest first. Only those beyond them are new. Purchases that were taken away while the window was open only keep their dates if that date's report is corrected, since a refund and then a new buyer look the same. A typo that's corrected on its own date leaves no mark.
- Odd cents go to the survivors that are listed first.
- A round lasts a fixed number of days, or until the budget is gone. Unspent money goes to later rounds, and pays for extra ones while a full day's is left.
- An ad is only cut for trailing a rival if their compared dates include one on or after the first day of the round that just ended. It may be cut for a weaker rival that meets that. The next round begins even if nobody can be cut, and "clearly worse" needs no such date.
- Clicks after a round's last day don't hold up the next round. Those that the budget paid for do hold up a tie.
- An ad that never ran beside another on a day that's judged can't be dropped, so it ends in a tie that says so.
- A tied ad's reason adds that its totals mislead if, taken as a single day's figures, they'd make either of the two ads clearly worse with that many survivors.
- In `past_delays`, each `days` is 0 to 90 and appears once, each `purchases` is 0 to a billion, and they total at least 20. Anything else gets 400, even a null. They come back as sent, and a trial without them has no such field. A delay longer than the window counts as the window.
- Past delays stand in for the whole window's wait until closed days have 20 purchases, and while any ad, even a dropped or pulled one, has run only on unclosed days. `from_past` is true exactly then, even if something else makes the wait longer. Until 20 purchases have settled, `usual_days` is their median. They never count as settled purchases, or in a comparison.
- With past delays, an ad that has run only on unclosed days and has no purchase can't be dropped. It keeps its share, counts as a rival and takes a place in the next round. It doesn't hold that round up, but a tie waits for it. A purchase on any day ends that, even one that's too recent to judge, unless it's refunded. A tie doesn't wait for the first buyer of an ad that never ran, or of one that was dropped or pulled.
- If a decision had `from_past`, the reason for each ad that it dropped, and the summary of a tie that it declared, add "The wait for late buyers drew on earlier sales."
- Any elimination, with past delays or without, is `in_doubt` while its evidence would be below 1, against the same rival on its compared dates, with the figures as they now stand. Its reason then ends "Later figures have put this in doubt.", and the summary ends "An ad may have been dropped too soon." The ad stays out, and the outcome and the cited figures don't change.
- While a trial is `waiting`, `wait_ends` is the earliest new date through which a report with no pull, and only zeros for any rows that it needs, would end the wait, though a winner may come sooner. Otherwise it's null. The list of trials doesn't show it.
- A trial's delays are its own purchases from closed days, as of its latest report, in rising `days` and with no zero counts. They're given as recorded, even if they're past the window, or too few or too many to open a trial with.
- A stored trial doesn't know of plans that were replaced, or of purchases that were taken from a closed day, before the service began to remember them.
- A trial's terms can't be changed. It has 2 to 32 ads, which may run for 366 days from its start. A member has at most 200 trials.
- Amounts have no currency. A client's link is shown once, and ends with its trial or its owner's account.
- With `JOIN_CODE` set, a missing, wrong or unreadable `code` gets 403, whether or not the name is taken. Case and spaces count. The code is never logged or sent back. Without the setting, `code` is ignored.

### Settled by the owner
- **What makes one ad better?** More purchases for the money, and not for each click.
- **How sure must a drop be?** A small budget seldom settles twelve ads. So the end of a round may cut an ad without clear evidence, and its reason says so. The last rival only goes on clear evidence.
- **Does waiting cost money?** No. Between rounds every ad is paused, and the plan is all zeros.
- **What if the ad platform spends more than was planned?** The report is accepted, since the money is gone. The excess is shown, and nothing is planned past the budget.
- **When did a purchase come, if reports were skipped and its window had closed?** As late as it could have, since an earlier guess can get an ad dropped too soon. After a long gap, a few such purchases can make the coach wait up to 90 days.
- **How many slow buyers may be missed?** 1 in 10 overall, and 1 in 4 of one ad's. The coach doesn't always wait out the window.
- **Which purchase was refunded?** The latest, since totals don't say.
- **Can the recorded rows be listed?** No.
- **What of an ad that can't be compared?** It stays in, unless I pull it. Until then, one that the platform rejected keeps its share of each plan and forces a tie. So does a poor one whose only rival was dropped first.
- **Is part of a day's money worth a round?** No. So 199.00 at 100.00 a day ends after one round, with 99.00 unspent.
- **May a cut settle the trial?** Yes. It lowers the bar for the last rival, which can then be clearly worse on the same day, at lower odds than the ad that was cut.
- **Is each purchase a separate buyer?** Yes.
- **Are guesses at the join code limited?** No. Every wrong code gets 403, so the code has to be too long to guess.
- **What if I skip `wait_ends`, and report through a later date?** That promises nothing. A day that closes in between can lengthen the wait, and the reply then has a new `wait_ends`. A report through `wait_ends` itself always ends the wait, if no figures have changed.
- **Is an elimination in doubt if a compared date's spending is corrected to nothing?** That date is left out of the new evidence, by rule 3. If none is left the evidence is exactly 1, so it isn't in doubt.
- **May a pull leave fewer than two ads?** No. Neither of the last two has won, and I can stop spending. So a rejected ad that's one of them keeps its share and forces a tie.
- **Can a pulled ad put off a tie?** Yes, by its later clicks, as a dropped ad can.
- **Does a finished trial take a later report?** No. I can withdraw its last date, and report through a later one.
- **What if I catch up a day at a time, from one export?** Reports can't show it, so they're taken as sent. README.md warns of it.
- **Must an ad spend much on closed days, or a winner wait out the window?** No. One cent counts as running, and an ad with slower buyers can lose on clear evidence.
- **May a pull change who wins?** Yes. It can replace a winner or turn a tie into a win, and the page gives no figures for a pulled ad.
- **Does an ad in doubt come back?** No.
- **Can a password be changed or reset?** No.
