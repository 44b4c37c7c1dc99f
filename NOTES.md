# Notes

## Open questions
- What if a renamed driver takes a name that's in the saved plan, as when two swap names? The saved
  plan has no homes or hours, so that looks just like a driver whose home or hours have changed. For
  now it's treated as that. Rule 12 and the aim of keeping drivers then come before rule 19, and if the
  two drivers differ, customers can change days or be stopped.

## Rules that must always hold
1. If I'm accepted, I get exactly the visits in my contract. If I'm not, nobody comes, and the
   company is told the true reason. I'm not declined if I'd fit in the finished rounds, with their
   stops left in the same order.
2. The same driver comes every time.
3. I'm visited only on weekdays that I allow, and on the same ones each week or fortnight if my
   number of visits divides that way.
4. My visits are never too close together or too far apart, even from one cycle into the next. The
   only exception is the changeover from a saved plan, if I'm moved, and then the company is told
   that it's broken, or that it's unknown.
5. As a driver, I'm home by the end of my hours, even with my break, and I have no round on a day off.
6. My notice names the driver and the days that the rounds do.
7. The same files and options give the same plan.
8. If my only customers are two or three neighbors, and one shared round suits them all and drives
   least, they get it, unless I turn the search off with `--effort 0`. Rules 1 to 5 come first, and
   so does keeping a returning customer's driver, days and changeover gap.
9. A gap that I state is always kept, including from one cycle into the next, with the same
   exception as in rule 4.
10. If I state no gap and allow enough weekdays for my visits, I'm never declined for my gaps.
11. A gap that I leave blank is no looser than its default, unless my own weekdays and stated gap
    force it, and then only by as many steps as they need.
12. If my saved driver and days still suit me, and my saved rounds still fit, I keep them, whoever
    joins or leaves.
13. As a returning customer, I'm never declined if I'd fit in the finished rounds with the new
    customers left out, and the other stops in the same order.
14. I'm listed under CHANGES just when my visits start, stop or move.
15. A saved plan is written whole or not at all, and never over the customers' or drivers' file.
16. As a driver with a break, I get all of it, just once, in every long round, and never partway
    through a visit or a drive. I get none in any other round.
17. The times on my sheet allow for my break.
18. If I'm moved, no other days with room in my driver's finished rounds would bring my changeover gap
    nearer my limits.
19. If my driver is only replaced by one just like them, and nothing else changes, I keep my days.

## Other rules
- When there isn't room for everyone, the planner accepts as many customers as it can, so it tends
  to turn away those who take the most time. With `--keep`, returning customers come first.
- After accepting the most customers, the planner aims for the least driving. It doesn't share work
  evenly, so with time to spare some days or drivers are left empty.
- Neighbors may get a day or a driver that neither would get alone, if sharing a trip saves driving.
  That goes for a whole village too.
- The list needn't be sorted by place, but its order can still change the plan.
- Without `--keep`, each run plans afresh, so one new customer can change other people's days.
- A customer who was declined isn't in the saved plan, so they're new the next time.
- If the plan couldn't be printed, it isn't saved, so that no change goes unseen.
- A saved date may be before or after the new one, and a blank one isn't checked. One that isn't
  written as 2027-01-15 is a mistake, even without `--start`.
- The changeover gap is counted as though the new plan's cycle came straight after a saved one, and is
  held to the customer's limits as they are now. One that's reported as unknown is planned for in the
  same way.
- The rounds of a driver who has gone may pass to any driver with time for them, and not always to the
  one who was meant to replace them. Their customers may be split up, if that drives less.
- Someone who couldn't stay put, but is given their saved driver and days anyway, counts as kept.
- Visits repeat each week if their number is a multiple of 4, and each fortnight if it's otherwise
  even, however wide the gaps are. Nobody is visited twice in a day.
- Stated gaps that can't add up to four weeks are a mistake in the file. Those that just don't suit
  the allowed weekdays get that customer declined, and the reason gives 1 or 28 for a blank gap.
- If the allowed weekdays are fewer than a quarter of the visits, the reason says how many are needed,
  whatever gaps are stated.
- A round starts from whichever of its two end stops is listed first among the customers.
- A driver leaves at the start of their hours, which can't run past midnight.
- A break comes out of the driver's hours, so wherever a rule says that a round fits, that's with its
  break. Adding one can move or stop a returning customer.
- The reason for declining names the break only if no driver who may come could serve the customer
  alone, but one could without a break. If the break just leaves too little room beside other
  customers, the reason is that no room was found.
- The planner doesn't try to avoid a break, or to bring it nearer the middle of the day.
- Each drive is rounded up to the second, and each printed time up to the minute.
- An unknown column is refused, in case it's a misspelled limit. Headings, weekdays and drivers'
  names may be in either case.
- Two drivers can't share a name, and two customers can only if their addresses differ.
- Reading stops at the first mistake, and no plan is printed.
