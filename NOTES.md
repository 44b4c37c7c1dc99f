# Notes

## Rules that must always hold
1. If I'm accepted, I get exactly the visits in my contract, all from the same driver. If I'm not,
   nobody comes, and the company is told the true reason.
2. I'm not declined if I'd fit in the finished rounds, with their stops left in the same order. If I'm
   a returning customer, I'm not declined if I'd fit in them with the new customers left out.
3. I'm visited only on weekdays that I allow, and on the same ones each week or fortnight if my
   number of visits divides that way.
4. My visits are never too close together or too far apart, even from one cycle into the next, and a
   gap that I state is always kept. The only exception is the changeover from a saved plan, if I'm
   moved. Then the company is told that the gap is broken, or that it's unknown, and no other days with
   room in my driver's finished rounds would bring it nearer my limits.
5. A gap that I leave blank is no looser than its default, unless my own weekdays and stated gap force
   it, and then only by as many steps as they need. If I state no gap and allow enough weekdays for my
   visits, I'm never declined for my gaps.
6. As a driver, I'm home by the end of my hours, even with my break, and I have no round on a day off.
7. As a driver with a break, I get all of it, just once, in every long round, and never partway through
   a visit or a drive. The times on my sheet allow for it. I get none in any other round.
8. My notice names the driver and the days that the rounds do.
9. The same files and options give the same plan.
10. If my only customers are two or three neighbors, and one shared round suits them all and drives
    least, they get it, unless I turn the search off with `--effort 0`. Rules 1 to 6 come first, and
    so does keeping a returning customer's driver, days and changeover gap.
11. If my saved driver and days still suit me, and my saved rounds still fit, I keep them, whoever
    joins or leaves. A driver's name that's in the saved plan always means the same driver, even if two
    have swapped names.
12. If my driver is only replaced by one just like them, and nothing else changes, I keep my days. This
    covers only replacements with new names, which aren't in the saved plan.
13. I'm listed under CHANGES just when my visits start, stop or move.
14. A saved plan is written whole or not at all, and never over the customers' or drivers' file.

## Other rules
### Planning
- When there isn't room for everyone, the planner tends to turn away those who take the most time.
- It doesn't share work evenly, so with time to spare some days or drivers are left empty.
- Neighbors, or a whole village, may get a day or a driver that none of them would get alone, if sharing
  a trip saves driving.
- The list needn't be sorted by place, but its order can still change the plan.
- Visits repeat each week if their number is a multiple of 4, and each fortnight if it's otherwise
  even, however wide the gaps are. Nobody is visited twice in a day.
- A round starts from whichever of its two end stops is listed first among the customers.
- A driver leaves at the start of their hours, which can't run past midnight.
- Each drive is rounded up to the second, and each printed time up to the minute.

### Reasons for declining
- If stated gaps don't suit the allowed weekdays, the reason gives 1 or 28 for a blank gap.
- If the allowed weekdays are fewer than a quarter of the visits, the reason says how many are needed,
  whatever gaps are stated.
- The reason names the break only if no driver who may come could serve the customer alone, but one
  could without a break. If the break just leaves too little room beside other customers, the reason is
  that no room was found.

### Saved plans
- A customer who was declined isn't in the saved plan, so they're new the next time.
- A saved date may be before or after the new one, and a blank one isn't checked. One that isn't
  written as 2027-01-15 is a mistake, even without `--start`.
- The changeover gap is counted as though the new plan's cycle came straight after a saved one, and is
  held to the customer's limits as they are now. One that's reported as unknown is planned for in the
  same way.
- The rounds of a driver who has gone may pass to any driver with time for them, and not always to the
  one who was meant to replace them. Their customers may be split up, if that drives less.
- Someone who couldn't stay put, but is given their saved driver and days anyway, counts as kept.

### Reading the files
- An unknown column is refused, in case it's a misspelled limit. Headings, weekdays and drivers'
  names may be in either case.
- Two drivers can't share a name, and two customers can only if their addresses differ.
- Stated gaps that can't add up to four weeks are a mistake.
- Reading stops at the first mistake, and no plan is printed. A mistake in the headings is put on line
  1, even if blank lines come before them.
