# Notes

## Open questions
None.

## Rules that must always hold
1. If I'm accepted, I get exactly the visits in my contract. If I'm not, nobody comes, and the
   company is told the true reason. I'm not declined if I'd fit in the finished rounds, with their
   stops left in the same order.
2. The same driver comes every time.
3. I'm visited only on weekdays that I allow, and on the same ones each week or fortnight if my
   number of visits divides that way.
4. My visits are never too close together or too far apart, even from one cycle into the next.
5. As a driver, I'm home by the end of my hours, and I have no round on a day off.
6. My notice names the driver and the days that the rounds do.
7. The same files and options give the same plan.
8. If my only customers are two or three neighbors, and one shared round suits them all and drives
   least, they get it, unless I turn the search off with `--effort 0`. Rules 1 to 5 come first.
9. A gap that I state is always kept, including from one cycle into the next.
10. If I state no gap and allow enough weekdays for my visits, I'm never declined for my gaps.
11. A gap that I leave blank is no looser than its default, unless my own weekdays and stated gap
    force it, and then only by as many steps as they need.

## Other rules
- When there isn't room for everyone, the planner accepts as many customers as it can, so it tends
  to turn away those who take the most time.
- After accepting the most customers, the planner aims for the least driving. It doesn't share work
  evenly, so with time to spare some days or drivers are left empty.
- Neighbors may get a day or a driver that neither would get alone, if sharing a trip saves driving.
  That goes for a whole village too.
- Each run plans afresh, so one new customer can change other people's days.
- Visits repeat each week if their number is a multiple of 4, and each fortnight if it's otherwise
  even, however wide the gaps are. Nobody is visited twice in a day.
- Stated gaps that can't add up to four weeks are a mistake in the file. Those that just don't suit
  the allowed weekdays get that customer declined, and the reason gives 1 or 28 for a blank gap.
- If the allowed weekdays are fewer than a quarter of the visits, the reason says how many are needed,
  whatever gaps are stated.
- A round starts from whichever of its two end stops is listed first among the customers.
- A driver leaves at the start of their hours and takes no break. Hours can't run past midnight.
- Each drive is rounded up to the second, and each printed time up to the minute.
- An unknown column is refused, in case it's a misspelled limit. Headings, weekdays and drivers'
  names may be in either case.
- Two drivers can't share a name, and two customers can only if their addresses differ.
- Reading stops at the first mistake, and no plan is printed.
