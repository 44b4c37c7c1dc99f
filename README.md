# Recurring Service Rounds

This command plans the work of a company that visits the same customers again and again, such as a
cleaner or a linen service. You give it a list of customers and a list of drivers. It gives each
customer one driver and regular days in a four-week cycle, and puts neighbors on the same day to save
driving. It then prints each day's rounds, a notice for each customer, and the reason for anyone whom
it had to decline.

## Making a plan
Run these commands from the top of the project. The first builds the program, and the second plans for
the company in example/. A `$` marks what you type, and `...` stands for lines that are left out here.

    $ stet build -o tmp/rounds
    ...
    $ tmp/rounds example/customers.csv example/drivers.csv
    Accepted 12 of 12 customers.
    Each cycle has 46 visits in 16 rounds, with 8 h 37 min of driving.

    == ROUNDS ==
    ...
    Week 1, Tuesday: Bilal, until 14:00
      09:00          Leave home
      09:01  75 min  Abbey Hotel, 3 North Parade, Bath
      10:16          Back home
    ...
    == NOTICES ==

    Harbour Cafe, 2 Quay Street, Bristol
      Your driver is Ann.
      We come every Monday and Thursday.
      That's 8 visits in each four-week cycle.
    ...

To plan for your own company, copy those two files and edit them as "The two files" describes. The
planner aims first to accept as many customers as it can, and then to drive as little as it can.

| Option | What it does |
|-|-|
| `--start DATE` | This gives the Monday of week 1, such as 2027-01-11. Rounds and notices then have dates. |
| `--speed KMH` | This sets the average speed, which is 40 by default. A road is taken to be 1.3 times the straight line. |
| `--effort N` | This sets how long to search, from 0 to 10000. The default of 100 usually takes a few seconds for 300 customers, and a few minutes for 10,000. More effort tends to fit more customers, with less driving. With 0 there's no search, so neighbors may get separate trips, and rounds may sprawl unless the list is sorted by place. |
| `--save FILE` | This also writes the plan as CSV, for a later `--keep`. |
| `--keep FILE` | This plans from a saved file, so that customers keep their days and drivers. |

The program exits with 0 if everyone is accepted, 1 if the plan leaves someone out, 2 for a mistake in
the command or a file, and 3 if the output or the saved plan couldn't be written.

## The two files
Both files are UTF-8 CSV with a heading row. They're read as though the invisible direction marks in
pasted text weren't there: U+061C, U+200E, U+200F, U+202A to U+202E, and U+2066 to U+2069.

| Customers' column | What it holds |
|-|-|
| `name`, `latitude`, `longitude` | These say who the customer is, and where, in degrees. |
| `minutes` | This is the length of a visit. |
| `visits` | This is the number in four weeks, from 1 to 28. So 1 is monthly, 2 is every other week, 4 is weekly and 8 is twice a week. |
| `address` (optional) | This is printed beside the name. |
| `days` (optional) | These are the allowed weekdays, such as `Mon-Thu` or `Tue Fri`. A blank allows any. |
| `min_gap`, `max_gap` (optional) | These are the fewest and most days from one visit to the next. "Blank gaps" says what a blank means. |
| `driver` (optional) | This names the driver whom the customer has to have. |

| Drivers' column | What it holds |
|-|-|
| `name`, `latitude`, `longitude` | These say who the driver is, and where their rounds start and end. |
| `mon` to `sun` (optional) | These are each day's hours, such as `08:00-16:30`. A blank or `off` is a day off. |
| `break` (optional) | This is the break in a long round, in whole minutes from 0 to 120. A blank or 0 means none. |

### Blank gaps
A stated gap never moves. A blank gap starts at its default, whether or not the other is stated. By
default, 1, 2, 4, 8 and 12 visits are as evenly spaced as whole days allow, so twice a week is 3 or 4
days apart. Other numbers get one more day each way, so 3 visits are 8 to 11 days apart.

If no pattern on the customer's weekdays keeps those limits, each blank gap widens by a day, the least
down and the greatest up. That repeats until some pattern does, and no further. The least stops at 1,
and the greatest at 28. So 8 visits on `Mon Tue Wed` are 2 to 5 days apart, and 3 visits on `Tue` are
5 to 14. If the widest limits leave no pattern, the customer is declined.

Only the customer's own row decides this. Gaps never widen to suit a driver's working days, to make
room or to save driving. So stating both gaps, as wide as the customer will accept, leaves the planner
freer.

### Breaks
A round is *long* if its drives and visits, with the trip home, come to more than four hours, counted
to the second. A driver who has a break takes it once in each long round, and in no other. It starts as
soon as a visit ends. That visit is the last one to end within four hours of leaving home, where exactly
four hours counts, or the first if none ends that soon. Here Ann has a break of 30 minutes:

    $ tmp/rounds example/customers.csv example/drivers_with_break.csv
    ...
      10:27  40 min  Harbour Cafe, 2 Quay Street, Bristol
      11:07          Break for 30 min
      11:53  45 min  Station Vets, 4 High Street, Keynsham
      12:53          Back home
    ...

The break comes out of the driver's hours, so they're still home in time. That leaves less room for
visits, though the planner doesn't try to avoid a break or to choose its time. If a customer's visit
and trip would fit a driver's hours but for the break, the reason for declining them says so. With
`--keep`, a new or longer break can move or stop someone whose saved round no longer fits. Breaks aren't
in the summary, the notices or a saved plan.

## When the list changes
Without `--keep`, each run plans afresh, so one new customer can change other people's days. To avoid
that, save the first plan:

    $ tmp/rounds example/customers.csv example/drivers.csv --start 2027-01-11 --save tmp/plan.csv
    ...

From then on, edit the two files as customers and drivers come and go. Plan from the saved file, with a
start that's a whole number of four-week cycles later. In example/later_customers.csv, one customer has
left, one has joined, and the bakery now allows only Monday and Tuesday:

    $ tmp/rounds example/later_customers.csv example/drivers.csv --start 2027-02-08 --keep tmp/plan.csv
    Accepted 12 of 12 customers.
    Each cycle has 49 visits in 16 rounds, with 9 h 5 min of driving.
    Since the saved plan: 10 kept, 1 moved, 1 new, 1 stopped.

    == CHANGES ==

    Weir Bakery, 6 Silver Street, Bradford-on-Avon
      Moved. It was Bilal, every Friday.
      The changeover gap is 4 days, outside their limits.

    Hillside School, 7 Church Road, Bath
      New.

    Mr Lewis, 5 Beach Road, Portishead
      Stopped. It was Ann, on Thursday of week 2.
    ...

That only tries the change. When you're happy with it, run it again with `--save tmp/plan.csv` added.
Only those under CHANGES need to be told anything. A customer is kept if they have the same driver and
days, new if they're accepted and weren't in the saved plan, and stopped if they were in it and are now
declined or gone.

**The changeover gap** runs from a customer's last saved visit to their first new one. The new plan
takes over at the start of a cycle, so for someone who's moved, that one gap may break their limits.
Ring them if it does.

If a customer's days move, and any of their saved dates is on or after `--start`, the file can't give
their last real visit. That happens when you save twice before a cycle begins. Their entry then ends
with "The changeover gap is unknown, as the saved plan may not have begun.", so check their last visit
yourself. With earlier dates, blank ones or no `--start`, the saved plan is taken to be the one in use
until the new one starts. If it never was, a broken gap can go unreported.

**Most customers stay put.** A customer is *returning* if their name and address are in the saved file,
in either case. They're taken in the order of the customers' file, with those whose visits are now
longer last. Each keeps their driver and days if those still suit their row, and fit beside those
already kept with the stops in saved order. They're then never moved, even to share a trip or let
someone in, though a round's stops may be reordered.

**Everyone else** is planned around them. The aims, in order, are to accept the most returning
customers, leave the most with their driver, leave the most with their days, break changeover gaps by
the fewest days in all, accept the most new customers, and drive least. So keeping a gap can cost a
separate trip or a new customer, and driving can creep up over many changes. To see by how much, run
without `--keep` or `--save`.

**Drivers can be replaced.** If drivers are given new names, or replaced by others with new names and
the same home, hours and break, and nothing else changes but customers joining or leaving, then no
returning customer is stopped or changes days. That holds at any effort, with the drivers in any order.
Those who get another driver count as moved. A name that's in the saved plan always means the same
driver, even if two have swapped names, so don't pass one driver's name to another.

**The saved file** has a row for each visit, in the order of the printed rounds. The date is blank
without `--start`.

    $ head -3 tmp/plan.csv
    week,day,date,driver,name,address,minutes
    1,Mon,2027-01-11,Ann,Redland Nursery,"8 Elm Lane, Bristol",60
    1,Mon,2027-01-11,Ann,Mrs Okafor,"31 Hill View, Bristol",30

It's written once the plan is printed, whole or not at all, even if someone is declined. It can't be
the customers' or drivers' file. It's read as those are, with `date` and `address` optional. It's a
mistake if a customer's rows repeat a day or differ in driver or minutes, or if a date isn't a whole
number of cycles from the one that `--start` gives that row.

## Limits
- A large odd number of visits can be very slow to plan, and take far more than ten times as long as an
  even number. One company of 300 customers took 56 s with 13 visits each, and 2.7 s with 12.
- A customer whose name or address changes is stopped and new, and may get other days with no warning of
  the gap. That happens even if the change is only a no-break space, or Turkish capitals such as `IŞIK`
  for `Işık`. To keep their days, make the same change in the saved file.
- A saved plan doesn't hold `--speed`, so give the same speed on each run.
- Saving without `--start` drops the saved dates. A later start that's out of step then goes unnoticed.
- A customer whose place changes can push out one who's listed later, even if that one hasn't changed.
- A saved file that's cut short at the end of a row is believed, so customers whose rows were lost count
  as moved or new.
- `--save` replaces what was there without asking, so copy the old plan if you may want it back.
- Runs of spaces in a cell become one space.
- Ditto marks (`"`) are read as CSV quotes. Two on successive rows can join those rows, so that the
  second customer is neither accepted nor declined. Write each cell out instead.

## What's proved, and what's only tested
The proofs cover what happens after the files are read, and before the plan is put in words and its
times are rounded. Reading and printing are only tested.

### Checked on every run
The search's plan goes through a check before anything is printed, and the program stops if that fails.
It's proved that in any plan that passes:
- Each accepted customer has exactly the contracted number of visits, all from one driver, who is the
  one they asked for if they named one. A declined customer has none.
- The visits are on allowed weekdays, and repeat each week or fortnight if their number divides that way.
- As one cycle follows another, no two visits are closer than the least gap, and no wait is longer
  than the greatest. That leaves out the changeover from a saved plan.
- No round is on a day off, and each one's drives, visits, trip home and any break fit in the
  driver's hours. Wherever a round is said to fit below, that's with its break too.
- Nobody is declined who could be added to the finished rounds with the other stops left in their
  order. So if any customer could be served alone, someone is accepted.
- The reason for declining is true: no days keep the contract, no driver who may come works such
  days, a lone trip is too long even with no break, it's too long only with the break, or the rounds
  have no room.
- A returning customer keeps their saved driver and days, if those suit their row and each of their
  saved rounds still fits, with today's visit lengths and without those who have gone.
- No returning customer is declined who could be added to the finished rounds with the new customers
  taken out, and the other stops left in their order.
- If a returning customer is moved, no other days with room in their driver's finished rounds would
  bring their changeover gap nearer their limits. Room means with the other stops left in their order.

### Proved, with no check at run time
- A stated gap is never changed. Blank gaps are their defaults, widened by the fewest days that leave
  a pattern, or to 1 and 28 if there's none.
- The days that are picked for a customer keep their contract, and such days are found whenever
  there are any among those on offer. When they're picked for a changeover gap, no others on offer
  bring it nearer its limits.
- Whatever the search tries or undoes, each of its rounds fits the driver's hours, and each booking
  keeps the contract and has a driver whom the customer accepts.
- Each accepted customer has a notice, whose driver, days and number of visits match the rounds.
- Someone in the customers' file counts as new, moved or stopped just when their visits in the rounds
  start, move or stop.
- A changeover gap is called unknown just when the customer's days move and one of their saved dates is
  on or after the start. Otherwise it's given just when it breaks their limits, counting from their
  saved days.
- No file is saved until printing has succeeded. That it's never saved over the customers' or drivers'
  file is only tested.
- A round has a break just when it's long and its driver has one. The break starts at the end of the
  visit that "Breaks" describes, and the driver gets all of it before driving on.
- The time of each arrival, and of the return home, is the sum of the drives, visits and any break
  before it.
- A drive's time is within a few seconds of what 1.3 times the straight line takes at the given speed.
- Each day of the cycle has the right week and weekday, and the default gaps are those given above.

The compiler also sees to it that planning and reporting use no clock, file or outside randomness, so
the same input gives the same plan.

### Only tested
- It's only tested that the search's plan passes the check. It isn't proved that its rounds have each
  booked visit just once, that it books everyone who fits and gives the right reasons, or that it never
  panics. A slip there would stop the run, and couldn't print a plan that breaks the rules above.
- Tests cover reading the files, including that direction marks are ignored, and the distance between
  two places.
- They cover what a saved file holds, that it's written whole, and how it's matched with today's
  customers and drivers, which includes finding those who have gone.
- They compare who stays put, when a saved round no longer fits, with a plain version of the rule.
- They expect everyone to keep their days when drivers are replaced by others just like them.
- One tries every number of visits on every set of weekdays. It expects a customer who states no gap to
  have a pattern just when their weekdays are at least a quarter of their visits.
- The printed text is only tested, including its dates, the break's line and the wording of notices and
  reasons. test/audit.py checks the printed rounds, breaks, notices and changes with its own arithmetic,
  and slow/largest.sh does so for 10,000 customers.
- It's only tested that the days picked are the cheapest, and that neighbors share trips. The tests draw
  shared rounds for 2 to 100 neighbors, make up contracts and hours that allow them, and expect the plan
  to drive no more than those would.
- It's only tested that rounds are compact in any order of rows. The tests mix the rows of companies
  with three or four large villages, and expect everyone to be accepted, with at most a tenth more
  driving than if each round went to one village. slow/villages.sh does so at the default effort.

### Not promised
The plan may not be the best possible one. The tests find the best by trying every plan of 142 tiny
companies, 102 of them drawn with monthly to twice-weekly visits, allowed weekdays, stated gaps, required
drivers and uneven hours. The search matches it in all but one, which is kept as a known miss and
drives 2% more. They do the same for 142 more that have a saved plan, and for 40 with breaks, with no
miss. In other companies, even tiny ones, it may drive more than that, or decline or move someone, or
break a changeover gap, where another arrangement wouldn't have.

## Working on the program
NOTES.md has the rules that must always hold. `stet prove --thorough` proves the claims, and
`stet test --thorough --scripts` runs the tests, including the examples on this page. The scripts in
slow/ are run by hand.

| Files in src/ | What they do |
|-|-|
| main, input, saved | They read the command and the files, and write the saved plan. |
| company, contract, gaps, patterns | They say what was asked for, and which days keep a contract. |
| planner | Its `make_plan` runs the stages: pinning, handover, first_draft, search and repairs. |
| draft, route, score | They hold a plan that's being worked on, and say how good it is. |
| booking, sharing | They choose the driver and days for one customer, or for a party of neighbors. |
| plan, room, refusal, timetable | They check the finished plan, whatever the search did. |
| notice, changes, report | They work out what to tell people, and put it in words. |
| end_to_end/ | These tests run the whole program, with a file for each topic. |
