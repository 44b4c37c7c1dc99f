# Reviews

## 2027-01-07, of b9714ea
One minor bug, in speed. No plan broke a rule, and nothing panicked or lost data.

**Tried,** with the built program:
- 6,000 random companies, each saved, and then changed and kept three times. They had shared places,
  1 to 28 visits, breaks, and hours on either side of four. Each line of each sheet matched separate
  arithmetic, and those who should stay put did.
- About 12,000 companies of two or three neighbors who could share a round, with equal and unequal
  visits, against a search of the shared plans (rule 8 in NOTES.md). There was no miss.
- Up to 10,000 customers at efforts 0 to 5, with up to 1,500 drivers, rounds of 300 stops, or far too
  few hours. Then `--keep`, after adding breaks, shifting the working days or renaming drivers.
- Repeated and blank headings, stray quotes, CR and CR LF, odd names, huge numbers, and the earliest
  and latest dates.
- Saving through links, onto the inputs, to a folder or a pipe, and with the output full or closed.
  Keeping from a pipe, and from a file that's doubled or cut short.

Two cases below use this Python to write their files:

    def make(customers, drivers, minutes, visits, days):
        with open("c.csv", "w") as f:
            print("name,latitude,longitude,minutes,visits", file=f)
            for i in range(1, customers + 1):
                place = f"{51 + i * 37 % 151 / 1000:.3f},{-2 + i * i % 241 / 1000:.3f}"
                print(f"C{i},{place},{minutes[i % len(minutes)]},{visits[i % len(visits)]}", file=f)
        with open("d.csv", "w") as f:
            print("name,latitude,longitude", *"mon tue wed thu fri sat sun".split()[:days], sep=",", file=f)
            for i in range(1, drivers + 1):
                print(f"D{i},51.075,-1.88" + ",08:00-16:00" * days, file=f)

### Bugs
1. **An odd number of visits is slower than README.md allows** (minor).
   - Input: `make(300, 50, [120], [13], 7)`, and then `rounds c.csv d.csv`.
   - Right: about half a minute at most. README.md gives a few seconds for 300 customers, "or up to ten
     times as long" for a large odd number of visits. With 12 visits, this company takes 2.8 s.
   - Seen: 66 s, which is 24 times as long. With 15 visits and stated gaps of 1 to 14 it took 102 s,
     against 4.6 s for 16 visits.

### For the owner to decide
README.md or NOTES.md allows each of the first five, but they could hurt a user.
1. **Saving twice before a cycle starts can hide a broken gap.** A customer has 4 visits and gaps of 6
   to 8. Save them on `Fri` with `--start 2027-01-11`. Change that to `Thu`, and keep and save with
   `--start 2027-02-08`. Change it to `Wed`, and do so again with the same start. Their visits are now
   on 5 and 10 February, 5 days apart, and neither run warns of it. The gap is counted from the
   Thursday plan, which never ran, though the file's dates show that it's for the same cycle.
2. **Renaming or replacing drivers can stop a customer, though every saved round still fits.** Run
   `make(210, 3, [20, 30, 45], [1, 2, 4, 8], 5)` and save the plan. Rename D1 to D3 as Driver 1 to
   Driver 3, and use `--keep`. C167 is stopped, and 12 others change days, 11 with a gap outside their
   limits. Renaming the drivers in the saved file too keeps all 209, but nothing suggests that.
   Renaming a lone driver changed someone's days in 9 of 20 full companies of 300 customers.
3. **A customer whose place changes can push out one who hasn't changed.** Ann works `08:00-12:00` from
   51,-2. A and B are there too, each with 4 visits of 100 minutes on `Mon`. Save, change A's latitude
   to 51.1, and keep. B is stopped, because A is listed first. Had A's visit grown, A would go last.
4. **A saved file that's cut at the end of a row is believed.** With the first 20 lines of example/'s
   plan, 10 of the 12 customers are "moved", from days that are only part of what they had, with false
   changeover gaps. The program never writes such a file, but a bad copy could be one.
5. **`--keep plan.csv --save plan.csv` without `--start` drops the saved dates.** A later `--start`
   that's a week out of step is then accepted, and everyone is "kept", though fortnightly and monthly
   visits have shifted by a week.
6. **Runs of spaces in a name become one,** so `A  B` is saved as `A B`. It still matches on `--keep`.
   TICKET.md says that names are saved exactly as entered, and neither README.md nor NOTES.md mentions it.
