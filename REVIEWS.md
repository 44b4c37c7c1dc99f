# Reviews

## 2027-01-07, of b9714ea
One minor bug, in speed. No plan broke a rule, and nothing panicked or lost data.

**Tried,** with the built program:
- 6,000 random companies, each saved, and then changed and kept three times. They had shared places,
  1 to 28 visits, breaks, and hours on either side of four. Each line of each sheet matched separate
  arithmetic, and those who should stay put did.
- About 12,000 companies of two or three neighbors who could share a round, with equal and unequal
  visits, against a search of the shared plans (rule 8 in NOTES.md). There was no miss.
- Up to 10,000 customers at efforts 0 to 5, with up to 1,500 drivers, rounds of 300 stops, or far too
  few hours. Then `--keep`, after adding breaks, shifting the working days or renaming drivers.
- Repeated and blank headings, stray quotes, CR and CR LF, odd names, huge numbers, and the earliest
  and latest dates.
- Saving through links, onto the inputs, to a folder or a pipe, and with the output full or closed.
  Keeping from a pipe, and from a file that's doubled or cut short.

Two cases below use this Python to write their files:

    def make(customers, drivers, minutes, visits, days):
        with open("c.csv", "w") as f:
            print("name,latitude,longitude,minutes,visits", file=f)
            for i in range(1, customers + 1):
                place = f"{51 + i * 37 % 151 / 1000:.3f},{-2 + i * i % 241 / 1000:.3f}"
                print(f"C{i},{place},{minutes[i % len(minutes)]},{visits[i % len(visits)]}", file=f)
        with open("d.csv", "w") as f:
            print("name,latitude,longitude", *"mon tue wed thu fri sat sun".split()[:days], sep=",", file=f)
            for i in range(1, drivers + 1):
                print(f"D{i},51.075,-1.88" + ",08:00-16:00" * days, file=f)

### Bugs
1. **An odd number of visits is slower than README.md allows** (minor).
   - Input: `make(300, 50, [120], [13], 7)`, and then `rounds c.csv d.csv`.
   - Right: about half a minute at most. README.md gives a few seconds for 300 customers, "or up to ten
     times as long" for a large odd number of visits. With 12 visits, this company takes 2.8 s.
   - Seen: 66 s, which is 24 times as long. With 15 visits and stated gaps of 1 to 14 it took 102 s,
     against 4.6 s for 16 visits.

### For the owner to decide
README.md or NOTES.md allows each of the first five, but they could hurt a user.
1. **Saving twice before a cycle starts can hide a broken gap.** A customer has 4 visits and gaps of 6
   to 8. Save them on `Fri` with `--start 2027-01-11`. Change that to `Thu`, and keep and save with
   `--start 2027-02-08`. Change it to `Wed`, and do so again with the same start. Their visits are now
   on 5 and 10 February, 5 days apart, and neither run warns of it. The gap is counted from the
   Thursday plan, which never ran, though the file's dates show that it's for the same cycle.
2. **Renaming or replacing drivers can stop a customer, though every saved round still fits.** Run
   `make(210, 3, [20, 30, 45], [1, 2, 4, 8], 5)` and save the plan. Rename D1 to D3 as Driver 1 to
   Driver 3, and use `--keep`. C167 is stopped, and 12 others change days, 11 with a gap outside their
   limits. Renaming the drivers in the saved file too keeps all 209, but nothing suggests that.
   Renaming a lone driver changed someone's days in 9 of 20 full companies of 300 customers.
3. **A customer whose place changes can push out one who hasn't changed.** Ann works `08:00-12:00` from
   51,-2. A and B are there too, each with 4 visits of 100 minutes on `Mon`. Save, change A's latitude
   to 51.1, and keep. B is stopped, because A is listed first. Had A's visit grown, A would go last.
4. **A saved file that's cut at the end of a row is believed.** With the first 20 lines of example/'s
   plan, 10 of the 12 customers are "moved", from days that are only part of what they had, with false
   changeover gaps. The program never writes such a file, but a bad copy could be one.
5. **`--keep plan.csv --save plan.csv` without `--start` drops the saved dates.** A later `--start`
   that's a week out of step is then accepted, and everyone is "kept", though fortnightly and monthly
   visits have shifted by a week.
6. **Runs of spaces in a name become one,** so `A  B` is saved as `A B`. It still matches on `--keep`.
   TICKET.md says that names are saved exactly as entered, and neither README.md nor NOTES.md mentions it.

## 2027-01-07, a second review, of 2237815
One bug that matters, in how compact the rounds are, and two very small ones. Nothing panicked. The
code hasn't changed since the review above, so its findings still stand.

**Tried,** with the built program, where that review didn't look:
- Companies built from a known good plan, with 2 to 40 villages and 80 to 2,500 customers. They were
  planned with the rows in different orders, and with and without each village tied to a driver.
- 6,000 pairs and trios of neighbors with a known shared round, mostly at efforts 1 to 5, with breaks
  and up to 50 rival drivers (rule 8 in NOTES.md). There was no miss.
- Time at the default effort, with wide gaps, rounds of 1,200 stops and 1,000 drivers, and `--keep` at
  effort 0 for up to 6,000 customers. One far-fetched company was slow: 300 customers took 33 s when 500
  of its 501 drivers didn't work their day. One core and four gave the same plan.
- Files as spreadsheets write them: a byte-order mark, UTF-16, Windows-1252, semicolons, cells of
  several lines, and other ways to write a number. Then 2,000 lists with quotes, control characters and
  invisible ones in their names, each saved and kept. Everyone was kept.

Bug 1 uses this Python. It puts a village 17 km north, east, south and west of one depot, with a driver
for each. `mixed` changes only the order of the rows.

    def villages(houses, minutes, visits, mixed):
        places = [(51.15, -2), (51, -1.76), (50.85, -2), (51, -2.24)]
        rows = [(v, h) for v in range(4) for h in range(houses)]
        with open("c.csv", "w") as f:
            print("name,latitude,longitude,minutes,visits", file=f)
            for v, h in sorted(rows, key=lambda row: row[1]) if mixed else rows:
                place = f"{places[v][0] + h % 10 / 2000:.4f},{places[v][1] + h // 10 / 2000:.4f}"
                print(f"{'NESW'[v]}{h},{place},{minutes},{visits}", file=f)
        with open("d.csv", "w") as f:
            print("name,latitude,longitude,mon,tue,wed,thu,fri", file=f)
            for v in range(4):
                print(f"D{v},51,-2" + ",08:00-16:00" * 5, file=f)

### Bugs
1. **Unless the list is sorted by place, every driver can tour every village, and a quarter of the
   customers are declined.**
   - Input: `villages(125, 3, 20, True)`, and then `rounds c.csv d.csv`.
   - Right: all 500 accepted, with a village to each driver and about 100 h of driving. The program
     finds that itself when `mixed` is false, and everyone is home by 15:32. README.md doesn't promise
     the best plan, but SPEC.md asks for compact rounds in which neighbors tend to fall together.
   - Seen: 374 accepted, with 264 h of driving, and 126 told that no room was found. 60 of the 80 rounds
     go to all four villages, and the rest to three. Five random orders of the rows gave 360 to 370.
   - `--effort 1000` accepts 435. The most, 10000, takes over five minutes and accepts 479, with 160 h.
     Once the plan is saved, `--keep` holds it at 374 even if the list is then sorted.
   - It also happens with weekly visits, and with hours to spare. An even scatter of 300 customers with
     visits of 20 to 45 minutes was hardly affected by the order.

     | Input | Sorted by village | Mixed |
     |-|-|-|
     | `villages(125, 3, 20, …)` | all 500, 100 h | 374, 264 h |
     | `villages(200, 10, 4, …)` | all 800, 90 h | 739, 141 h |
     | `villages(75, 4, 20, …)` | all 300, 95 h, home by 14:13 | 294, 246 h |
2. **A Turkish name isn't matched in the other case** (very minor).
   - Input: a monthly customer is saved as `IŞIK`, on Friday of week 4. Retype them as `Işık`, and keep.
   - Right: kept, since README.md matches a returning customer "in either case".
   - Seen: one stopped and one new, on Monday of week 1. That's 3 days later, with no warning of the gap.
3. **A mistake in the headings is put on line 1, wherever they are** (very minor).
   - Input: two empty lines, and then `name,latitude,longitude,minutes,visits,foo`.
   - Right: line 3. Seen: `line 1: "foo" isn't one of the columns …`.

### For the owner to decide
1. **A move can break the changeover gap when there's no need.** A customer has 2 visits, gaps of 12 to
   16, and Friday of weeks 2 and 4. They're the only customer. Change their days to `Thu`, and keep.
   They get weeks 1 and 3, and a warning of a 6-day gap. Weeks 2 and 4 would give 13 days, for the same
   driving. README.md allows a broken gap, but doesn't say that nothing is done to avoid one.
2. **Filling in or correcting an address makes a customer new.** Save a monthly one with no address on
   Friday of week 4, add `1 High St`, and keep. They're listed as stopped and as new, and get Monday of
   week 1, 3 days later, with no warning of the gap. Changing the saved file too would avoid that, but
   nothing suggests it.
3. **A pasted no-break space makes a different customer, who looks the same.** `Old Mill` with U+00A0
   for its space is stopped and new, as above. With both spellings in the list, they aren't refused as
   listed twice, and are visited twice. A zero-width space, U+200B, also gets past that check.
4. **Ditto marks swallow a customer.** In a file typed by hand with `address` last, give B and C, on
   successive lines, the address `"`. That's valid CSV for one cell, so B's address becomes
   `C,51,-2,30,1,`. C is neither accepted nor declined, and the exit code is 0.
5. **The saved plan doesn't remember `--speed`.** Save with `--speed 25` a round that ends at 14:47, and
   keep without it. Everyone is "kept", but the sheet now says 12:37, and nothing mentions the speed.
6. **`--save` can replace the only copy of something, with exit code 0.** With `--keep plan.csv --save
   plan.csv`, a customers' file that has only its headings stops everyone and empties the saved plan.
   With `--save out.txt > out.txt`, the saved plan replaces the printed one.
