# Reviews

## 2027-01-09, of c9b3035
Two bugs were found. The commands below run from the project's top, after `stet build`.

### Bug 1: one burst of an hour hides most of a one-day festival's rings
The input is a one-day festival with 40 rings on 10 November, one honest review on 12 November, and a
burst on 1 December, in which 150 new accounts each review 7 of 8 new products within an hour.

    awk -v shoppers=200000 -v rings=40 -v days=1 -f demo/festival.awk |
      awk -F, 'NR == 1 || $3 < 1794355200' > tmp/shop.csv
    echo late,item300,2026-11-12,4 > tmp/late.csv
    awk 'BEGIN { for (i = 0; i < 150; i++) for (p = 0; p < 8; p++) if (p != i % 8)
      printf "burst%d,new%d,%d,5\n", i, p, 1796083200 + (i * 37 + p * 411) % 3600 }' > tmp/burst.csv
    cat tmp/shop.csv tmp/late.csv tmp/burst.csv | tmp/main -

**The right answer** is 40 groups, with 564 members. That's what it reports if either late.csv or
burst.csv is left out. Rule 9 in NOTES.md says that one burst, however strong, can't hide the rings of
other periods, and these rings are in a period that ended three weeks before the burst.

**It reported** 5 groups, with 35 members, and no warning. The burst isn't reported either. The first
link's bar goes from 3,925 to 7,391. Seeds 2 and 3 give the same counts, and with 50,000 shoppers it
finds 10 groups of 40. README.md allows for "bursts in most periods", but there's only one burst here.

### Bug 2: very busy accounts that have nothing to do with each other are reported as a group
The input is an honest festival, and ten more accounts. Each picks 3,000 different products at random,
by itself, with the same odds and the same spread over the days as the demo's shoppers.

    awk -v shoppers=200000 -v rings=0 -f demo/festival.awk > tmp/busy.csv
    python3 - >> tmp/busy.csv <<'END'
    import random
    r = random.Random(1)
    for a in range(10):
        seen = set()
        while len(seen) < 3000: seen.add(int(20200 ** r.random()))
        for p in sorted(seen):
            t = 1794355200 + r.randrange(86400) if r.random() < .5 else 1793923200 + r.randrange(864000)
            print(f"busy{a},item{p},{t},4")
    END
    tmp/main tmp/busy.csv

**The right answer** is no groups. SPEC.md asks for overlap that's too great for a shopping rush to
explain, and the rush is all that these accounts have in common. They have no club, sale or special
taste, which are the exceptions that README.md gives.

**It reported** "Group 1: 10 reviewers, 27 links". All ten are still there with `--seed 2` or
`--shuffles 99`. It takes very busy accounts. In other such trials, it grouped 19 to 30 of 30 accounts
with 1,500 reviews each, and 5 of 10 whose 3,000 were spread over a year. With 1,000 reviews each there
was a group in 1 trial of 13, and with 500 or fewer there was never one.

### For the owner to decide
Each of these was tried, most of them among 50,000 honest shoppers. None is counted as a bug.
- **A second `--cleared` replaces the first, with no warning.** With `--cleared old.csv --cleared
  new.csv`, the accounts in old.csv are accused again. README.md doesn't say so. Should it be refused?
- **Clearing one of a ring of four hides the other three,** and the report only says "Found no groups".
  This is the first question in NOTES.md.
- **A larger ring can be safer than a smaller one.** A ring of 600 on five new products is found. One of
  700 makes them bestsellers, and isn't. The report doesn't name the bestsellers that it set aside.
- **A catalog can hide a ring.** A ring of ten on six new products is lost if those are one family, or
  make up a whole category. That matters if sellers choose their own families and categories.
- **A file that holds only a ring** gives "Found no groups", so an analyst can't check suspects by
  cutting the export down to them.
- **A flash sale is reported.** All 100 buyers of three products within ten minutes were a group.
- **Times like `2026111108` still accuse strangers.** Four people who reviewed three products about two
  weeks apart from each other, among 5,000 shoppers, were a group.

### What else was tried, with no bug found
- 250 random shops, checked by a separate Python program: counts, each shown link's products and
  points, all four ratings, and the groups left by a cleared list. They had catalogs, repeated reviews,
  tied times, offsets, mixed-up columns, and names with quotes, line breaks and control characters.
  Reordering the rows and changing the cores changed no report. It didn't work out the bars.
- Extreme values of the options, empty files, CR line ends, stray quotes, bad dates, a leap second, a
  cleared list from a link or a pipe, and the report piped back in.
- A file with every row twice, one cut short, one emptied while it was read, and standard input that
  had been partly read.
- Speed: 13 million reviews took 4 seconds. A million shoppers took under 3, whether over ten days or
  19 years, or with dates alone. Many busy accounts cost more than README.md leads one to expect: 2,000
  accounts with 300 reviews each took that million to 37 seconds, and 300 with 2,000 each to 59.
