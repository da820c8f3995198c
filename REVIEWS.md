# Reviews
Bugs 1, 3, 4 and 5 below have since been fixed, and a second `--cleared` is now refused. README.md gives
the rest as limits.

## 2027-01-09, of c9b3035
Two bugs were found. The commands below run from the project's top, after `stet build`.

### Bug 1: one burst of an hour hides most of a one-day festival's rings
The input is a one-day festival with 40 rings on 10 November, one honest review on 12 November, and a
burst on 1 December, in which 150 new accounts each review 7 of 8 new products within an hour.

    awk -v shoppers=200000 -v rings=40 -v days=1 -f demo/festival.awk |
      awk -F, 'NR == 1 || $3 < 1794355200' > tmp/shop.csv
    echo late,item300,2026-11-12,4 > tmp/late.csv
    awk 'BEGIN { for (i = 0; i < 150; i++) for (p = 0; p < 8; p++) if (p != i % 8)
      printf "burst%d,new%d,%d,5\n", i, p, 1796083200 + (i * 37 + p * 411) % 3600 }' > tmp/burst.csv
    cat tmp/shop.csv tmp/late.csv tmp/burst.csv | tmp/main -

**The right answer** is 40 groups, with 564 members. That's what it reports if either late.csv or
burst.csv is left out. Rule 9 in NOTES.md says that one burst, however strong, can't hide the rings of
other periods, and these rings are in a period that ended three weeks before the burst.

**It reported** 5 groups, with 35 members, and no warning. The burst isn't reported either. The first
link's bar goes from 3,925 to 7,391. Seeds 2 and 3 give the same counts, and with 50,000 shoppers it
finds 10 groups of 40. README.md allows for "bursts in most periods", but there's only one burst here.

### Bug 2: very busy accounts that have nothing to do with each other are reported as a group
The input is an honest festival, and ten more accounts. Each picks 3,000 different products at random,
by itself, with the same odds and the same spread over the days as the demo's shoppers.

    awk -v shoppers=200000 -v rings=0 -f demo/festival.awk > tmp/busy.csv
    python3 - >> tmp/busy.csv <<'END'
    import random
    r = random.Random(1)
    for a in range(10):
        seen = set()
        while len(seen) < 3000: seen.add(int(20200 ** r.random()))
        for p in sorted(seen):
            t = 1794355200 + r.randrange(86400) if r.random() < .5 else 1793923200 + r.randrange(864000)
            print(f"busy{a},item{p},{t},4")
    END
    tmp/main tmp/busy.csv

**The right answer** is no groups. SPEC.md asks for overlap that's too great for a shopping rush to
explain, and the rush is all that these accounts have in common. They have no club, sale or special
taste, which are the exceptions that README.md gives.

**It reported** "Group 1: 10 reviewers, 27 links". All ten are still there with `--seed 2` or
`--shuffles 99`. It takes very busy accounts. In other such trials, it grouped 19 to 30 of 30 accounts
with 1,500 reviews each, and 5 of 10 whose 3,000 were spread over a year. With 1,000 reviews each there
was a group in 1 trial of 13, and with 500 or fewer there was never one.

### For the owner to decide
Each of these was tried, most of them among 50,000 honest shoppers. None is counted as a bug.
- **A second `--cleared` replaces the first, with no warning.** With `--cleared old.csv --cleared
  new.csv`, the accounts in old.csv are accused again. README.md doesn't say so. Should it be refused?
- **Clearing one of a ring of four hides the other three,** and the report only says "Found no groups".
  This is the first question in NOTES.md.
- **A larger ring can be safer than a smaller one.** A ring of 600 on five new products is found. One of
  700 makes them bestsellers, and isn't. The report doesn't name the bestsellers that it set aside.
- **A catalog can hide a ring.** A ring of ten on six new products is lost if those are one family, or
  make up a whole category. That matters if sellers choose their own families and categories.
- **A file that holds only a ring** gives "Found no groups", so an analyst can't check suspects by
  cutting the export down to them.
- **A flash sale is reported.** All 100 buyers of three products within ten minutes were a group.
- **Times like `2026111108` still accuse strangers.** Four people who reviewed three products about two
  weeks apart from each other, among 5,000 shoppers, were a group.

### What else was tried, with no bug found
- 250 random shops, checked by a separate Python program: counts, each shown link's products and
  points, all four ratings, and the groups left by a cleared list. They had catalogs, repeated reviews,
  tied times, offsets, mixed-up columns, and names with quotes, line breaks and control characters.
  Reordering the rows and changing the cores changed no report. It didn't work out the bars.
- Extreme values of the options, empty files, CR line ends, stray quotes, bad dates, a leap second, a
  cleared list from a link or a pipe, and the report piped back in.
- A file with every row twice, one cut short, one emptied while it was read, and standard input that
  had been partly read.
- Speed: 13 million reviews took 4 seconds. A million shoppers took under 3, whether over ten days or
  19 years, or with dates alone. Many busy accounts cost more than README.md leads one to expect: 2,000
  accounts with 300 reviews each took that million to 37 seconds, and 300 with 2,000 each to 59.

## 2027-01-09, of eb344fc
The code is the same as in the review above, so bugs 1 and 2 still stand. This one looked elsewhere, and
found three more, which are numbered on from those. The commands run in the same way.

### Bug 3: with a catalog, a ring on unlisted products hides itself and other rings
The input is a festival with 20 departments and 30 rings of ten. On its peak day, 100 more accounts each
give five stars to the same six new products, which aren't in the catalog, within 12 hours.

    awk -v shoppers=50000 -v departments=20 -v rings=30 -v catalog=tmp/catalog.csv \
      -f demo/festival.awk > tmp/shop.csv
    awk 'BEGIN { for (i = 0; i < 100; i++) for (p = 0; p < 6; p++) printf "paid%d,new%d,%d,5\n",
      i, p, 1794355200 + (i * 3701 + p * 41113) % 43200 }' > tmp/paid.csv
    cat tmp/shop.csv tmp/paid.csv | tmp/main --catalog tmp/catalog.csv -

**The right answer** is 31 groups. That's what it reports if the six products are listed in six of the
departments. Without a catalog, the 100 are group 1, and without the 100, all 30 rings are found. None
of README.md's exceptions applies. The products have no category or family and aren't bestsellers, and
the ring writes about 0.5% of that day's reviews. README.md's own example has a ring on unlisted
products that's found.

**It reported** 24 groups, with no warning. None of the 100 is shown, and six of the other rings are
gone too. With only 50 of the accounts, they're shown, but the six rings are still gone. It's much the
same with two other seeds, with a million shoppers, and with the products in six small categories.
Among 200,000 shoppers, one such ring on each of the ten days left all 1,000 paid accounts unreported.

### Bug 4: a small shop's honest customers are reported as groups
The input is a year of a shop with 80 products and 260 customers. Each picks 1 to 25 products at random,
by themselves, and reviews them in one sitting. Sixty of them come on one of four busy days.

    cat > tmp/small.py <<'END'
    import random, sys
    r = random.Random(int(sys.argv[1]))
    print("reviewer,product,time,rating")
    for a in range(260):
        day = r.randrange(365) if a < 200 else 15 + a % 4 * 90
        t = 1767225600 + day * 86400 + r.randrange(82800)
        for p in r.sample(range(80), r.randint(1, 25)):
            print(f"shopper{a},item{p},{t + r.randrange(3600)},4")
    END
    python3 tmp/small.py 2 | tmp/main -

**The right answer** is no groups. These people share nothing but a busy day, which is the rush that
SPEC.md says has to be allowed for. It isn't a flash sale, since no product is favored on those days.
And unlike in bug 2, nobody has over 25 reviews.

**It reported** groups of 6 and 5. Of the shops with seeds 1 to 100, 54 had a group, of 4 to 14 people.
With `--shuffles 99`, 7 still did. With no busy days at all, and the default options, 14 did. It takes
large orders: with 1 to 10 products each, none had a group.

### Bug 5: a million shoppers take two minutes if the products sell about equally
The input is the demo's honest festival, except that shoppers pick evenly from 2,000 products.

    sed 's/int(exp(uniform() \* log(products)))/below(2000)/' demo/festival.awk > tmp/even.awk
    awk -v shoppers=1000000 -v rings=0 -f tmp/even.awk > tmp/even.csv
    time tmp/main tmp/even.csv

**The right answer** comes in seconds. These are 4.4 million reviews, and README.md gives 4 seconds for
13 million, or several times that over many windows. The same file takes 10 seconds with `--window 30d`,
under which more pairs overlap.

**It took** 116 and 130 seconds in two runs on four cores, and rightly found no groups. With 3,000
products it took 74 seconds, and with 5,000 only 6. Where some products sold much better than others,
it took 12 seconds at most.

### For the owner to decide
Each of these was tried. None is counted as a bug, and README.md warns of none.
- **A catalog's column `Family`, or ` family` after a space, is ignored with no warning,** since that
  column is optional. In README.md's example, the kit's 300 buyers are then group 1 again.
- **A ring can erase its evidence by editing its reviews.** When the demo's ring members each posted
  theirs again, four days after one another, both rings vanished. The first reviews were still in the
  file, but only the latest count.
- **A ring can hide behind other reviews.** Among 5,000 shoppers, a ring of ten on six products was lost
  in 2 trials of 4 when each member added 100 random reviews, and in all 4 with 200. Among 200,000
  shoppers it was still found.
- **A ring member can pass for a customer.** One named `shopper7` with a zero-width space after it looks
  just like the honest `shopper7` in the text, so an analyst could look into the wrong account.

### What else was tried, with no bug found
- The bars, which the review above left out. A separate Go program did its own shuffles and compared
  everyone with everyone, in 200 random shops of up to 290,000 reviews. The counts of links all agreed,
  and so did the score and bar of every link in a group. The shops had catalogs, tied times, accounts
  with thousands of reviews, and various options and cores, and 33 had over 65,535 products.
- Honest festivals of 5,000 to a million shoppers, with windows from 10 minutes to 30 days and with
  `--min-shared 2`, had no groups. Nor did one with catalogs of 1 to 3,000 meaningless categories.
- Without a catalog, a ring of 50 to 400 hid none of ten smaller ones.
- Among a million shoppers: 5,000 rings, one time for every review, placeholder dates in the years 1 and
  9999, and a column of quoted text whose lines look like rows.
- A full disk, closed input and output, a folder as the file, and names that reverse the text or start
  a new line.
