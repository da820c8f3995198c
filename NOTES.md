# Notes

## Rules that must always hold
1. The products that two reviewers are said to share are exactly those that a plain merge finds.
2. A shuffled history leaves every reviewer and every product with as many reviews as before, in each
   period and in each of its pools, and nobody with two reviews of one product.
3. Nobody is put in a group for reviewing bestsellers.
4. Everyone in a group has direct evidence that links them to several others in that group. A link
   to a cleared account counts for nothing, so anyone whom it leaves with too few drops out, and two
   rings that only a cleared account joined are two groups.
5. No pair is overlooked: the links are those that comparing everyone with everyone would find,
   under the same bars, with a catalog or without.
6. A rating "without the group" is the average of exactly the reviews that others wrote.
7. The same records, catalog, cleared list and options give the same report, whatever the order of
   the rows in any of the files or the number of cores.
8. A plain number outside 100,000,000 to 9,999,999,999 never becomes a review's time.
9. A burst of up to a day, however strong and wherever it falls, can't hide other periods' rings by
   outscoring them: their score to beat is never above the bar of some period without the burst.
10. A catalog never raises a product's points, and one family never counts as more than one product
    towards a link.
11. A cleared account is never shown as a member, or as a member's partner. Clearing it never changes
    a pair's score or bar, and never puts anyone in a group who wasn't in one.

## Other rules
- `--min-shared` and `--min-links` can't be under 2.
- Of two reviews by one reviewer of one product at the same time, the higher rating counts.
- Names are compared exactly in all three files, so `Ann` and `ann` are two reviewers, but one of only
  spaces is blank. A family has nothing to do with a category of the same name.
- Control characters in a name are shown as U+FFFD, except in JSON.
- An empty line is skipped. One bad row stops the run, and the message gives its line.
- A file that isn't UTF-8 is refused as that, even after a bad row. For a catalog or a cleared list,
  the message gives the line of the first bad byte.
- A header can't name a column that's read twice. Other names may be repeated.
- A date with no time means midnight UTC.
- Fractions of a second are dropped, in timestamps and in `--window`.
- Ratings play no part in the score, so a ring that posts low ratings is found too.
- "At most as busy" goes by levels of 1 review, 2 to 3, 4 to 7 and so on, not counting bestsellers.
- A period has at least 500 reviews, unless there are fewer in all, and each but the last
  lasts at least 24 hours. Reviews of bestsellers aren't counted or moved.
- Whether a period is long goes by its first and last reviews that can be evidence, so one late review
  can make it long. Exactly 48 hours is long.
- The "smallest category" is the one with the fewest reviews in that period, of those that are pools.
- A product that nearly everyone reviewed has a rarity of 0, even if `--bestseller` is higher. Its
  reviews aren't in any period or pool, but their authors count among its category's reviewers.
- A product that's worth no points without the catalog, such as a bestseller, is never "lowered".
- A pair that only ties with a bar doesn't beat it.
- Two rings with a link between their members are reported as one group.
- A cleared account's reviews count in the ratings "without group" and "without any group", and so do
  those of anyone who dropped out of a group with it.
- Groups are listed by the total score of their links, highest first.
- The text lists the products that at least two members reviewed. JSON lists all that any member did.
- An average is rounded to two places, with halves going up. With no reviews left, it's `null` in JSON.
