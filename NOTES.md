# Notes

## Rules that must always hold
1. The products that two reviewers are said to share are exactly those that a plain merge finds.
2. A shuffled history leaves every reviewer and every product with as many reviews as before, in each
   period and in each of its pools, and nobody with two reviews of one product.
3. Nobody is put in a group for reviewing bestsellers.
4. Everyone in a group has direct evidence that links them to several others in that group. A link
   to a cleared account counts for nothing, so anyone whom it leaves with too few drops out, and two
   rings that only a cleared account joined are two groups.
5. No pair is overlooked: the links are those that comparing everyone with everyone would find,
   under the same bars, with a catalog or without.
6. A rating "without the group" is the average of exactly the reviews that others wrote.
7. The same records, catalog, cleared list and options give the same report, whatever the order of
   the rows in any of the files or the number of cores.
8. A plain number outside 100,000,000 to 9,999,999,999 never becomes a review's time.
9. A burst of up to a day, however strong and wherever it falls, can't hide other periods' rings by
   outscoring them: their score to beat is never above the bar of some period without the burst.
10. A catalog never raises a product's points, and one family never counts as more than one product
    towards a link.
11. A cleared account is never shown as a member, or as a member's partner. Clearing it never changes
    a pair's score or bar, and never puts anyone in a group who wasn't in one.

## Other rules
### Input
- `--min-shared` and `--min-links` can't be under 2.
- Of two reviews by one reviewer of one product at the same time, the higher rating counts.
- A date with no time means midnight UTC. Fractions of a second are dropped, in timestamps and in
  `--window`.
- The catalog is checked first, then the cleared list and then the reviews. An empty line is skipped.
  One bad row stops the run, and the message gives its line.
- A file that isn't UTF-8 is refused as that, even after a bad row. For a catalog or a cleared list,
  the message gives the line of the first bad byte.
- A header can't repeat the name of a column that's read. Other names may be repeated.
- Names are compared exactly in all three files, so `Ann` and `ann` are two reviewers, but one of only
  spaces is blank. A family has nothing to do with a category of the same name.
- In a catalog, a blank category or family means none, and an unlisted product has neither. A product
  may be listed again, but only as it was.
- A cleared list's names may be repeated or have no reviews, but can't be blank.

### Points
- A product's *rarity* is 100 × log2(all reviewers / its reviewers). That's its points for two reviews
  at the same moment, and they fall in a straight line to 0 at `--window`.
- Ratings play no part in the score, so a ring that posts low ratings is found too.
- A product that nearly everyone reviewed has a rarity of 0, even if `--bestseller` is higher. Its
  reviews aren't in any period or pool, but their authors count among its category's reviewers.
- With a catalog, a pair's products are ranked by their points, and then by name. Only the first of
  each family counts. Of those that count, the first of each category keeps its points, and the others
  have a rarity of 100 × log2(the category's reviewers / the product's). A category's reviewers are
  those of its products that aren't bestsellers.

### Shuffles and bars
- A period has at least 500 reviews, unless there are fewer in all, and each but the last lasts at
  least 24 hours. Reviews of bestsellers aren't counted or moved.
- A period is *long* if its first and last reviews that can be evidence are 48 hours or more apart. A
  shuffle leaves reviewers their own times there, and elsewhere it leaves products theirs.
- In each period, a category with 500 or more reviews is a pool, and the other reviews form one more if
  they cover 500 or more different products. Otherwise they join the pool with the fewest reviews, if
  there is any.
- Each pair, real or shuffled, belongs to the period where it earns most points, or the earliest of
  those. A product's points count in the period of the later of its two reviews.
- "No busier" goes by levels of 1 review, 2 to 3, 4 to 7 and so on, not counting bestsellers. A bar is
  0 if no such pair had a score, and a pair that only ties with a bar doesn't beat it.
- A pair's own period counts among the half whose bars it has to beat. The report shows its own
  period's bar or, with four periods or more, the middle one if that's higher.

### The report
- Two rings with a link between their members are reported as one group.
- A group's strength is the total score of its links.
- The summary counts the catalog's products and the cleared accounts that have reviews, which JSON
  calls `catalog_count` and `cleared_count`. Its count of pairs includes those of cleared accounts.
- JSON marks a product that a catalog lowered with `"lowered_by":"category"` or `"lowered_by":"family"`.
  One that's worth no points without the catalog, such as a bestseller, is never marked.
- The ratings "without group" and "without any group" include the reviews of anyone who dropped out of
  a group, as they do a cleared account's.
- An average is rounded to two places, with halves going up. With no reviews left, it's `null` in JSON.
- Control characters in a name are shown as U+FFFD, except in JSON.
