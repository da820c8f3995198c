# Notes

## Open questions
- **Should a rush in one period raise the bar in all the others?** It does here, so one burst can hide
  every ring. Among 200,000 shoppers, 72 accounts that each review 7 of the same 8 products on an
  otherwise empty day turn "Found 40 groups" into "Found no groups". It's less extreme, but the same,
  if they post in the last period when that's only minutes long (34 groups). A bar for each period
  would confine the harm, but would give more stray links and a slower search. Smaller steps would be
  to print the bars in every report, and to join a short last period to the one before.
- **Is a flash sale a rush or a ring?** On a quiet day it's a rush, but on a busy day it's reported:
  30 to 1,000 honest buyers who each review 6 of the same 10 products within an hour come out as one
  group. Their products and times are just those of a large ring. To tell the two apart, the analyst
  would have to name the products that were on sale, or ratings would have to count.
- **What is a bestseller?** The spec doesn't say. Here it's a product whose number of reviewers is at
  least three times the square root of the number of all reviewers, unless the analyst gives a number.
  A ring that's large enough to make its own products bestsellers is hidden until that's raised,
  and raising it to tens of thousands can take minutes.
- **How many is "several others"?** Three here, and the analyst can't ask for fewer than two.
- **Which review counts if someone reviews a product twice?** The latest, as if it were an edit.

## Rules that must always hold
1. The products that two reviewers are said to share are exactly those that a plain merge finds.
2. A shuffled history leaves every reviewer and every product with as many reviews as before, in each
   period, and nobody with two reviews of one product.
3. Nobody is put in a group for reviewing bestsellers.
4. Everyone in a group has direct evidence that links them to several others in that group.
5. No pair is overlooked: the links are those that comparing everyone with everyone would find.
6. A rating "without the group" is the average of exactly the reviews that others wrote.
7. The same records and options give the same report, whatever the order of the rows or the number of
   cores.
8. A plain number outside 100,000,000 to 9,999,999,999 never becomes a review's time.

## Other rules
- Of two reviews by one reviewer of one product at the same time, the higher rating counts.
- Names are compared exactly, so `Ann` and `ann` are two reviewers. Control characters in a name are
  shown as U+FFFD, except in JSON.
- One bad row stops the run, and the message gives its line. If the input isn't UTF-8, that's reported
  instead, wherever it is.
- A header that names one of the four columns twice is refused. Other names may be repeated.
- A date with no time means midnight UTC.
- Fractions of a second are dropped, in timestamps and in `--window`. A plain number of seconds has
  to be whole.
- Ratings play no part in the score, so a ring that posts low ratings is found too.
- "At most as busy" goes by levels of 1 review, 2 to 3, 4 to 7 and so on, not counting bestsellers.
- A shuffle's period has at least 500 reviews, unless there are fewer in all, and each but the last
  lasts at least 24 hours. Reviews of bestsellers aren't counted or moved.
- A pair that only ties with a shuffled pair isn't linked.
- Two rings with a link between their members are reported as one group.
- Groups are listed by the total score of their links, highest first.
- The text lists the products that at least two members reviewed. JSON lists all that any member did.
- An average is rounded to two places, with halves going up. With no reviews left, it's `null` in JSON.
