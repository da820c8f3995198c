# Notes

## Open questions
- **What is a bestseller?** The spec doesn't say. Here it's a product whose number of reviewers is at
  least three times the square root of the number of all reviewers, unless the analyst gives a number.
  A ring that's large enough to make its own products bestsellers is hidden until that's raised.
- **How many is "several others"?** Three here, and the analyst can't ask for fewer than two.
- **Which review counts if someone reviews a product twice?** The latest, as if it were an edit.

## Rules that must always hold
1. The products that two reviewers are said to share are exactly those that a plain merge finds.
2. A shuffled history leaves every reviewer and every product with as many reviews as before.
3. Nobody is put in a group for reviewing bestsellers.
4. Everyone in a group has direct evidence that links them to several others in that group.
5. No pair is overlooked: the links are those that comparing everyone with everyone would find.
6. A rating "without the group" is the average of exactly the reviews that others wrote.
7. The same records and options give the same report, whatever the order of the rows.
