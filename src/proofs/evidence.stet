// Why counting the shared products that earn points counts no review twice.
part of evidence

spec fn has_evidence(scale: Scale, own: Profile, other: Profile, at: Int) -> Bool {
  own.reviews.get(at) is some(review)
    and other.reviews.any(theirs => scale.is_evidence(review, theirs))
}

proof fn matches_are_different_reviews(
  scale: Scale,
  own: Profile,
  other: Profile,
  matches: [Match],
) {
  require intersect.are_shared(own.products, other.products, matches)
  claim matches.count(both => has_evidence(scale, own, other, both.left))
    <= own.reviews.count(review => other.reviews.any(theirs => scale.is_evidence(review, theirs)))

  spec places = range_list(0, own.reviews.size)
  prove matches.count(both => has_evidence(scale, own, other, both.left))
    == matches.map(m => Int(m.left)).count(at => has_evidence(scale, own, other, at))
  prove matches.map(m => Int(m.left)).count(at => has_evidence(scale, own, other, at))
    <= places.count(at => has_evidence(scale, own, other, at))
  prove places.count(at => has_evidence(scale, own, other, at))
    == own.reviews.count(review => other.reviews.any(theirs => scale.is_evidence(review, theirs)))
}
