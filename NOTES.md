# Notes

## Open questions
- **How long is a creditor window?** The spec doesn't say, and it differs by state and by kind of
  notice. So there's no default: each notice comes with its own period, in months or days.
- **Who takes when nobody is left?** If every taker and descendant has died or disclaimed, the whole
  estate is one share marked `:unclaimed`. The package doesn't guess at remoter kin or the state.
- **Which "other takers" get a share, and in what proportions?** The nearest ones: first the heir's
  brothers and sisters, if the share came through a parent, then the other takers of the same gift,
  and last the other gifts, in proportion to their sizes. Descendants take per stirpes. A state that
  divides per capita at each generation would get other answers.
- **Is a deadline ever extended?** Never, as the spec words it: not for a weekend, a holiday, or an
  heir who is under 21, though tax law can allow more time for those.

## What must always hold
1. An heir's deadline is the same day nine months after the death, or the last day of that month if
   it has no such day.
2. A disclaimer dated after its deadline never changes anyone's share.
3. A timely disclaimer gives exactly the shares that would follow if the heir had died first.
4. The shares are exact fractions, and always add up to the whole estate.
5. Nothing goes to someone who died first or disclaimed in time.
6. No reminder runs after its deadline has passed, not even as a retry.
7. A reminder that fails is tried again while there's time, and one that succeeded isn't repeated.
