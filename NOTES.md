# Notes

## Open questions about the spec
- **What is the goal?** The spec asks for "a plan aimed at a chosen number of exposures per
  person". We took that as effective reach: the most people who see at least that many of the
  plan's slots. The other reading, in which two exposures out of three earn part of the credit,
  only breaks ties.
- **What does a channel's cap limit?** We took it as money, and not as a number of slots.
- **May a weight be a fraction?** We took a weight as a whole number of people, so that every total
  is exact. A fraction is refused, and never rounded.

## Rules that must always hold
1. Nobody is counted twice. Every figure for reach or overlap is exactly what I'd get by going
   through the panel member by member and adding up the weights.
2. The plan never costs more than my budget.
3. The plan never spends more on a channel than that channel's cap.
4. The slots that I've already booked stay in the plan.
5. Every swap that's accepted improves the stated goal.
6. A mistake in my files or options is refused with a message, and never planned around.
