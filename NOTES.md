# Notes

## Open questions about the spec
- **What does a donor agree to?** Circles overlap, and change as gifts arrive. So an agreement is
  given for a pledge, and not for one list of names. It says "release this together with other
  agreed pledges, if they meet its condition". If part of a large circle can stand by itself, it's
  released once all of *its* donors agree. The rest then fall due only if their conditions are met.
- **Can a gift be corrected?** Not today. A gift may have set pledges off, and the spec doesn't say
  that a pledge can stop being due. So gifts are final.
- **Does "the first does" name a donor or a pledge?** A donor. Any gift or due pledge of theirs in
  the appeal meets the condition, whatever its fund and size.
- **Does an appeal end?** The spec gives no deadline, so pledges wait for as long as it takes.

## What must always hold
1. My pledge falls due only when my condition is met, and it never counts toward that itself.
2. My pledge is released with a circle only if I, and every other donor in it, have agreed.
3. My pledge falls due at most once, for exactly what I promised, and then stays due.
4. No pledge is left waiting once its condition is met, or once its whole circle has agreed.
5. The same gifts unlock the same pledges, in whatever order they arrive.
6. The smallest gift that's shown for a fund does start a cascade, and one cent less doesn't.
7. Nobody else can make, withdraw or agree to my pledge, and only staff record gifts.
