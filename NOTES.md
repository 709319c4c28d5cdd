# Notes

## Open questions about the spec
- **What does a donor agree to?** Circles overlap, and change as gifts arrive. So an agreement is
  given for a pledge, and not for one list of names. It says "release this together with other
  agreed pledges, if they meet its condition". If part of a large circle can stand by itself, it's
  released once all of *its* donors agree. The rest then fall due only if their conditions are met.
  So all of a listed circle can fall due though one of its donors never agreed. The alternative is
  to let that donor block the others.
- **Is a follower part of a circle?** `/circles` says no. But if its donor has agreed, it's released
  in the same round, with `in_circle` true. The alternative is a later round, for the same money.
- **May one donor work out another's gift?** Today they can. Two pledges of one cent, on "Ann gives"
  and on the fund's next cent, show when she first gave, and how much. Hiding that would need her
  consent to be named in a condition, or totals that lag.
- **Are staff trusted to act for donors?** Staff can issue a donor's token, and so pledge or agree as
  them, and can add more staff. The alternative is for donors to set their own credentials. No
  account can be closed, so to shut someone out, replace their token and those they've issued.
- **Are 2,000 pledges enough for an appeal, and 50 for a donor?** The spec sets no limit, and these
  keep a gift quick. Due pledges count too, so 40 donors can fill an appeal for good.
- **Can a gift be corrected?** Not today. A gift may have set pledges off, and the spec doesn't say
  that a pledge can stop being due. So gifts are final.
- **Does "the first does" name a donor or a pledge?** A donor. Any gift or due pledge of theirs in
  the appeal meets the condition, whatever its fund and size.
- **Do donors need a gift's id?** Gifts are numbered in turn, so their ids would count other people's
  gifts. So only staff see them. For a donor, a gift's `id` is null, and so is the `cause_id` of
  what a gift set off. If donors need a receipt number, it should be a random one.
- **Does an appeal end?** The spec gives no deadline, so pledges wait for as long as it takes.

## What must always hold
1. My pledge falls due only when my condition is met, and it never counts toward that itself.
2. My pledge is released with a circle only if I, and every other donor in it, have agreed.
3. My pledge falls due at most once, for exactly what I promised, and then stays due.
4. No pledge is left waiting once its condition is met, or once its whole circle has agreed.
5. The same gifts unlock the same pledges, in whatever order they arrive.
6. The smallest gift that's shown for a fund does start a cascade, and one cent less doesn't.
7. Nobody can make, withdraw or agree to my pledge without my token, and only staff record gifts.
8. Other donors see my gifts only in a fund's total, except that a condition or an explanation can
   show that a named donor or a trustee has given.
9. Each pledge that falls due is explained, and the figures and names in that are true.
10. Every circle is listed, by itself or within a larger one, and no pledge is listed in two.
11. Once my token has been replaced, nothing more is saved with it, even by a request that had begun.

## Other rules
- Appeals are separate. A gift or a pledge in one counts for nothing in another.
- An appeal's trustees and a fund's target can't be changed, since pledges rest on them.
- A pledge has one condition. One that's already met makes it fall due at once.
- A condition that asks for more trustees than the appeal has is refused.
- A donor's other gifts and pledges do count toward their condition. Only the pledge itself doesn't.
- Paying a due pledge isn't tracked. It has already been counted, so don't record it as a gift too.
- A donor can agree before any circle exists, and the agreement lasts until it's taken back.
- It does matter whether a withdrawal comes before or after a gift, since it's too late once the
  pledge is due. The same goes for taking back an agreement.
- Everyone who's signed in sees every pledge and its donor's name.
- Anyone can learn whether a donor has given, by pledging on that condition. And anyone who watches a
  fund's total can see it move with each gift.
- Staff can pledge for themselves.
- An amount is 1 to 100,000,000,000 cents, in one currency. A name has up to 100 characters.
- An appeal has up to 200 trustees and 2,000 pledges, of which one donor may have 50. Withdrawn
  pledges don't count. There's no limit on gifts or funds.
- An account can make 500 writes to its pledges at once, and then 500 an hour, on each copy of the
  server. More get 429. Recording gifts has no such limit.
- A repeated write whose reply was over 1 MiB gets 409 `already_done`, and isn't done again.
- `/healthz` says that the server is up, even while the database is down.
- A page has up to 100 items, or 20 funds' smallest gifts.
