part of tipping

proof fn less_is_too_little(appeal: Appeal, due: [Bool], gift: Gift, after: Appeal, cents: Cents) {
  require follows_gift(appeal, gift, after), is_settled(after, due), cents <= gift.cents
  claim is_too_little(appeal, due, Gift { ..gift, cents })

  prove every less: Appeal {
    if follows_gift(appeal, Gift { ..gift, cents }, less) { is_settled(less, due) }
  } by {
    rules.was_settled(less, after, due)
  }
}

pub proof fn unsettles(appeal: Appeal, due: [Bool], gift: Gift, after: Appeal) {
  require follows_gift(appeal, gift, after), not is_too_little(appeal, due, gift)
  claim not is_settled(after, due)

  if is_settled(after, due) { less_is_too_little(appeal, due, gift, after, gift.cents) }
}
