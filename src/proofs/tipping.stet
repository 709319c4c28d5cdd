part of tipping

proof fn less_is_too_little(appeal: Appeal, due: [Bool], gift: Gift, after: Appeal, cents: Cents) {
  require follows_gift(appeal, gift, after), is_settled(after, due), cents <= gift.cents
  claim is_too_little(appeal, due, Gift { ..gift, cents })

  prove every less: Appeal {
    if follows_gift(appeal, Gift { ..gift, cents }, less) { is_settled(less, due) }
  } by {
    rules.was_settled(less, after, due)
  }
}
