test "a notice that was saved without a kind gets the right one, and keeps its day and words" {
  saved: List<(Text, NoticeKind)> = [
    ("#1 scored 0 as alpine: no ribbon at the Carnival, for 0 coins. See `look 1`.", :verdict),
    ("#2 scored 9 as tomme: sold at market, for 7 coins. See `look 2`.", :verdict),
    (
      "Offer 1: bo's #3 on F1 would trade shelves with ann's #2 on A1. To agree, `accept 1`.",
      :other,
    ),
    ("ann accepted offer 1. Swapped: #3 is now on A1, and #2 is on F1.", :other),
    ("bo called off offer 2.", :other),
  ]
  for (text, kind) in saved {
    expect Notice.upgrade(NoticeV1 { day: 61, text }) == Notice { day: 61, kind, text }
  }
}
