const teens = Range { low: 13, high: 19 }

expect teens.width() == 7
expect teens.has(13) and teens.has(19) and not teens.has(12) and not teens.has(20)
expect teens.is_within(teens) and not teens.is_within(Range { low: 14, high: 99 })
expect teens.cut_after(13) == (Range { low: 13, high: 13 }, Range { low: 14, high: 19 })
expect teens.cut_after(12) is none and teens.cut_after(19) is none
expect Range { low: -12_000, high: 1810 }.text() == "-12,000 to 1810"
expect Range { low: 7, high: 7 }.text() == "7"
