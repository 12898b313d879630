const thousand = Range { low: 1, high: 1000 }
const everything = Range { low: -1_000_000_000_000_000, high: 1_000_000_000_000_000 }

expect worth(Range { low: 7, high: 7 }, thousand) == 1000
expect worth(Range { low: 1, high: 10 }, thousand) == 853
expect worth(Range { low: 1, high: 50 }, thousand) == 517
expect worth(Range { low: 1, high: 250 }, thousand) == 174
expect worth(everything, everything) == 50

expect prize(Range { low: 1, high: 50 }, thousand, 0) == 517
expect prize(Range { low: 1, high: 50 }, thousand, 2) == 172
expect prize(everything, everything, 11) == 4
