const march_10 = Date { year: 2026, month: 3, day: 10 }
const march_31 = Date { year: 2026, month: 3, day: 31 }

expect Part.whole.of(1_080) == 1_080
expect Part.leaver(march_10).of(1_080) == 348 and Part.newcomer(march_10).of(1_080) == 732
expect Part.leaver(march_31).of(1_080) == 1_080 and Part.newcomer(march_31).of(1_080) == 0

// February has 29 days in 2028.
expect Part.leaver(Date { year: 2026, month: 2, day: 28 }).of(290) == 290
expect Part.leaver(Date { year: 2028, month: 2, day: 28 }).of(290) == 280

expect Part.leaver(march_10).days() == 10 and Part.newcomer(march_10).days() == 21
expect Part.leaver(march_31).days() == 31 and Part.newcomer(march_31).days() == 0
