# Reviews

## 2027-01-07, at e1add24
Three small bugs, none of which lets a bad reading through. Each needs a constant of one float type that limits a field of the other.

### What I tried
All of it was from a project that imports the package.
- Over 100 small records: ways to spell a limit, constants and arithmetic, private and generic types, nesting, and odd site limits. No rule was left out silently.
- 4,000 drawn site limits on F64, F32, Int and Decimal fields, against a model that tries all 1,245,184 scales. Each was packed with no tolerance, 0, infinity, the least that any scale meets, and just below that. All 19,267 answers agreed on refusal, limits and losses.
- Tables of 0 to 69 guards, with and without scales, checked at and just beyond each limit after packing and unpacking. 100,000 scaled guards by hand took 0.08 s.

### Bugs, worst first
**1. A guard that a scale would hold is refused as `misread`.**
```stet
const least: F32 = 90000.7
data Air { pa: F64 } where least <= pa <= 110000
```
- Input: `Packing.of_record<Air>(Map.of_pairs([("pa", 1.0)]))`.
- Right answer: 90000.703125 to 110000, on a scale with unit 10 and zero 9001, which is what the constant's value gets if it's written in the rule. NOTES.md gives `misread` only where the error "would change a table with no scales", and otherwise goes by the record's real limit. With no scale, this range vanishes by either value.
- It did: "its limits can't be read exactly, so write them out as numbers". With 90000.3 for the constant, it packs.
- The same happens to `const least: F64 = 90000.3` on an F32 field, and to F32 constants of 49.99 and 49.995 on an F64 field with a tolerance of 0.001.

**2. A site that repeats the record's own constant is refused as looser.**
```stet
const top: F64 = 3.7
data Pump { pressure: F32 } where 2 <= pressure <= top
```
- Input: site limits of `2.5 <= pressure <= top`, with the same constant.
- Right answer: 2.5 to 3.69921875. The site's upper limit is the record's, so it passes nothing that the record rejects, which is README.md's reason for this refusal. It's accepted if `top` is 3.8, or has no type.
- It did: "a site's limit can't be looser than the record's", giving that as 3.6999998092651367. NOTES.md does say to compare with the report's limit, but I can't see an owner wanting this result of it.

**3. Such constants make `Packing.of_record` about 20 times slower than README.md says.**
- Input: a record whose fields are all `F32 where 2 <= it <= top`, with that `top`, nested ten to a record.
- Right answer: by README.md, 0.3 s for 1,300 fields, and a `const` up to about 700. F64 fields meet that.
- It did: 5.9 s for 1,300, and 76 s for 5,000, where `guards_of` takes 5 s. As a `const`, 200 fields stop the build with "more than a billion steps". 160 build.

### For the owner to decide
These look deliberate, or README.md or NOTES.md names them, but each could hurt a user. I saw each one.
- **`by_hand` can pass a bad reading if it's given what `guards_of` returned.** With `const top: F32 = 0.7`, an F64 field `x <= top` and a tolerance of 0, it accepts 0.7, which the record rejects. Only a line in README.md warns against that call.
- **A damaged table can pass bad readings,** since there's no checksum. One flipped bit turns the upper limit of `2.1 <= x <= 3.8` into 60.78125, and it unpacks.
- **A site's limit on an F32 field isn't read as the same rule would be.** With a tolerance of 0.000001, a site's `hz < 50.05` accepts the F32 reading 50.05, which that rule on a record rejects. With a tolerance of 0, a site's `x <= 3.7` rejects the F32 reading 3.7, and reports no loss.
- **With no tolerance, a limit above 65,504 is cut to that, and only the report says so.** `n <= 100000` rejects 70,000. A field `count: Size` with no rule of the user's gets such a guard too, which moves the later guards' positions.
- **An integer's guard passes values that its field can't hold.** `n <= 100000` accepts 2.5 and -infinity, and a u32's `n >= 5` accepts 5,000,000,000.
- **Time grows with the square of the limited floats.** 10,000 of them take 20 s.
- **A site can't loosen a limit.** That's still the open question in NOTES.md.

## 2027-01-07, second review, at a23a800
No new bug. The code hasn't changed since the review above, so its three bugs are still open.

### What I tried
All of it was from a project that imports the package.
- **Every type of number, with drawn rules.** 750 records covered all nine integer types, F32, F64 and Decimals of 0 to 11 places. They were packed alone and in threes, with drawn tolerances and site limits. A separate model tried every scale, and read the stored words in exact fractions. All 7,600 answers agreed on the refusal, which field it names, the unit, the limits and the losses.
- **Other builds.** 1,520 of those cases gave the same words, limits, losses and messages in an optimized build, under `stet run`, as a `const`, in JavaScript and in WebAssembly. A refusal in a `const` stops the build with its own message.
- **Rules that might be misread.** About 100 small records, mostly on integers and Decimals, whose upper limits aren't confirmed at run time. They had several bounds in one rule, negated and computed constants, conversions, distinct and refined Decimals, and a generic record inside itself. Others had F32 limits above 2^24. No rule was left out, and no table was looser than its record.
- **Damaged words.** A million short lists, rich in scale words, infinities and NaNs. Each of the 155,961 that unpacked gave the same words back, and rejected a reading of NaNs.
- **Time.** Flat records of 1,000 fields took at most 0.2 s, nesting 100 deep 5 ms, and 100,000 integers 0.1 s. Of 300,000 drawn guards, the slowest to get packed took 0.25 ms.
- Eight tasks packing one record and sharing one table, and a report's guards given back as site limits.

### For the owner to decide
These are in addition to the list above. Each follows README.md or NOTES.md, but could hurt a user.
- **Stored words can pass a bad reading once a record's fields are reordered,** since a table has no names. Pack `coolant < 81.5, oil < 120`, and then declare `oil` first. The old words still unpack, and accept oil at 70 with coolant at 110.
- **A controller that expects two words a guard gets a misleading table if there's a scale.** With `49.95 <= x <= 50.05` at a tolerance of 0 and `20 <= y <= 30`, it reads NaN to 0.0009 for x, and 0 to 10 for y. Only the NaN shows that something is wrong. README.md warns of this, but a new tolerance or site limit can add a scale with no notice outside the report.
- **A Decimal can lose a whole step and still meet a far smaller tolerance.** With one place, `7.3 <= ph <= 7.5` and a tolerance of 0.001, the report gives a loss of 0.0008. But 7.3 is rejected, so the lowest reading that passes is 7.4. A tolerance of 0 keeps 7.3.
- **A tolerance given twice isn't refused, as a site limit is.** `Map.of_pairs([("hz", 0.0), ("hz", 1.0)])` keeps the last, so README.md's `hz` loses 0.019 on each side. The package never sees the first.
- **README.md's tolerance example is refused if `hz` is an F32.** Its limits are then 49.95000076… and 50.04999923…, which no scale holds within 0 or 0.00001, and the message doesn't say why. With 0.0001 it packs, but rejects the F32 readings 49.95 and 50.05.
- **A Decimal's limit can't be worked out from fractions.** README.md's `const trip = 81.5 - 5.0` doesn't compile against a Decimal field. The compiler suggests the form `Tenths(81.5) - 5.0`, which this package refuses as not a plain limit.
