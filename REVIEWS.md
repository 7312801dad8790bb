# Reviews

## 2027-01-07, at e1add24
Three small bugs, none of which lets a bad reading through. Each needs a constant of one float type that limits a field of the other.

### What I tried
All of it was from a project that imports the package.
- Over 100 small records: ways to spell a limit, constants and arithmetic, private and generic types, nesting, and odd site limits. No rule was left out silently.
- 4,000 drawn site limits on F64, F32, Int and Decimal fields, against a model that tries all 1,245,184 scales. Each was packed with no tolerance, 0, infinity, the least that any scale meets, and just below that. All 19,267 answers agreed on refusal, limits and losses.
- Tables of 0 to 69 guards, with and without scales, checked at and just beyond each limit after packing and unpacking. 100,000 scaled guards by hand took 0.08 s.

### Bugs, worst first
**1. A guard that a scale would hold is refused as `misread`.**
```stet
const least: F32 = 90000.7
data Air { pa: F64 } where least <= pa <= 110000
```
- Input: `Packing.of_record<Air>(Map.of_pairs([("pa", 1.0)]))`.
- Right answer: 90000.703125 to 110000, on a scale with unit 10 and zero 9001, which is what the constant's value gets if it's written in the rule. NOTES.md gives `misread` only where the error "would change a table with no scales", and otherwise goes by the record's real limit. With no scale, this range vanishes by either value.
- It did: "its limits can't be read exactly, so write them out as numbers". With 90000.3 for the constant, it packs.
- The same happens to `const least: F64 = 90000.3` on an F32 field, and to F32 constants of 49.99 and 49.995 on an F64 field with a tolerance of 0.001.

**2. A site that repeats the record's own constant is refused as looser.**
```stet
const top: F64 = 3.7
data Pump { pressure: F32 } where 2 <= pressure <= top
```
- Input: site limits of `2.5 <= pressure <= top`, with the same constant.
- Right answer: 2.5 to 3.69921875. The site's upper limit is the record's, so it passes nothing that the record rejects, which is README.md's reason for this refusal. It's accepted if `top` is 3.8, or has no type.
- It did: "a site's limit can't be looser than the record's", giving that as 3.6999998092651367. NOTES.md does say to compare with the report's limit, but I can't see an owner wanting this result of it.

**3. Such constants make `Packing.of_record` about 20 times slower than README.md says.**
- Input: a record whose fields are all `F32 where 2 <= it <= top`, with that `top`, nested ten to a record.
- Right answer: by README.md, 0.3 s for 1,300 fields, and a `const` up to about 700. F64 fields meet that.
- It did: 5.9 s for 1,300, and 76 s for 5,000, where `guards_of` takes 5 s. As a `const`, 200 fields stop the build with "more than a billion steps". 160 build.

### For the owner to decide
These look deliberate, or README.md or NOTES.md names them, but each could hurt a user. I saw each one.
- **`by_hand` can pass a bad reading if it's given what `guards_of` returned.** With `const top: F32 = 0.7`, an F64 field `x <= top` and a tolerance of 0, it accepts 0.7, which the record rejects. Only a line in README.md warns against that call.
- **A damaged table can pass bad readings,** since there's no checksum. One flipped bit turns the upper limit of `2.1 <= x <= 3.8` into 60.78125, and it unpacks.
- **A site's limit on an F32 field isn't read as the same rule would be.** With a tolerance of 0.000001, a site's `hz < 50.05` accepts the F32 reading 50.05, which that rule on a record rejects. With a tolerance of 0, a site's `x <= 3.7` rejects the F32 reading 3.7, and reports no loss.
- **With no tolerance, a limit above 65,504 is cut to that, and only the report says so.** `n <= 100000` rejects 70,000. A field `count: Size` with no rule of the user's gets such a guard too, which moves the later guards' positions.
- **An integer's guard passes values that its field can't hold.** `n <= 100000` accepts 2.5 and -infinity, and a u32's `n >= 5` accepts 5,000,000,000.
- **Time grows with the square of the limited floats.** 10,000 of them take 20 s.
- **A site can't loosen a limit.** That's still the open question in NOTES.md.
