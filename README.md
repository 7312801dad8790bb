# steplimits
Packs the numeric guard limits in a runbook into tables of 16-bit floats (IEEE 754 half precision). Upper limits are rounded down and lower limits up, so a packed check never accepts a reading that the original limits reject.

Add it to a Stet program with `stet add DIR ops/steplimits`, where DIR is this folder, and declare the limits as rules on a record:

    import ops/steplimits { Table, guards_of }

    data PumpStart { coolant: F64, pressure: F64 } where coolant < 81.5, 2.1 <= pressure <= 3.8

    // The build works these out, so a refusal stops it.
    const guards = guards_of<PumpStart>()
    const words = Table.of(guards).pack()  // [0xfc00, 0x5517, 0x4034, 0x4399]

    fn main() {
      table = Table.unpack(words)
      Console.print("{table.accepts([64.0, 3.0])}")  // true
      if table.check([81.5, 3.0]) is :outside(at) { Console.print("needs {guards[at]}") }
    }

demo/main.stet is a longer example. Build it with `stet build demo/main.stet -o tmp/demo`.

| Call | What it does |
|-|-|
| `guards_of<R>()` | Returns a `Guard` for each limited field of R, in the fields' order, with the limits that R's report gives. It fails with `Unreadable` if some rule can't be packed, and with a `Refusal` if a range such as `3 <= flow <= 2` leaves no R to build, or if rounding leaves a Decimal none of its values. You can also write Guards by hand. |
| `Table.of(guards)` | Rounds the limits into `table.ranges`. If a guard would be left with no finite number to accept, it fails with a `Refusal` that names the field. |
| `Packing.of_record<R>(tolerances, site_limits)` | Makes R's `table` and its `report`. Either argument can be left out. With neither, the table is that of `Table.of(guards_of<R>())`. |
| `Packing.by_hand(guards, tolerances)` | Makes a `table` and a `report` for guards whose fields can hold any F64. Don't give it what `guards_of` returned, since a Guard doesn't have its field's type. |
| `table.accepts(reading)` | Checks a reading, which is one F64 for each guard, in the guards' order. |
| `table.check(reading)` | Does the same, and returns `:accepted`, `:outside(position)` or `:wrong_size`. |
| `table.pack()` | Returns two 16-bit words for each guard: its lower limit, then its upper one. A guard with a scale has two more ahead of those. Both ends are included, and a side with no limit is an infinity. There are no names and no checksum. |
| `Table.unpack(words)` | Reads those back. It fails with `Damaged` if no table packs to them. |
| `table.ranges[i]` | Has a guard's `scale()`, its limits as they're stored, `low()` and `high()`, and those in its own units, `least()` and `greatest()`. |

Safe rounding rejects a few good readings at the edges. Above, a pressure of exactly 3.8 is rejected, since the packed limit is 3.798828125. A 16-bit float has about three digits, and its largest finite value is 65,504. A report shows what that costs, and a tolerance limits it.

The tables need a controller that compares subnormal numbers exactly. `flow > 0` is packed with the least subnormal as its lower limit, so a controller that treats them as 0 would accept 0.

A check takes about 10 ns for a few guards, and 1.5 ns a guard for a large table, or 4 ns if it has scales (bench/main.stet). Finding 1,000 scales takes a few milliseconds. The time that `guards_of` or `Packing.of_record` takes grows with the square of the number of limited floats. It's about 12 ms for 1,000 of them, or 30 ms if their limits are constants of the other float type, or 0.1 s if those are F32 sums. A `const` can take about 1,800, 1,000 or 600 such floats, respectively. For more, call it at run time, or once for each inner record.

## Tolerances and the report
A tolerance says how far a field's limits may move, in its own units. It's given by the field's full name, such as `tank.ph`.

```stet
import ops/steplimits { Packing }

data Supply { hz: F64, pa: F64 } where 49.95 <= hz <= 50.05, 20000 <= pa <= 110000

const packing = Packing.of_record<Supply>(Map.of_pairs([("hz", 0.0)]))

fn main() {
  for line in packing.report { Console.print("{line}") }
  Console.print("{packing.table.accepts([50.05, 60_000.0])}")
}
```

```text
49.95 <= hz <= 50.05 is packed as 49.95 to 50.05, losing 0 and 0, on a scale with unit 0.01 and zero 4995
20000 <= pa <= 110000 is packed as 20000 to 65504, losing 0 and 44496
true
```

Each line is also data, with the `guard` before rounding, the packed limits `least` and `greatest`, `low_loss`, `high_loss` and any `scale`.

- A limit's loss is its difference from its packed value, as 64-bit floats. A side with no limit loses 0.
- A packing meets a tolerance if neither loss exceeds it, and a finite value that the field can hold still passes.
- A guard gets a scale only if it has a tolerance that it can't meet without one. If no scale meets it either, the guard is refused by name. So is `coolant < 81.5` with a tolerance of 0, since an excluded limit has to move.
- A tolerance that's negative or NaN, or names no guard, is refused by that name, ahead of any guard.
- A Decimal gets no scale if one of its limits, written with all of its places, has more than 15 digits.

## A site's own limits
A site gives just the limits that differ from the record's, as Guards that are written by hand. They can be constants, as here, or known only at run time.

```stet
import ops/steplimits { Guard, Limit, Packing }

data Pump { coolant: F64, pressure: F64 } where coolant < 81.5, 2.1 <= pressure <= 3.8

const north_plant = [Guard { field: "pressure", high: Limit { value: 3.5 } }]
const packing = Packing.of_record<Pump>(site_limits: north_plant)

fn main() {
  for line in packing.report { Console.print("{line}") }
  Console.print("{packing.table.accepts([64.0, 3.6])}")
}
```

```text
coolant < 81.5 is packed as -Infinity to 81.4375, losing 0 and 0.0625
2.1 <= pressure <= 3.5 is packed as 2.1015625 to 3.5, losing 0.0015624999999999112 and 0
false
```

- A guard takes on the site's limits before it's rounded, and its tolerance, losses and report line go by those. A side that's left out stays as the record has it. `is_open: true` excludes a limit.
- On an F32 field, an excluded limit also excludes the F32 nearest to it, so `hz < 50.05` becomes `hz < 50.04999923706055`. **An included limit stays as it's given, even if that rejects the F32 nearest to it.** So `x <= 3.7` rejects the F32 reading 3.7, which is 3.700000047683716, and the report shows no loss for that. Give `F64(F32(3.7))` to include it.
- The table has the same guards in the same positions, in whatever order the site gives its limits.
- **A site can only tighten a limit.** `pressure <= 4` is refused, since it would pass readings that the record rejects. So give the record the widest limits that any site may have. On an F32 field, a limit is only looser if it passes an F32 that the record's limit on that side rejects, and the guard gets the stricter of the two.
- A name that has no guard, or is given twice, is refused. That comes after a bad tolerance, and ahead of any guard. A field with no rule has no guard.
- A guard is also refused by name if a site's limit is a NaN, or if its new limits leave none of its field's values to pass. If they hold no finite value of its field, it gets the refusal that it would with no tolerance, since none could help. On an integer, `n < 10` and `n <= 9.5` both become `n <= 9`.

## Scales, for a controller
A scale has a unit, which is a power of ten from 10^-9 to 10^9, and a zero, from -32,768 to 32,767. On it, the 16-bit number h stands for (zero + h) × unit, worked out exactly and rounded once to the nearest 64-bit float. To stay safe, a controller has to:
1. Look at each guard's first word as bits. From 0x7f00, for a unit of 10^-9, to 0x7f12, for 10^9, it starts a scale. The next word is the zero, in two's complement, and the two after that are the limits. Refuse the table if those are missing. Never give a table with scales to a controller that expects two words a guard.
2. Add the zero to each limit in 64-bit floats, which is exact. Subnormal limits count here too.
3. Multiply the sum by the unit if that's 1 or more. Otherwise **divide** by the whole power of ten, so by 100 for a unit of 0.01. Multiplying by 0.01 rounds twice, and can move a limit to its unsafe side. So can working in 32-bit floats.
4. Compare each reading with those two results, as a 64-bit float in the field's own units. Don't convert the reading to the scale, since that can round a bad one onto a limit.

So 0x7f07, 0x1388, 0xc500, 0x4500 is (5000 - 5) / 100 to (5000 + 5) / 100. A controller with no 64-bit floats has to be given those results in a form that it has, with the lower one rounded up and the upper one down, which may lose more than the tolerance.

## Declaring limits
- A rule compares one field with numbers or named constants, by `<`, `<=`, `>`, `>=` or `==`. The field can be a float, an integer or a Decimal with up to 11 places.
- A Decimal's rounded limits have to hold one of its values. With one place and no tolerance, `7.3 <= ph <= 7.4` is refused, since 7.30078125 to 7.3984375 holds neither 7.3 nor 7.4. A Guard that's written by hand has no type, so it isn't checked for this.
- Arithmetic on integers is fine in a limit. Other arithmetic has to go in a constant that's made of untyped numbers, as in `const trip = 81.5 - 5.0`, or the rule is refused.
- Rules on a field's type count too, as in `type Celsius = F64 where it > -273.15`, and so do those of an inner record, whose fields are named like `pump.pressure`.
- A field with no rule gets no guard. Besides numbers, it can be a Text, a Bool, a Moment, a Duration, a variant whose cases hold nothing, an optional or a List.
- Any other rule is refused, such as `inlet < outlet`, a claim, or a limit on a text's size, a Duration or a list's items.
- A record with private fields needs the line `pub R is steplimits.Reading { may read, build }`. It's refused if that line skips a field, whose type might have rules.

## What's proved
The proofs start from a list of guards. Getting that list from a record, with the right tolerance for each guard, isn't proved. It's tested, and partly checked at run time.

For any list of guards, with or without tolerances:
- A reading that the packed check accepts is accepted by those guards, including after packing and unpacking.
- Each packed limit is the nearest 16-bit value on its safe side. If its guard has a scale, it's the nearest value on that scale.
- No limit in a table loses more than its tolerance, and a guard with no tolerance gets no scale.
- `check` accepts what `accepts` does, and `:outside` has the position of the first value that's out of range.
- Packing a table and unpacking it gives the same scales and limits in the same order.
- Unpacking changes no word. It succeeds exactly when the words come in pairs, and each pair is either two limits with a finite number between them, or a scale that's followed by such limits.
- Rounding, finding a scale, checking, packing and unpacking never panic.

With no tolerances:
- Any number between a guard's two stored words is accepted by that guard, for a controller that compares with them itself.
- A good reading that's made of 16-bit values is never rejected.
- `Table.of` refuses a table exactly when one of its guards accepts no finite 16-bit number. The refusal has the first such guard's field, and says whether a limit was a NaN.

With site limits, if a table is made:
- Each name that the site gave has a guard, whose packed limits accept no value that the site's limits reject. This one is proved of `Packing.of_record` as a whole.
- Each guard keeps its position, and its packed limits accept no value that it rejected before the site changed it.
- An F32's packed limits reject the F32 nearest to each limit that the site excludes. That a field is known to be an F32 is only tested.
- The guard in the report accepts just the values that obey both the old guard and the site's limits, which on an F32 means stopping short of those nearest F32s too. For an integer, it's only proved to accept no others.
- That guard is rounded and held to its tolerance, as above.
- A guard with no site limits is packed from its own limits, unchanged.

It isn't proved that a table is made whenever its tolerances and site limits can be met, or that this package's formula for a value on a scale is right. Both are only tested. The value of each 16-bit pattern comes from the standard library, and the build checks what the proofs need of all 65,536.

## What's checked at run time
Each call of `guards_of` or `Packing.of_record` tries the record's own guards on the record itself, even if one of them would vanish.
- Both find the exact value at which the record stops allowing each float, and take that as its limit. The search, and the code that builds the record to ask it, are only tested.
- Those limits have to round to the same 16-bit range as the ones that the compiler reported, or else both have to vanish. If they don't vanish, it's proved that the two then agree on all 65,536 values.
- For an integer or a Decimal, the record only has to accept one value, at or above the lower limit. So its upper limit isn't confirmed.

## What's only tested
- Collecting the guards from a record, giving each its own tolerance, and refusing the rules that aren't limits. The guards of each integer type, and of a Decimal with two places, are compared with the type itself on 132,001 values, which cover every 8-bit and 16-bit integer. So is each comparison in a generic record, on the values near 0.
- That a float's guard agrees with its record on every value of the field's type. Limits that are constants of the other float type, or F32 sums, are compared with the type itself on both sides of each.
- That a guard with such a constant, whose range vanishes with no scale, is packed or refused as if the constant's value were written out. Drawn limits are tried on a stand-in for a record.
- That a record's table accepts some value of each field, and that a Decimal is refused as vanishing only if none of its values would pass. Generated narrow ranges, of integers and of Decimals with 0 to 11 places, are compared with trying each of their values.
- That a guard is refused for its tolerance only if no packing would meet it, and that a value of its field's type passes on a scale. For drawn guards of each kind of number, the search is compared with trying all 65,536 zeros of a unit, at the least tolerance that any meets and just below it.
- That a guard gets no scale if it can do without, which refusal comes first when there are tolerances, and the rule on a Decimal's 15 digits.
- That a value on a scale is rounded only once, by comparing it with the exact value in decimal digits, and which words stand for which scale.
- When site limits are refused, and which refusal comes first. Generated limits on an F64, an F32, an integer and a Decimal are compared with trying the field's values, which also tests that one of them passes, and that the other fields get the same words and report lines. They also test that no tolerance is blamed for limits that leave no value. An F32's limits are tried at every eighth of a step around the record's own.
- The report's packed limits and losses.
- That the rounding follows IEEE 754's definition, in every gap between two 16-bit values.
- The wording of messages.
- That the package works for an importer. test/importer.sh adds it to a new project, releases and runs the examples above, and runs the tests in tests/ from there.
- That 1,000 guards get their scales in under a second, and in a `const` (test/many_scales.sh).
- That each of a record's 1,000 fields can have site limits and a scale (test/many_site_limits.sh).
- That 1,000 guards with typed constants can be collected in a `const` (test/many_constants.sh).
