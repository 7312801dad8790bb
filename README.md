# steplimits
A runbook has numeric guards, such as "coolant below 81.5", and a small controller has only 16-bit floats (IEEE 754 half precision) to store them in. This Stet package packs the guards into such a table. It rounds each upper limit down and each lower limit up, so the packed check never accepts a reading that the original limits reject. If rounding would leave a guard nothing to accept, the package refuses it and names the field.

## Packing a record's limits
In your project's folder, run `stet add DIR ops/steplimits`, where DIR is this folder. If you have no project yet, `stet new . tool empty` starts one. Put this in src/main.stet, and run it with `stet run src/main.stet`.

```stet
import ops/steplimits { Table, guards_of }

data PumpStart { coolant: F64, pressure: F64 } where coolant < 81.5, 2.1 <= pressure <= 3.8

// The build works these out, so a refusal stops it.
const guards = guards_of<PumpStart>()
const words = Table.of(guards).pack()

fn main() {
  Console.print(words.map(word => Int(word).hex(4)).join(" "))

  table = Table.unpack(words)
  Console.print("{table.accepts([64.0, 3.0])}")
  if table.check([81.5, 3.0]) is :outside(at) { Console.print("needs {guards[at]}") }
}
```

```text
fc00 5517 4034 4399
true
needs coolant < 81.5
```

The words are what a controller stores. A reading has one F64 for each guard, in the order of the record's fields. demo/main.stet is a longer example.

Safe rounding rejects a few good readings at the edges. Here a pressure of exactly 3.8 is rejected, since its packed limit is 3.798828125. A 16-bit float has about three digits, and its largest finite value is 65,504. A report shows what that costs, and a tolerance limits it.

**Stored words go stale when a record's limited fields change or are reordered, and they still unpack.** They hold no names and no checksum, so old or damaged words can pass a bad reading. Pack the table again whenever the record changes.

## What's proved, and what's only tested
These are proved for any list of guards:
- A reading that the packed check accepts is accepted by those guards, even after packing and unpacking.
- Each packed limit is the nearest 16-bit value on its safe side, or the nearest value on its scale if it has one.
- No limit loses more than its tolerance, and a guard with no tolerance gets no scale.
- With no tolerances, a table is refused exactly when one of its guards accepts no finite 16-bit number, and `Table.of` names the first such guard. A good reading that's made of 16-bit values is never rejected, and any number between a guard's two stored words obeys that guard.
- Packing a table and unpacking it gives the same scales and limits in the same order. Unpacking changes no word, and refuses just the words that aren't laid out as a table.
- `check` accepts what `accepts` does, and gives the position of the first value that's out of range.
- Rounding, finding a scale, checking, packing and unpacking never panic.

These are proved of any table that's made with a site's limits:
- Each name that the site gave has a guard, which passes nothing that the site's limits reject. On a field that's known to be an F32, it also rejects the F32 nearest to a limit that the site excludes.
- Each guard keeps its position, and passes nothing that it rejected before the site changed it. A guard with no site limits is packed from its own.
- The guard in the report accepts just the values that obey both the record's guard and the site's limits. For an integer, it's only proved to accept no others.

The proofs start from a list of guards, so **collecting that list from a record isn't proved.** It's tested, and each call also tries the guards on the record itself. That finds exactly where the record stops allowing each float. An integer or a Decimal is only tried at one value, so its upper limit isn't confirmed.

These are only tested:
- Every rule of a record is either collected or refused, and each guard has its own field's type and tolerance.
- A record's table accepts some value of each field, and a Decimal is refused as vanishing only if none of its values would pass.
- A table is made whenever its tolerances and site limits can be met, and a guard gets no scale if it can do without.
- The formula for a value on a scale is right, and so are the values of the 16-bit patterns, which come from the standard library.
- The report's numbers are right, and so are the wording of refusals and which one comes first.

## The calls
| Call | What it does |
|-|-|
| `guards_of<R>()` | Returns a `Guard` for each limited field of R. It fails with `Unreadable` if a rule can't be packed, and with a `Refusal` if it finds no value of some field that could pass. You can also write Guards by hand. |
| `Table.of(guards)` | Rounds the limits. It fails with a `Refusal` if a guard is left with no finite number to accept. |
| `Packing.of_record<R>(tolerances, site_limits)` | Makes R's `table` and its `report`. Either argument can be left out. With neither, the table is that of `Table.of(guards_of<R>())`. |
| `Packing.by_hand(guards, tolerances)` | Makes a `table` and a `report` for guards whose fields can hold any F64. Don't give it what `guards_of` returned, since a Guard doesn't have its field's type. |
| `table.accepts(reading)` | Says whether a reading passes. |
| `table.check(reading)` | Returns `:accepted`, `:outside(position)` or `:wrong_size`. |
| `table.pack()` | Returns the 16-bit words. |
| `Table.unpack(words)` | Reads them back. It fails with `Damaged` if no table packs to them. |
| `table.ranges[i]` | Has a guard's `scale()`, its stored limits `low()` and `high()`, and those in its own units, `least()` and `greatest()`. |

## Declaring limits
- A rule compares one field with numbers or named constants, by `<`, `<=`, `>`, `>=` or `==`. The field can be a float, an integer or a Decimal with up to 11 places. Any other rule is refused, such as `inlet < outlet`, a claim, or a limit on a text's size, a Duration or a list's items.
- Rules on a field's type count too, as in `type Celsius = F64 where it > -273.15`. So do those of an inner record, whose fields are named like `pump.pressure`.
- A field with no rule gets no guard. Besides a number, it can be a Text, a Bool, a Moment, a Duration, a variant whose cases hold nothing, an optional or a List.
- A limit can have arithmetic on integers. Other arithmetic has to go in a constant that's made of untyped numbers, as in `const trip = 81.5 - 5.0`.
- **A Decimal's limit can't be worked out from fractions as `trip` is.** The compiler rejects that constant on a Decimal, and this package refuses the form that the compiler suggests. Write the number out.
- A Decimal's rounded limits have to hold one of its values. With one place and no tolerance, `7.3 <= ph <= 7.4` is refused, since 7.30078125 to 7.3984375 holds neither 7.3 nor 7.4.
- A range that has no value at all, such as `3 <= flow <= 2`, or `2.1 < flow < 2.2` on a one-place Decimal, doesn't build. The compiler reports it as `never-holds`. Where the compiler lets one through, as it does in a test or under `stet run`, this package refuses it by name.
- A record with private fields needs the line `pub R is steplimits.Reading { may read, build }`. It's refused if that line skips a field.

## Tolerances and the report
A tolerance says how far a field's limits may move, in its own units. It's given by the field's full name, such as `tank.ph`. If plain 16-bit limits can't meet it, the guard gets a scale, which gives its limits a unit and a zero of their own.

```stet
import ops/steplimits { Packing }

data Supply { hz: F64, pa: F64 } where 49.95 <= hz <= 50.05, 20000 <= pa <= 110000

const packing = Packing.of_record<Supply>(Map.of_pairs([("hz", 0.0)]))

fn main() {
  for line in packing.report { Console.print("{line}") }
  Console.print("{packing.table.accepts([50.05, 60_000.0])}")
}
```

```text
49.95 <= hz <= 50.05 is packed as 49.95 to 50.05, losing 0 and 0, on a scale with unit 0.01 and zero 4995
20000 <= pa <= 110000 is packed as 20000 to 65504, losing 0 and 44496
true
```

Each line is also data, with the fields `guard`, `least`, `greatest`, `low_loss`, `high_loss` and `scale`.

- A limit's loss is its difference from its packed value, as 64-bit floats. A side with no limit loses 0.
- A tolerance is met if neither loss exceeds it, and a finite value that the field can hold still passes. If no scale meets it, the guard is refused by name. So is `coolant < 81.5` with a tolerance of 0, since an excluded limit has to move.
- **A Decimal can lose a whole step within a smaller tolerance.** With one place, `7.3 <= ph <= 7.5` meets a tolerance of 0.001 and rejects 7.3, so the lowest reading that passes is 7.4. A tolerance of 0 keeps 7.3.
- A Decimal gets no scale if one of its limits, written with all of its places, has more than 15 digits.

## A site's own limits
A site gives just the limits that differ from the record's, as Guards that are written by hand. They can be constants, as here, or known only at run time.

```stet
import ops/steplimits { Guard, Limit, Packing }

data Pump { coolant: F64, pressure: F64 } where coolant < 81.5, 2.1 <= pressure <= 3.8

const north_plant = [Guard { field: "pressure", high: Limit { value: 3.5 } }]
const packing = Packing.of_record<Pump>(site_limits: north_plant)

fn main() {
  for line in packing.report { Console.print("{line}") }
  Console.print("{packing.table.accepts([64.0, 3.6])}")
}
```

```text
coolant < 81.5 is packed as -Infinity to 81.4375, losing 0 and 0.0625
2.1 <= pressure <= 3.5 is packed as 2.1015625 to 3.5, losing 0.0015624999999999112 and 0
false
```

- A guard takes on the site's limits before it's rounded, so its tolerance and its report line go by those. A side that's left out stays as the record has it, and `is_open: true` excludes a limit. The site's limits can come in any order.
- A site can only tighten a limit, so `pressure <= 4` is refused. Give the record the widest limits that any site may have.
- On an F32 field, an excluded limit also excludes the F32 nearest to it, so `hz < 50.05` becomes `hz < 50.04999923706055`. An included limit stays as it's given. So `x <= 3.7` rejects the F32 reading 3.7, which is a little over 3.7, and the report shows no loss for that. Give `F64(F32(3.7))` to include it.

## What a controller has to do
Each guard has two words: its lower limit, and then its upper one. Both ends are included, and a side with no limit is an infinity. A controller has to compare subnormal numbers exactly. `flow > 0` is packed with the least subnormal as its lower limit, so a controller that treats that as 0 would accept 0.

A guard with a scale has two more words ahead of those. **A new tolerance or site limit can add a scale, which a controller has to be able to read.** Only the report says so. Never give a table with scales to a controller that expects two words a guard.

A scale has a unit, which is a power of ten from 10^-9 to 10^9, and a zero, from -32,768 to 32,767. On it, the 16-bit number h stands for (zero + h) × unit, worked out exactly and rounded once to the nearest 64-bit float. To stay safe, a controller has to:
1. Look at each guard's first word as bits. From 0x7f00, for a unit of 10^-9, to 0x7f12, for 10^9, it starts a scale. The next word is the zero, in two's complement, and the two after that are the limits. Refuse the table if those are missing.
2. Add the zero to each limit in 64-bit floats, which is exact. Subnormal limits count here too.
3. Multiply the sum by the unit if that's 1 or more. Otherwise **divide** by the whole power of ten, so by 100 for a unit of 0.01. Multiplying by 0.01 rounds twice, and can move a limit to its unsafe side. So can working in 32-bit floats.
4. Compare each reading with those two results, as a 64-bit float in the field's own units. Don't convert the reading to the scale, since that can round a bad one onto a limit.

So 0x7f07, 0x1388, 0xc500, 0x4500 is (5000 - 5) / 100 to (5000 + 5) / 100. A controller with no 64-bit floats has to be given those results in a form that it has, with the lower one rounded up and the upper one down, which may lose more than the tolerance.

## Speed
A check takes about 10 ns for a few guards, and 1.5 ns a guard for a large table, or 4 ns if it has scales (bench/main.stet). Finding 1,000 scales takes a few milliseconds.

The time to collect a record's guards grows with the square of the number of its limited floats. For 1,000 of them it's about 12 ms, and a `const` can take about 1,800. If their limits are constants of the other float type, that's 30 ms and 1,000, and if those are F32 sums, 0.1 s and 600. For more, collect at run time, or once for each inner record.
