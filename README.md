# steplimits
Packs the numeric guard limits in a runbook into tables of 16-bit floats (IEEE 754 half precision). Upper limits are rounded down and lower limits up, so a packed check never accepts a reading that the original limits reject.

Add it to a Stet program with `stet add DIR ops/steplimits`, where DIR is this folder, and declare the limits as rules on a record:

    import ops/steplimits { Table, guards_of }

    data PumpStart { coolant: F64, pressure: F64 } where coolant < 81.5, 2.1 <= pressure <= 3.8

    // The build works these out, so a refusal stops it.
    const guards = guards_of<PumpStart>()
    const words = Table.of(guards).pack()  // [0xfc00, 0x5517, 0x4034, 0x4399]

    fn main() {
      table = Table.unpack(words)
      Console.print("{table.accepts([64.0, 3.0])}")  // true
      if table.check([81.5, 3.0]) is :outside(at) { Console.print("needs {guards[at]}") }
    }

demo/main.stet is a longer example. Build it with `stet build demo/main.stet -o tmp/demo`.

| Call | What it does |
|-|-|
| `guards_of<R>()` | Returns a `Guard` for each limited field of R, in the fields' order. It fails with `Unreadable` if some rule can't be packed, and with a `Refusal` if a range such as `3 <= flow <= 2` leaves no R to build, or if rounding leaves a Decimal none of its values. You can also write Guards by hand. |
| `Table.of(guards)` | Rounds the limits into `table.ranges`. If a guard would be left with no finite number to accept, it fails with a `Refusal` that names the field. |
| `table.accepts(reading)` | Checks a reading, which is one F64 for each guard, in the guards' order. |
| `table.check(reading)` | Does the same, and returns `:accepted`, `:outside(position)` or `:wrong_size`. |
| `table.pack()` | Returns two 16-bit words for each guard: its lower limit, then its upper one. Both ends are included, and a side with no limit is an infinity. There are no names and no checksum. |
| `Table.unpack(words)` | Reads those back. It fails with `Damaged` if no table packs to them. |

Safe rounding rejects a few good readings at the edges. Above, a pressure of exactly 3.8 is rejected, since the packed limit is 3.798828125. A 16-bit float has about three digits, and its largest finite value is 65,504.

The tables need a controller that compares subnormal numbers exactly. `flow > 0` is packed with the least subnormal as its lower limit, so a controller that treats them as 0 would accept 0.

A check takes about 10 ns for a few guards, and 1.5 ns a guard for a large table (bench/main.stet). The time that `guards_of` takes grows with the square of the number of limited floats. It's 0.3 s for 1,300 of them, and from about 700 it's too much work for a `const`, so call it at run time, or once for each inner record.

## Declaring limits
- A rule compares one field with numbers or named constants, by `<`, `<=`, `>`, `>=` or `==`. The field can be a float, an integer or a Decimal with up to 11 places.
- A Decimal's rounded limits have to hold one of its values. With one place, `7.3 <= ph <= 7.4` is refused, since 7.30078125 to 7.3984375 holds neither 7.3 nor 7.4. A Guard that's written by hand has no type, so it isn't checked for this.
- Arithmetic on integers is fine in a limit. Other arithmetic has to go in a constant that's made of untyped numbers, as in `const trip = 81.5 - 5.0`, or the rule is refused.
- Rules on a field's type count too, as in `type Celsius = F64 where it > -273.15`, and so do those of an inner record, whose fields are named like `pump.pressure`.
- A field with no rule gets no guard. Besides numbers, it can be a Text, a Bool, a Moment, a Duration, a variant whose cases hold nothing, an optional or a List.
- Any other rule is refused, such as `inlet < outlet`, a claim, or a limit on a text's size, a Duration or a list's items.
- A record with private fields needs the line `pub R is steplimits.Reading { may read, build }`. It's refused if that line skips a field, whose type might have rules.

## What's proved
For any list of guards:
- A reading that the packed check accepts is accepted by those guards, including after packing and unpacking. So is any number between a guard's two stored words, for a controller that compares with them itself.
- Each packed limit is the nearest 16-bit value on its safe side, so a good reading that's made of 16-bit values is never rejected.
- `Table.of` refuses a table exactly when one of its guards accepts no finite 16-bit number. The refusal has the first such guard's field, and says whether a limit was a NaN.
- `check` accepts what `accepts` does, and `:outside` has the first value that's out of range.
- Packing a table and unpacking it gives the same limits in the same order.
- Unpacking changes no word. It fails exactly when there's an odd number of words, or a pair has no finite number between its two.
- Rounding, checking, packing and unpacking never panic.

The proofs take the value of a 16-bit pattern from the standard library, and rest on a survey of all 65,536 that the build runs. They start from Guards, so they don't show that `guards_of` read a record correctly.

## What's checked at run time
Each call of `guards_of` tries its guards on the record itself, even if one of them would vanish.
- The record has to agree with each float field's guard about the 16-bit values on both sides of its limits. For a guard that doesn't vanish, it's proved that any range which agrees on those four values agrees on all 65,536. The code that builds the record to ask it is only tested.
- For an integer or a Decimal, the record only has to accept one value, at or above the lower limit. So its upper limit isn't confirmed.

## What's only tested
- Collecting the guards from a record, and refusing the rules that aren't limits. The guards of each integer type, and of a Decimal with two places, are compared with the type itself on 132,001 values, which cover every 8-bit and 16-bit integer. So is each comparison in a generic record, on the values near 0.
- That a record's table accepts some value of each field, and that a Decimal is refused as vanishing only if none of its values would pass. Generated narrow ranges, of integers and of Decimals with 0 to 11 places, are compared with trying each of their values.
- That the rounding follows IEEE 754's definition, in every gap between two 16-bit values.
- The wording of messages.
- That the package works for an importer. test/importer.sh adds it to a new project, releases and runs the example above, and runs the tests in tests/ from there.
