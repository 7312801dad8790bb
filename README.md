# steplimits
Packs the numeric guard limits in a runbook into tables of 16-bit floats (IEEE 754 half precision). Upper limits are rounded down and lower limits up, so a packed check never accepts a reading that the original limits reject.

Add it to a Stet program with `stet add DIR ops/steplimits`, where DIR is this folder, and declare the limits as rules on a record:

    import ops/steplimits { Table, guards_of }

    data PumpStart { coolant: F64, pressure: F64 } where coolant < 81.5, 2.1 <= pressure <= 3.8

    // The build works these out, so a refusal stops it.
    const guards = guards_of<PumpStart>()
    const words = Table.of(guards).pack()  // [0xfc00, 0x5517, 0x4034, 0x4399]

    fn main() {
      table = Table.unpack(words)
      Console.print("{table.accepts([64.0, 3.0])}")  // true
      if table.check([81.5, 3.0]) is :outside(at) { Console.print("needs {guards[at]}") }
    }

demo/main.stet is a longer example. Build it with `stet build demo/main.stet -o tmp/demo`.

| Call | What it does |
|-|-|
| `guards_of<R>()` | Returns a `Guard` for each limited field of R, in the fields' order. It fails with `Unreadable` if some rule can't be packed, and with a `Refusal` if a range such as `3 <= flow <= 2` leaves no R to build. You can also write Guards by hand. |
| `Table.of(guards)` | Rounds the limits into `table.ranges`. If a guard would be left with no finite number to accept, it fails with a `Refusal` that names the field. |
| `table.accepts(reading)` | Checks a reading, which is one F64 for each guard, in the guards' order. |
| `table.check(reading)` | Does the same, and returns `:accepted`, `:outside(position)` or `:wrong_size`. |
| `table.pack()` | Returns two 16-bit words for each guard: its lower limit, then its upper one. Both ends are included, and a side with no limit is an infinity. There are no names and no checksum. |
| `Table.unpack(words)` | Reads those back. It fails with `Damaged` if no table packs to them. |

Safe rounding rejects a few good readings at the edges. Above, a pressure of exactly 3.8 is rejected, since the packed limit is 3.798828125. A 16-bit float has about three digits, and its largest finite value is 65,504.

A check takes about 10 ns for a few guards, and 1.5 ns a guard for a large table (bench/main.stet).

## Declaring limits
- A rule compares one field with numbers or named constants, by `<`, `<=`, `>`, `>=` or `==`. The field can be a float, an integer or a Decimal with up to 11 places.
- Rules on a field's type count too, as in `type Celsius = F64 where it > -273.15`, and so do those of an inner record, whose fields are named like `pump.pressure`.
- A field with no rule gets no guard. Besides numbers, it can be a Text, a Bool, a Moment, a Duration, a variant whose cases hold nothing, an optional or a List.
- Any other rule is refused, such as `inlet < outlet`, a claim, or a limit on a text's size, a Duration or a list's items.
- A record with private fields needs the line `pub R is steplimits.Reading { may read, build }`. It's refused if that line skips a field, whose type might have rules.

## What's proved
For any list of guards:
- A reading that the packed check accepts is accepted by those guards, including after packing and unpacking.
- Each packed limit is the nearest 16-bit value on its safe side, so a good reading that's made of 16-bit values is never rejected.
- A table is refused exactly when one of its guards accepts no finite 16-bit number, and the refusal names such a guard's field.
- Packing a table and unpacking it gives the same limits in the same order.
- Rounding, checking, packing and unpacking never panic.

The proofs take the value of a 16-bit pattern from the standard library, and rest on a survey of all 65,536 that the build runs. Tests compare the rounding with IEEE 754's definition, in every gap between two 16-bit values.

Collecting the guards from a record is only tested, as is the refusal of rules that aren't limits. It's also checked on every call: the record itself has to agree with each float field's guard about the 16-bit values on both sides of its limits. It's proved that those four values are enough to show any difference that would change a table.
