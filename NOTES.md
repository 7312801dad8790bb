# Notes

## Open questions
- The spec doesn't say which 16-bit type the controllers use. The tables hold IEEE 754 half-precision floats.
- The spec doesn't say what becomes of a rule that isn't a plain limit, such as `inlet < outlet`. It's refused, since a table without it would accept readings that the record rejects.
- The spec refuses a guard whose lower limit ends up above its upper one. A guard that only an infinity could pass, such as `rpm >= 70000`, is refused too, since its range has also vanished.

## Rules that must always hold
1. A reading that the packed check accepts is always accepted by the original limits.
2. Each packed limit is the nearest 16-bit value on its safe side, no further.
3. A guard whose range would vanish is refused, and the refusal names the field.
4. Packing a table and unpacking it gives the same limits in the same order.
5. No rule on a reading record is ever left out silently.

## Other rules
- A NaN reading is always rejected. An infinite one is accepted on a side that has no limit.
- A guard with a NaN for a limit is refused.
- If several guards would vanish, the refusal names the first.
- If a guard would vanish, `guards_of` still returns it with the others, and `Table.of` refuses it. But where no record can be built that obeys that guard, `guards_of` gives the refusal itself.
- A limited integer field also gets its type's range if that's 8 or 16 bits wide, and a lower limit of 0 if it's unsigned.
- On an integer field, `n < 10` is packed as `n <= 9`. The check only compares with limits, so it doesn't notice a fraction in such a field.
- A limit is refused as `misread` if it's a named constant that the compiler reports a little off, and that would change the table. That takes an F32 constant, or an F64 one on an F32 field. Writing the number in the rule mends it.
- A record or a distinct type that holds its own type is refused.
