# Notes

## Open questions
None.

## Rules that must always hold
1. A reading that the packed check accepts is always accepted by the original limits.
2. Each packed limit is the nearest 16-bit value on its safe side, no further.
3. A guard whose range would vanish is refused, and the refusal names the field.
4. Packing a table and unpacking it gives the same limits in the same order.
5. No rule on a reading record is ever left out silently.
6. Any table that's made from a record accepts, for each guard, at least one value that its field can hold.
7. A Decimal's guard is refused as vanishing only if no value of its field would pass its rounded limits.

## Other rules
- A NaN reading is always rejected. An infinite one is accepted on a side that has no limit.
- A guard with a NaN for a limit is refused.
- A guard that only an infinity could pass, such as `rpm >= 70000`, has vanished, and is refused.
- If several guards would vanish, in whatever way, the refusal names the first in the fields' order.
- If a guard would vanish, `guards_of` still returns it with the others, and `Table.of` refuses it. But if `guards_of` finds no value that obeys that guard, as with `3 <= flow <= 2` or some integer limits beyond 2^53, it can't confirm the others, and gives the refusal itself. It also does if a Decimal's rounded limits hold 16-bit numbers but none of its values, once it has confirmed the others, so a `misread` comes first.
- A limited integer field also gets its type's range if that's 8 or 16 bits wide, and a lower limit of 0 if it's unsigned.
- `Size`, `Ascii` and `SafeInt` have rules of their own, so such a field always gets a guard.
- On an integer field, `n < 10` is packed as `n <= 9`. The check only compares with limits, so it doesn't notice a fraction in such a field.
- A limit is refused as `misread` if it's a named constant that the compiler reports a little off, and that would change the table. That takes an F32 constant, or an F64 one on an F32 field. Writing the number in the rule mends it.
- A Decimal's range that holds 16-bit numbers but none of the Decimal's own, such as `2.1 < flow < 2.2` with one place, is refused by `guards_of`, as `no_decimal_fits`. One that only loses its Decimals to rounding is refused as `no_decimal_survives`, and one that holds no 16-bit number as `range_vanishes`.
- A record or a distinct type that holds its own type is refused.
