# Notes

## Open questions
- Should a Decimal's guard be refused if rounding leaves it none of the Decimal's own values? With one place, `2.1 <= flow <= 2.2` is packed as 2.1016 to 2.1992, which rejects both 2.1 and 2.2. It isn't refused, since its lower limit isn't above its upper one.

## Rules that must always hold
1. A reading that the packed check accepts is always accepted by the original limits.
2. Each packed limit is the nearest 16-bit value on its safe side, no further.
3. A guard whose range would vanish is refused, and the refusal names the field.
4. Packing a table and unpacking it gives the same limits in the same order.
5. No rule on a reading record is ever left out silently.

## Other rules
- A NaN reading is always rejected. An infinite one is accepted on a side that has no limit.
- A guard with a NaN for a limit is refused.
- A guard that only an infinity could pass, such as `rpm >= 70000`, has vanished, and is refused.
- If several guards would vanish, the refusal names the first.
- If a guard would vanish, `guards_of` still returns it with the others, and `Table.of` refuses it. But if `guards_of` finds no value that obeys that guard, as with `3 <= flow <= 2` or some integer limits beyond 2^53, it can't confirm the others, and gives the refusal itself.
- A limited integer field also gets its type's range if that's 8 or 16 bits wide, and a lower limit of 0 if it's unsigned.
- `Size`, `Ascii` and `SafeInt` have rules of their own, so such a field always gets a guard.
- On an integer field, `n < 10` is packed as `n <= 9`. The check only compares with limits, so it doesn't notice a fraction in such a field.
- A limit is refused as `misread` if it's a named constant that the compiler reports a little off, and that would change the table. That takes an F32 constant, or an F64 one on an F32 field. Writing the number in the rule mends it.
- A Decimal's range that holds 16-bit numbers but none of the Decimal's own, such as `2.1 < flow < 2.2` with one place, is refused by `guards_of`, as `no_decimal_fits`.
- A record or a distinct type that holds its own type is refused.
