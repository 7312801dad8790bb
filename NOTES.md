# Notes

## Open questions
- Should a guard that vanishes only by its constant's text always be refused as `misread`? With no tolerance, `x == half` is refused as `range_vanishes` if `half` is an F32 constant of 0.50000001, though its real value of 0.5 would pack. That happens when the record rejects the lower limit's text. It stays, since the ticket on F32 limits keeps every answer that it doesn't name. With a tolerance it's `misread`, by rule 9.

## Rules that must always hold
1. A reading that the packed check accepts is always accepted by the original limits, on any scale. Those are the record's own, whatever limits a site gives.
2. Each packed limit is the nearest 16-bit value on its safe side, no further. If its guard has a scale, that's the nearest value on the scale.
3. A guard whose range would vanish is refused, and the refusal names the field.
4. Packing a table and unpacking it gives the same scales and limits in the same order.
5. No rule on a reading record is ever left out silently.
6. Any table that's made from a record accepts, for each guard, at least one value that its field can hold.
7. A Decimal's guard is refused as vanishing only if no value of its field would pass its rounded limits.
8. No limit in a table loses more than its field's tolerance.
9. A guard is refused for its tolerance only if no packing that's allowed would meet it.
10. A guard gets a scale only if it has a tolerance that it can't meet without one, and the same input always gives the same words.
11. The packed check accepts no reading that a site's limits reject. On an F32 field, it never accepts the F32 nearest to a limit that the site excludes.
12. A field with no site limits gets the same words and report line as if there were none for any field.
13. Site limits never change which guards a table has, or their positions.
14. The guard that's collected for a float field accepts no value of that field that the record rejects.

## Other rules
- A NaN reading is always rejected. An infinite one is accepted on a side that has no limit.
- A guard with a NaN for a limit is refused.
- A guard that only an infinity could pass, such as `rpm >= 70000` with no scale, has vanished, and is refused.
- If several guards would be refused, in whatever way, the refusal names the first in the fields' order.
- If a guard would vanish, `guards_of` still returns it with the others, and `Table.of` refuses it. But if `guards_of` finds no value that obeys that guard, as with `3 <= flow <= 2` or some integer limits beyond 2^53, it can't confirm the others, and gives the refusal itself. It also does if a Decimal's rounded limits hold 16-bit numbers but none of its values, once it has confirmed the others, so a `misread` comes first.
- A limited integer field also gets its type's range if that's 8 or 16 bits wide, and a lower limit of 0 if it's unsigned.
- `Size`, `Ascii` and `SafeInt` have rules of their own, so such a field always gets a guard.
- On an integer field, `n < 10` is packed as `n <= 9`. The check only compares with limits, so it doesn't notice a fraction in such a field.
- A limit is refused as `misread` if it's a named constant that the compiler reports a little off, and that would change a table with no scales. That takes an F32 constant, or an F64 one on an F32 field. Writing the number in the rule mends it. If it's off by less, or the range vanishes with no scale both by its text and by its value, the collected guard, scales, losses and the report go by the limit that the record really has, as a value of the field's type.
- If some field has no value, the record may stop before it tests another's constants. That other field is then only named if it would be refused whichever float type they have.
- A Decimal's range that holds 16-bit numbers but none of the Decimal's own, such as `2.1 < flow < 2.2` with one place, is refused by `guards_of`, as `no_decimal_fits`. One that only loses its Decimals to rounding is refused as `no_decimal_survives`, and one that holds no 16-bit number as `range_vanishes`.
- A record or a distinct type that holds its own type is refused.
- A guard with a tolerance is always refused for that tolerance, even if its range is empty or a limit is a NaN. But site limits that can't be used are refused for their own reason. So is a guard whose range was already empty, if a site gives it a limit.
- Of several bad tolerances, the first that was given is named. That comes after a rule that isn't a plain limit, and ahead of `misread`. A field with no rule has no guard, so a tolerance for it is refused.
- A tolerance can be infinite, and -0 counts as 0. If guards that are written by hand share a name, its tolerance holds for each.
- A loss is measured from the guard's limit. So an integer's `n < 10` loses nothing at 9, and the ends of its type that the guard has, such as a u32's 0, are held to the tolerance too.
- `x < infinity` is a limit, and its loss is infinite.
- A guard that's written by hand can hold any F64. A record's field can hold only the values of its type, so a scale has to pass an F32, an integer in its type's range, or a Decimal.
- A guard gets the first scale that's found to meet its tolerance, which has the smallest unit that can. Another might lose less.
- A scale with no limits after it is damaged as `empty_range`, unless the number of words is odd, which is always `odd_size`.
- Of several bad names in site limits, the one that first appears earliest is refused, so `a, unknown, a` names `a`. That comes ahead of `misread`. A name with no guard is refused for that, even if it's given twice.
- In site limits, an included infinity on its own side is a side that's left out. A name with both sides left out changes nothing, but still has to be a guard's, and be given once.
- Except on an F32, a site's limit is compared with the guard's as the report gives it, so `coolant <= 81.5` is looser than `coolant < 81.5`, and a u8's `duty <= 300` is looser than its type's 255. If a guard has both a NaN and a looser limit, it's refused for the NaN.
- On an integer field, a site's `n < 10` or `n <= 9.5` becomes `n <= 9`. If that leaves no integer, the guard is refused as `no_integer_fits`.
