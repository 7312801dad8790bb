# Notes

## Rules that must always hold
1. A reading that the packed check accepts is accepted by the record's own limits and by any that a site gives, on any scale. On an F32 field, the check also rejects the F32 nearest to a limit that the site excludes. Even before it's packed, a float's collected guard accepts no value of its field that the record rejects.
2. Each packed limit is the nearest 16-bit value on its safe side, no further. If its guard has a scale, that's the nearest value on the scale.
3. A guard whose range would vanish is refused, and the refusal names the field. So a table that's made from a record accepts, for each guard, some value that its field can hold. A Decimal's guard is refused as vanishing only if none of its values would pass.
4. Packing a table and unpacking it gives the same scales and limits in the same order.
5. No rule on a reading record is ever left out silently.
6. No limit in a table loses more than its field's tolerance. A guard gets a scale only if it has a tolerance that it can't meet without one, and it's refused for its tolerance only if no packing that's allowed would meet it.
7. The same input always gives the same words.
8. Site limits never change which guards a table has or their positions, nor the words and report line of a field that they don't name.

## Other rules

### Which refusal comes first
- If several things are wrong, the refusal is for the first of these:
  1. A rule that can't be packed.
  2. A tolerance that's negative or NaN, or that names no guard. The first that was given is named.
  3. A name in the site limits that has no guard, or else is given twice. The one that first appears earliest is named, so `a, unknown, a` names `a`.
  4. A constant that's `misread`.
  5. A guard that can't be packed, for whatever reason. The first in the fields' order is named.
- If no value is found for some field, as with some integer limits beyond 2^53, no other field's constants can be confirmed, so 5 comes ahead of 4. The record may also stop before it tests those constants. Their field is then only named if it would be refused whichever float type they have.
- `guards_of` returns a guard that would vanish, and leaves it for `Table.of` to refuse. It gives the refusal itself only if no value is found for some field, or if a Decimal's rounded limits hold 16-bit numbers but none of its values.

### Guards and readings
- A NaN reading is always rejected. An infinite one is accepted on a side that has no limit.
- A guard with a NaN for a limit is refused.
- A guard that only an infinity could pass, such as `rpm >= 70000` with no scale, has vanished, and is refused.
- A scale with no limits after it is damaged as `empty_range`, unless the number of words is odd, which is always `odd_size`.

### A record's fields
- A limited integer field also gets its type's range if that's 8 or 16 bits wide, and a lower limit of 0 if it's unsigned.
- `Size`, `Ascii` and `SafeInt` have rules of their own, so such a field always gets a guard.
- On an integer field, `n < 10` is packed as `n <= 9`. The check only compares with limits, so it doesn't notice a fraction in such a field.
- A Decimal's range is refused as `range_vanishes` if it holds no 16-bit number. Otherwise it's refused as `no_decimal_fits` if it holds none of the Decimal's values, as with a site's `7.31 <= ph <= 7.39` on one place, and as `no_decimal_survives` if it only loses them to rounding.
- A record or a distinct type that holds its own type is refused.
- The compiler reports an F32 constant, or an F64 one on an F32 field, a little off. If that would change a table with no scales, the constant is misread, and its guard is always refused by name. The reason is usually `misread`, but may be that the guard vanishes or misses its tolerance. Writing the number in the rule mends it.
- If such a constant is off by less, or its range vanishes with no scale both by its text and by its value, the guard goes by the limit that the record really has, as a value of the field's type. So do its scale, losses and report line.

### Tolerances
- A guard with a tolerance is refused for that tolerance, even if its range is empty or a limit is a NaN. But site limits that can't be used are refused for their own reason, and so is a range that was already empty if a site gives it a limit.
- A tolerance can be infinite, and -0 counts as 0. If guards that are written by hand share a name, its tolerance holds for each.
- A loss is measured from the guard's limit. So an integer's `n < 10` loses nothing at 9, and the ends of its type that the guard has, such as a u32's 0, are held to the tolerance too.
- `x < infinity` is a limit, and its loss is infinite.
- A guard gets the first scale that's found to meet its tolerance, which has the smallest unit that can. Another might lose less.

### Site limits
- An included infinity on its own side is a side that's left out. A name with both sides left out changes nothing, but still has to be a guard's, and be given once.
- Except on an F32, a site's limit is compared with the guard's as the report gives it, so `coolant <= 81.5` is looser than `coolant < 81.5`, and a u8's `duty <= 300` is looser than its type's 255. On an F32, it's only looser if it passes an F32 that the record's limit on that side rejects, and the guard gets the stricter of the two.
- A site's NaN is refused as `limit_is_nan`, even if its other limit is looser.
- On an integer field, a site's `n < 10` or `n <= 9.5` becomes `n <= 9`. If that leaves no integer, the guard is refused as `no_integer_fits`.
- If a site's limits hold no finite value of the field, the guard gets the refusal that it would with no tolerance, since none could help.
