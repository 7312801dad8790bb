# Notes

## Open questions
- The spec doesn't say which 16-bit type the controllers use. The tables hold IEEE 754 half-precision floats.
- The spec doesn't say what becomes of a rule that isn't a plain limit, such as `inlet < outlet`. It's refused, since a table without it would accept readings that the record rejects.

## Rules that must always hold
1. A reading that the packed check accepts is always accepted by the original limits.
2. Each packed limit is the nearest 16-bit value on its safe side, no further.
3. A guard whose range would vanish is refused, and the refusal names the field.
4. Packing a table and unpacking it gives the same limits in the same order.
5. No rule on a reading record is ever left out silently.
