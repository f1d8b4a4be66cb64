# Notes

## Open questions
- The spec doesn't say which tail's length ranks a night. It's whichever looks longer that night,
  and both are printed.
- The spec doesn't say where a dust tail ends. It ends where the dust beyond is too faint to see,
  so that a stray grain doesn't lengthen it and more dust never shortens it.

## Rules that must always hold
1. The gas tail always points away from the sun.
2. Grains released equal grains still tracked plus grains retired.
3. No grain appears before its release.
4. A night is never recommended when the comet lies within my glare angle of the sun.
5. The longest tail comes first, and no night clear of the glare is passed over for a worse one.
6. Grains come faster near the sun, and sunlight pushes the small ones farther out.
