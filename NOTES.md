# Notes

## Rules that must always hold
1. The same bytes and seed give the same hash, however I divide the input.
2. Two different keys, flat or nested, never reach the mixer as the same bytes, and two that are the same always do. So at any depth, a hash never depends on the order or the repeats of a set's members or a map's entries, or on whether I made a number from an int, an unsigned or a float.
3. Two flat keys compare as the same exactly when they reach the mixer as the same bytes, whatever their hashes are. Asking is never refused.
4. Hashing, and comparing flat keys, never allocate, except in JavaScript. No input or key makes either crash.
5. A hash that I stored is still right later, and on any other machine.
6. Every bit of my key, its length and the seed all count, so similar keys that no opponent chose collide no more often than chance.
7. The avalanche report flags every output bit whose measured bias passes my limit, and no other. The bias comes from the flips that really happened. The report says that no hash can fail my limit exactly when that's true.
8. The collision report counts every collision among my keys, and never mistakes a repeated key for one. Keys that are the same by rule 2 are repeats.

## Other rules
- Groups of different kinds differ even when they're empty, and no group is the same as a field.
- A key is hashed whole or refused, and never cut short.
- The avalanche check draws its own random keys, the same ones each time unless the caller changes `sample_seed`.
- A bias limit is from 0 to 1. NaN is refused, since it would never flag anything.
- Both checks call the caller's hash on the caller's own core, so it may keep state or use ports.
- The collision check counts pairs, so three different keys with one hash count as three.
