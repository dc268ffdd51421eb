# Notes

## Open questions
None.

## Rules that must always hold
1. The same bytes and seed give the same hash, however I divide the input.
2. Two different keys, flat or nested, never reach the mixer as the same bytes, and two that are the same always do.
3. The quality report flags every output bit whose measured bias passes my limit, and no other. The bias comes from the flips that really happened.
4. Hashing and comparing flat keys never allocate, except in JavaScript. No input or key makes either crash.
5. A hash that I stored is still right later, and on any other machine.
6. Every bit of my key, its length and the seed all count, so similar keys that no opponent chose collide no more often than chance.
7. The collision report counts every collision among my keys, and never mistakes a repeated key for one.
8. The order in which I give a set's members or a map's entries, and how often I repeat them, never changes the hash, at any depth.
9. A number's hash never depends on whether I made it from an int, an unsigned or a float.
10. Two flat keys compare as the same exactly when they reach the mixer as the same bytes, whatever their hashes are. Asking is never refused.
11. A report says that no hash can fail its limit exactly when that's true.

## Other rules
- Plain fields of different types differ even when their values look alike: `:int(1)` isn't `:unsigned(1)`, and `:text("a")` isn't `:bytes("a")`.
- A number counts by its exact value, even a whole one that no float holds. It's the same field as the plain float of that value, if there is one, and never the same as a plain int or unsigned. It can go wherever a field can, and making one is never refused and doesn't allocate, except in JavaScript.
- 0.0 and -0.0 are the same field, and so are all NaNs, at any depth, as floats or as numbers.
- Groups of different kinds differ even when they're empty, and no group is the same as a field.
- A key is hashed whole or refused, and never cut short. Repeats take room until they're sorted out, so they can get a key refused for too little room, though they never change its hash.
- An output bit's bias is its worst over the input bits. One that equals the limit doesn't pass it.
- To the collision check, keys that are the same by these rules are repeats.
- The avalanche check draws its own random keys, the same ones each time unless the caller changes `sample_seed`. The collision check uses the caller's keys.
- Both checks call the caller's hash in order, on the caller's own core, so it may keep state or use ports. The collision check calls it once for each distinct key.
- The collision check counts pairs, so three different keys with one hash count as three.
- A bias limit is from 0 to 1. NaN is refused, since it would never flag anything.
