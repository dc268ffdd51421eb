# Notes

## Open questions
- **Is the hash strong enough for long input that an opponent chooses?** Some pairs of long inputs that differ in four bits collide, in all 128 bits, for about one seed in 2^57. That's too rare to meet by accident, but it's an exception to rule 6. The hash is left as it is, since stronger lanes would change every stored hash of more than 256 bytes, against rule 5. If it's to change, that's cheapest before anyone stores one.
- **What is an output bit's bias?** SPEC.md doesn't say. Here it is the worst over all input bits, and not their average, since an average hides a bit that always follows one input bit and never follows another. A bias that equals the limit doesn't pass it.
- **Are 0.0 and -0.0 different fields?** Here they are the same field, since they're equal as keys. So are all NaNs.

## Rules that must always hold
1. The same bytes and seed give the same hash, however I divide the input.
2. Two different lists of fields never reach the mixer as the same bytes, and two equal ones always do.
3. The quality report flags every output bit whose measured bias passes my limit, and no other. The bias comes from the flips that really happened.
4. Hashing never allocates, and no input makes it crash.
5. A hash that I stored is still right later, and on any other machine.
6. Every bit of my key, its length and the seed all count, so similar keys collide no more often than chance.
7. The collision report counts every collision among my keys, and never mistakes a repeated key for one.

## Other rules
- Fields of different types differ even when their values look alike: `:int(1)` isn't `:unsigned(1)`, and `:text("a")` isn't `:bytes("a")`.
- The avalanche check draws its own random keys, the same ones each time unless the caller changes `sample_seed`. The collision check uses the caller's keys.
- Both checks call the caller's hash in order, on the caller's own core, so it may keep state or use ports. The collision check calls it once for each distinct key.
- The collision check counts pairs, so three different keys with one hash count as three.
- A bias limit is from 0 to 1. NaN is refused, since it would never flag anything.
