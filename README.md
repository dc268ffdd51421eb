# keyhash
A fast non-cryptographic hash for everyday keys, as a Stet package. SPEC.md says what it will do.
