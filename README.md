# soundpanel

Modular arithmetic on 64-bit numbers, for designing wall panels that scatter sound. SPEC.md says what it's to do.
