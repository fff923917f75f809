# Liquid chromatograph with collector

A simulated separation instrument, driven by lines of text over TCP. SPEC.md says what it's for.
