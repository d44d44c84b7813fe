# variantmap
One map that stands for every combination of a set of options. SPEC.md describes it.
