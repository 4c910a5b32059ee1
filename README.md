# weave

A library for C++ that finds the repeat of a woven sample, and the faults that break it.
