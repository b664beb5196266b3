# Provenance Gap Finder

An HTTP service on Postgres. Curators record who owned each artwork, with dates as vague as their
sources, and researchers search for the gaps and overlaps that those dates prove.
