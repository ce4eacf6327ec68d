# Scripts
Each file here is a program that plans very long walks, or sweeps through many, and exits with 1 if one
is wrong or too slow. They only run with `stet test --scripts`, which looks for them in a folder of this
name. The ordinary tests are in tests/, and the scripts share the zoo in tests/fixtures/ with them.
