# Tests of whole walks
`stet test` runs the files here, which use the package as a caller does. The tests of a single module
are beside it in src/, and test/ has the scripts that are too large to run as tests.

The files here don't import each other. What they share is in two folders:
- fixtures/ has the inputs. zoo.stet has the named creatures, motions, ground and leeway, and the other
  files have the types that inputs are generated from.
- audits/ checks a walk, a halt or a move against the rules in NOTES.md. The audits have their own
  geometry, and mustn't borrow the package's, or one slip would change both.
