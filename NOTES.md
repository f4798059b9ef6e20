# Notes

## Open questions
- **Should a rule be able to make or destroy a molecule?** The spec lists binding, release and
  changes of state, and destroying a molecule would alter sites that the rule doesn't name. So
  today it can't, and fuel is used up by changing its state.
- **Do symmetric matches count once or once each?** The spec only asks for consistency. Today they
  count once, in rules and in shapes alike. A rate taken from a tool that counts each of them has to
  be multiplied by the rule's symmetry.
- **How is an assembly selected, and which steps "formed" it?** Today the user names a shape, and
  gets the first assembly of that shape to form after a given time. Its story leaves out detours,
  so it's not the full history of those molecules.

## Rules that must always hold
1. A site holds at most one bond, and every bond is recorded at both ends.
2. A rule never alters anything beyond the sites it names and their bonds.
3. After each firing, every match count equals a fresh count.
4. Symmetric matches count once, however the rule or the shape is written.
5. A rule fires in proportion to its rate and its matches, and each match is as likely as another.
6. A story has only steps that really happened, and those steps alone form the assembly.
7. The same model and seed give the same run, whatever is reported about it.
