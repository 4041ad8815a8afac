# Notes

## Open questions about the spec
- **What are the two servers' APIs?** SPEC.md gives neither, so README.md defines a small one for each.
  The command depends on one thing in them: an amendment names the version that it amends, and a
  server refuses it if the record has changed since.
- **May the broker's list be corrected to match a container that's already sealed?** We take "never
  amended" to cover the paperwork too. If the servers differ about a sealed container, the command
  amends nothing and names the container, for a person to settle.
- **What if a sealed container already breaks a rule,** by holding part of a set or too much weight?
  The command can't mend that, so it amends nothing and says what's wrong.
- **Are equal carton counts enough to be ready?** We take them as the least that's needed. Each
  container has to hold the same cartons at both servers, and there has to be something to ship.

## Rules that must always hold
1. A table never travels without its chairs: all of a set's cartons are in one container.
2. No container is loaded past its weight limit or its volume limit.
3. A sealed container's contents are never amended, at either server.
4. A shipment is called ready only when both servers show identical carton counts.
5. If the broker refuses, the carrier's amendment is reversed, or else I'm told that it wasn't.
6. No set is forgotten: each one either ships once or is listed for its buyer to receive later.
7. No set is left behind for the sake of one that's due later, unless that one is already sealed in.
