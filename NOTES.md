# Notes

## Open questions about the spec
- **Does a hold reserve anything?** Here it doesn't. It parks the request, which stays in the queue,
  and every request that competes with it says so before it's granted.
- **What if the loaded contracts already overlap?** The program names the pairs and doesn't open
  until they're mended, even if the overlap is in the past.
- **How wide is a tune family?** It's an original and everything that descends from it, so cousins
  block each other. A tune has one parent, so a medley of two families can't be described.
- **Can regions partly overlap,** as the EU and the Nordics do? No. A region is directly inside at
  most one other, so list the countries of such a deal. Industries don't nest.
- **Can a grant be taken back?** Not by a key. Delete its line from register.csv, and its summary.

## Rules that must always hold
1. A client who was promised sole use never shares it: an exclusive grant never overlaps another
   client's grant for the same tune family, industry, place and day. A region includes all the
   regions inside it.
2. I'm shown every promise that a request would break, and a request that breaks none can be granted.
3. Every offer passes the same checks as a new request, and neither an offer nor a trim gives more
   than was asked for.
4. If any listed region is free on any day that was asked for, some offer has it.
5. A grant is never lost or changed, whether by a later decision, a crash or a second copy of the
   program.
6. An offer summary never promises what the register doesn't hold, and never names another client.

## Other rules
- A licence covers both its first and its last day.
- A client's own grants never block its requests, and non-exclusive grants never block each other.
